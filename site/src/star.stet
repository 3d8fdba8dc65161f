import icons { Icon }

pub view Star(is_earned: Bool) {
  <span
    class="star"
    class.earned={is_earned}
    role="img"
    aria-label={if is_earned { "Earned" } else { "Not earned" }}
  >
    <Icon name={icons.star}/>
  </span>
}
