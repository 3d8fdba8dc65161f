// Where each of the two shoes is.
import ../rules/line { Foot }
import ../rules/visit { Visit }
import ../scene/props { Sneaker }
import ../wording { shoe_status }

pub view Shoes(visit: Visit, has_chalk: Bool) {
  <ul class="shoes" aria-label="Your shoes">
    for foot in Foot.all {
      (place, detail) = shoe_status(visit, foot, has_chalk)
      <li class.away={visit.spot(foot) != :worn}>
        <svg viewBox="-22 -28 44 32" role="img" aria-label="Your {foot.name} shoe">
          <g transform="scale({if foot == :left { -1 } else { 1 }} 1)"><Sneaker/></g>
        </svg>
        <b>{place}</b>
        <small>{detail}</small>
      </li>
    }
  </ul>
}
