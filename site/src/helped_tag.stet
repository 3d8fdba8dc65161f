import ./play

// Shows only once the try has been helped.
pub view HelpedTag() {
  if play.session.attempt.is_helped { <p class="helped">"With help: one star"</p> }
}
