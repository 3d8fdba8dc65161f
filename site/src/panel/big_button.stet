import ../commands
import ../play
import ../wording { move_label }

// The label always says what a press will do. The button is never really disabled, since it would
// lose the focus.
pub view BigButton() {
  live is_idle = play.button == :move_shoe and play.visit.move() is not :drop(_) | :reclaim(_)

  <button
    class="big"
    class.idle={@is_idle}
    aria-keyshortcuts="Space"
    on.click={commands.obey(:press)}
  >
    match play.button {
      :start => "Start strolling"
      :carry_on => "Carry on"
      :move_shoe => "{move_label(play.visit)}"
      :stop_watching => "Stop watching, and try it"
      :see_report => "See how it went"
    }
  </button>
}
