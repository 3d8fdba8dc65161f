import ../commands
import ../play
import ../wording { move_label }

// The label always says what a press will do. The button is never really disabled, since it would
// lose the focus.
pub view BigButton() {
  live is_idle = play.phase == :strolling
    and not play.is_watching
    and play.visit.move() is not :drop(_) | :reclaim(_)

  <button
    class="big"
    class.idle={@is_idle}
    aria-keyshortcuts="Space"
    on.click={commands.obey(:press)}
  >
    match play.phase {
      :ready => "Start strolling"
      :strolling | :over if play.is_watching => "Stop watching, and try it"
      :strolling => "{move_label(play.visit)}"
      :paused => "Carry on"
      :over => "See how it went"
    }
  </button>
}
