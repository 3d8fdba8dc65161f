// What a regular would do from here.
import widgets/dialog { Dialog }
import ../commands
import ../rules/attempt { Attempt }
import ../rules/clock { time_of_day }
import ../rules/regular { ask }
import ../wording { step_label }
import ./go_back { GoBack }

pub view Ask(attempt: Attempt) {
  live answer = ask(attempt)

  <Dialog class="ask" aria-label="Ask a regular" on.close={commands.close_overlay()}>
    <h2>"Ask a regular"</h2>
    if @answer is some(counsel) {
      <p>"A regular would be done by {time_of_day(counsel.done_at)}."</p>
      if counsel.steps.is_empty() {
        <p>"Just keep walking."</p>
      } else {
        <ol>
          for i, step in counsel.steps key i {
            <li class="desk-{step.desk.name}">
              <b>{time_of_day(step.at)}</b>" {step_label(step)}"
            </li>
          }
        </ol>
      }
    } else {
      <p>"A regular couldn’t finish from here."</p>
    }
    <footer>
      // The focus starts here, so that a late press of Space doesn't move the day.
      <button autofocus on.click={commands.close_overlay()}>"Close"</button>
      if @answer is none {
        <GoBack class="primary" attempt={attempt}/>
      } else if @answer?.steps.first() is some(step) {
        <button class="primary" on.click={commands.take_step(step)}>"Take the next step"</button>
      }
    </footer>
  </Dialog>
}
