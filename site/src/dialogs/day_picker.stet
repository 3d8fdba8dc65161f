import widgets/dialog { Dialog }
import ../commands
import ../play
import ../progress
import ../rules/calendar { day_name, days, weekdays }
import ../rules/clock { time_of_day }
import ../rules/record { Best }
import ../rules/score { Merit }
import ../star { Star }

pub view DayPicker() {
  // The record may also have days that this calendar hasn't.
  live bests = progress.current.bests.filter((number, _) => 0 <= number < days.size)
  live star_count = @bests.values().sum(best => best.stars)

  <Dialog class="day-picker" aria-label="Choose a day" on.close={commands.close_overlay()}>
    <h2>"Three weeks of paperwork"</h2>
    <p class="tally">
      "You have {@bests.size} of {days.size} permits, and {@star_count} of {days.size * Merit.all.size} stars."
    </p>
    <div class="weeks">
      for number in 0..days.size { <DayTile number={number} best={@bests.get(number)}/> }
    </div>
    <footer><button on.click={commands.close_overlay()}>"Close"</button></footer>
  </Dialog>
}

view DayTile(number: Int, best: Best?) {
  live is_today = number == play.session.day_number
  live stars = best?.stars else 0

  <button
    class="plain day day-{number}"
    aria-label="{day_name(number)}: {days[number].permit}, {@stars.with_noun("star", "stars")}"
    aria-current={@is_today}
    autofocus={@is_today}
    on.click={commands.go_to_day(number)}
  >
    <small>{weekdays[number % weekdays.size]}</small>
    <b>{days[number].permit}</b>
    <span class="result">
      for star in 0..Merit.all.size { <Star is_earned={star < @stars}/> }
      if best is some(won) { <small>{time_of_day(won.finished_at)}</small> }
    </span>
  </button>
}
