import ../rules/clock { hour, length, minute, time_of_day }

pub view DayClock(now: Int, closes_at: Int) {
  // The clock shows whole minutes, so this does too, and the two add up.
  live left = closes_at - now / minute * minute

  <div class="day-clock" class.late={@left <= hour}>
    <strong role="timer">{time_of_day(now)}</strong>
    <span class="left">"{length(@left)} left"</span>
    <span class="closing">"Closes at {time_of_day(closes_at)}"</span>
    <div class="laps" aria-hidden="true">
      for start in 0..closes_at by hour {
        <div><div style.width="{100 * (now - start).clamp(0, hour) / hour}%"></div></div>
      }
    </div>
  </div>
}
