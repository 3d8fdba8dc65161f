import ../commands
import ../rules/attempt { Attempt }
import ../rules/clock { time_of_day }
import ../rules/regular { last_hopeful_stop }

// The way out of a day that a regular couldn't finish.
pub view GoBack(attempt: Attempt, ...button) {
  live stop = last_hopeful_stop(attempt)

  <button on.click={commands.go_back_to_stop(@stop)} ...>
    "Go back to {time_of_day(attempt.stops[@stop].now)}"
  </button>
}
