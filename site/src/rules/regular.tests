import ./calendar { days }
import ./circuit { stretch }
import ./clock { hour, minute, time_of_day }
import ./fixtures { empty_office }
import ./random_play { muddle_through }
import ./score { places_lost }

test "on each day at 9:00, a regular gives the time to beat" {
  day = days[each(0..days.size)]
  expect ask(Attempt(day.office()))?.done_at == day.plan().ends_at()
}

test "asking again after every step wins by every time that was given" (day: u8, seed: u32) {
  set_time_limit(120s)
  var attempt = muddle_through(Int(day) % days.size, seed)
  if ask(attempt) is none { attempt.go_back(last_hopeful_stop(attempt)) }

  var counsel = ask(attempt) else panic("a regular could finish from that stop")
  while counsel.steps.first() is some(step) {
    expect step.at >= attempt.visit.now
    attempt.press_at(step.at)
    expect attempt.visit.log.last() == step
    next = ask(attempt) else panic("the step led nowhere")
    expect (next.done_at, next.steps.size) < (counsel.done_at, counsel.steps.size)
    counsel = next
  }

  attempt.stroll_until(counsel.done_at + 1)
  expect attempt.visit.is_won() and attempt.visit.now == counsel.done_at
}

test "a doomed shoe that's refused before a regular could reach it needs no press" {
  var office = empty_office()
  office.clerks[0].needs = [:notary]
  var attempt = Attempt(office)
  attempt.press_at(7 * minute)
  counsel = ask(attempt) else panic("there's no plan")
  expect counsel.steps.map(step => step.at / minute) == [17, 29, 41, 53, 65]
  expect places_lost(follow(attempt, counsel.steps)) == 1
}

test "an idle first day is lost once 10:17 has gone, and 10:12 is the stop to go back to" {
  var attempt = Attempt(days[0].office())
  attempt.stroll_until(78 * minute - 1)
  expect ask(attempt) is not none
  attempt.stroll_until(each(78 * minute, 7 * hour))
  expect ask(attempt) is none and time_of_day(last_hopeful_stop(attempt) * stretch) == "10:12"
}
