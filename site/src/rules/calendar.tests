import ./attempt { Attempt }
import ./circuit { nearest }
import ./clock { time_of_day }
import ./forecast { forecast }
import ./score { stars }
import ./visit { Visit }

test "every day can be won by drops that look right, some made before the stamps are in hand" {
  number = each(0..days.size)
  (office, plan) = (days[number].office(), days[number].plan())

  var visit = Visit(office), early_drops = 0
  while not visit.is_over() {
    if plan.presses_at(visit.now) {
      expect forecast(visit, nearest(visit.now)).odds is :sure | :likely
      if not visit.has_papers_for(nearest(visit.now)) { early_drops += 1 }
      visit.press()
    }

    visit.tick()
  }

  expect visit.is_won() and visit.now == plan.ends_at()
  expect visit.now + hour <= office.closes_at
  expect early_drops >= 1
}

// Saved stars were earned against these, so a change to the planner mustn't move them.
test "each day's regular presses at the same minutes as ever, and ends on the same tick" {
  plans = days.map(day => day.plan())
  expect plans.map(plan => (plan.waits.map(wait => wait.from / minute), plan.ends_at())) == [
    ([5, 41, 77, 113, 149], 1060),
    ([5, 29, 113, 101, 197], 1300),
    ([17, 125, 161, 209, 233], 1480),
    ([5, 113, 161, 209, 257], 1600),
    ([17, 53, 101, 185, 209], 1360),
    ([41, 77, 125, 209, 233], 1480),
    ([41, 77, 125, 173, 209], 1360),
    ([53, 89, 137, 185, 281], 1720),
    ([53, 137, 209, 185, 281], 1720),
    ([41, 53, 125, 209, 257], 1600),
    ([5, 41, 149, 137, 233], 1482),
    ([17, 113, 149, 185, 281], 1720),
    ([29, 53, 101, 125, 197], 1300),
    ([53, 77, 149, 125, 221], 1420),
    ([5, 101, 113, 209, 197], 1600),
  ]
}

// A window is the nearest from five minutes before a regular's press until seven minutes after it.
type Slip = Int where -5 * minute <= it < 7 * minute

test "README.md's Monday goes as shown, wherever along each line the shoe is left" (
  slips: [Slip; 5],
) {
  var attempt = Attempt(days[0].office())
  for i, minutes in [5, 41, 77, 113, 149] { attempt.press_at(minutes * minute + slips[i]) }
  attempt.stroll_until(7 * hour)
  stamps = attempt.visit.log.filter(entry => entry.what == :stamped)
  expect stamps.map(entry => "{entry.desk.title} {time_of_day(entry.at)}")
    == ["Photo 10:08", "Records 10:44", "Tax 11:20", "Notary 11:56", "Health 12:32"]
  expect stars(attempt, days[0].plan().ends_at()) == 3
}

test "on the second Wednesday, finer timing beats the regular by an hour" {
  var attempt = Attempt(days[7].office())
  for minutes in [59, 89, 143, 180, 227] { attempt.press_at(minutes * minute) }
  attempt.stroll_until(7 * hour)
  expect attempt.visit.is_won() and attempt.visit.now == days[7].plan().ends_at() - hour
}

test "the planner can't finish any day with one shoe" {
  expect quickest(days[each(0..days.size)].office(), shoes: 1) is none
}

// The estimates and the crowds share their figures, so they'd agree even if both were wrong.
test "everyone takes as long as the help and the days' notes say" {
  for clerk in days[each(0..days.size)].office().clerks {
    per_folder = match clerk.pace {
      :brisk => 5
      :steady => 10
      :drowsy => 15
    }

    for neighbor in clerk.neighbors {
      match neighbor.load {
        :folders(count) => {
          posted = count * per_folder * minute
          expect 10 * (neighbor.takes - posted).abs() <= posted
        }
        :parcel => expect 10 * minute <= neighbor.takes <= 30 * minute
        :pillow => expect neighbor.takes == 30 * minute
      }
    }
  }
}

test "the days with no estimates are the Fridays" {
  for number, day in days {
    expect day.has_chalk != day_name(number).starts_with("Friday")
  }
}

test "on a day of one long chain, each window but the first needs a different one" {
  for day in days.filter(one => one.note.contains("long chain")) {
    clerks = day.office().clerks
    expect clerks.map(clerk => clerk.needs.size).sorted() == [0, 1, 1, 1, 1]
    expect Set.of(clerks.flat_map(clerk => clerk.needs)).size == 4
  }
}

test "a day is the same on every try" { expect days[3].office() == days[3].office() }

expect day_name(0) == "Monday, week 1"
expect day_name(14) == "Friday, week 3"
