import ./circuit { nearest }
import ./forecast { forecast }
import ./planner
import ./visit { Visit }

test "every day can be won by drops that look right, some made before the stamps are in hand" {
  number = each(0..days.size)
  office = days[number].office()
  plan = planner.quickest(office) else panic("there's no plan")

  var visit = Visit(office), early_drops = 0
  while not visit.is_over() {
    if plan.presses_at(visit.now) {
      expect forecast(visit, nearest(visit.now)).odds is :sure | :likely
      if not visit.has_papers_for(nearest(visit.now)) { early_drops += 1 }
      visit.press()
    }

    visit.tick()
  }

  expect visit.is_won() and visit.now == plan.ends_at()
  expect visit.now + hour <= office.closes_at
  expect early_drops >= 1
}

test "the planner can't finish any day with one shoe" {
  expect planner.quickest(days[each(0..days.size)].office(), shoes: 1) is none
}

test "a day is the same on every try" { expect days[3].office() == days[3].office() }

expect day_name(0) == "Monday, week 1"
expect day_name(14) == "Friday, week 3"
