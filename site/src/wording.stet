// What the page says about a visit.
import ./rules/circuit { Desk, nearest }
import ./rules/clock { time_of_day }
import ./rules/forecast { Ahead, Forecast, forecast }
import ./rules/line { Foot }
import ./rules/visit { Entry, Visit }

part honest_heading

// What a press would do now, or why it would do nothing.
pub fn move_label(visit: Visit) -> Text {
  title = nearest(visit.now).title
  match visit.move() {
    :drop(_) => "Leave a shoe at {title}"
    :reclaim(foot) if visit.spot(foot) is :in_line(_) => "Take your shoe out of line"
    :reclaim(_) => "Fetch your shoe"
    :keep_walking => "Your turn! Nearly there…"
    :already_stamped => "{title} is done"
    :barefoot => "No shoes left"
  }
}

// One of a regular's presses, which is a drop, a withdrawal or a fetch.
pub fn step_label(step: Entry) -> Text {
  title = step.desk.title
  match step.what {
    :dropped => "Leave a shoe at {title}"
    :withdrawn => "Take your shoe out at {title}"
    :fetched => "Fetch your shoe at {title}"
    :called | :stamped | :turned_away | :missed => panic("no press does that")
  }
}

pub fn news(entry: Entry) -> Text {
  title = entry.desk.title
  match entry.what {
    :dropped => "Your {entry.foot.name} shoe holds a place at {title}."
    :called => "{title} is calling for the red shoe!"
    :stamped => "Thunk! {title} stamped your form."
    :turned_away => "{title} turned you away for want of a stamp."
    :missed => "You missed your turn at {title}. Fetch that shoe."
    :withdrawn => "You gave up your place at {title}."
    :fetched => "You have your {entry.foot.name} shoe back."
  }
}

// Such as "Photo, Tax and Health".
fn titles(desks: [Desk]) -> Text {
  last = desks.last() else return ""
  others = desks[..desks.size - 1].map(desk => desk.title).join(", ")
  if others.is_empty() { last.title } else { "{others} and {last.title}" }
}

fn missing_stamps(visit: Visit, desk: Desk) -> List<Desk> {
  visit.office.clerk(desk).needs.filter(need => not visit.has_stamp(need))
}

// A box on the form, for a screen reader.
pub fn box_label(visit: Visit, desk: Desk) -> Text {
  if visit.has_stamp(desk) { return "{desk.title}: stamped" }
  if visit.has_papers_for(desk) { return "{desk.title}: ready to stamp" }
  "{desk.title}: needs {titles(missing_stamps(visit, desk))}"
}

// The advice's heading, up to the nearest window's name.
pub fn advice_heading(visit: Visit) -> Str {
  match visit.move() {
    :drop(_) => "If you join the line at"
    :reclaim(foot) if visit.spot(foot) is :set_aside(_) => "If you fetch and rejoin at"
    :reclaim(_) | :keep_walking => "Your place at"
    :already_stamped | :barefoot => "Passing"
  }
}

pub fn timing_advice(outlook: Forecast) -> Text {
  if outlook.meeting is some(at) {
    if outlook.odds == :sure { return "Good timing: you’ll make it at {time_of_day(at)}." }
    return "It’s tight, but you should make it at {time_of_day(at)}."
  }

  if outlook.odds == :doubtful {
    "You’ll probably miss this turn."
  } else {
    "You won’t be here for this turn."
  }
}

pub fn stamp_advice(visit: Visit, desk: Desk) -> Text {
  if visit.office.clerk(desk).needs.is_empty() { return "This window needs no other stamps." }
  if visit.has_papers_for(desk) { return "You have the stamps that it needs." }
  "You’ll need {titles(missing_stamps(visit, desk))} by then."
}

// The loads in a line, for a screen reader.
pub fn loads_label(ahead: [Ahead]) -> Text {
  loads = ahead.map(one => match one.load {
    :folders(count) => count.with_noun("folder", "folders")
    :parcel => "a parcel"
    :pillow => "a pillow"
  })

  if loads.is_empty() { "Nobody is ahead" } else { "Ahead: {loads.join(", ")}" }
}

// Where a shoe is, and what's next for it.
pub fn shoe_status(visit: Visit, foot: Foot, has_chalk: Bool) -> (Text, Text) {
  match visit.spot(foot) {
    :worn => ("On your foot", "ready to leave")
    :in_line(desk) => ("At {desk.title}", prospects(visit, desk, has_chalk))
    :set_aside(desk) => ("By {desk.title}", "needs fetching")
  }
}

fn prospects(visit: Visit, desk: Desk, has_chalk: Bool) -> Text {
  if not has_chalk {
    return if visit.line(desk).called() is none { "waiting" } else { "being called" }
  }

  outlook = forecast(visit, desk)
  meeting = outlook.meeting
    else return if outlook.odds == :hopeless { "will be missed" } else { "may be missed" }
  if not visit.has_papers_for(desk) { return "{time_of_day(meeting)}, lacks stamps" }
  "{if outlook.odds == :sure { "served" } else { "likely" }} at {time_of_day(meeting)}"
}
