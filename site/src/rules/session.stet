// What's on the screen: a try at one day, and how its clock is running.
import ./attempt { Attempt }
import ./calendar { days }
import ./visit { Entry }

pub type Phase = ready | strolling | paused | over

// What the red button does next. Space and a click on the courtyard do the same.
pub type Button = start | carry_on | move_shoe | stop_watching | see_report

// Everything that counts as playing a day, and so makes it the kept one.
pub type Change = stroll_on | press | tick | ask | go_back(stop_number: Int) | take_step(Entry)

// Whether it sets the clock, which then stands exactly on a tick.
pub fn Change.is_jump(self) -> Bool {
  match self {
    :go_back(_) | :take_step(_) => true
    :stroll_on | :press | :tick | :ask => false
  }
}

pub type Session {
  pub readonly day_number: Int,
  pub readonly attempt: Attempt,
  pub readonly phase: Phase,
  pub readonly is_hurrying: Bool = false,

  // While the player watches, a regular does the pressing, and nothing is saved.
  pub readonly is_watching: Bool = false,
}
  // The page keeps the day after `apply`, so no other method may change the try.
  claim every pub method except [apply] {
    identical(@attempt, old @attempt) and @day_number == old @day_number
  }

pub fn Session.briefing(day_number: Int) -> Session {
  Session { day_number, attempt: Attempt(days[day_number].office()), phase: :ready }
}

pub fn Session.watching(day_number: Int) -> Session {
  Session { ..Session.briefing(day_number), phase: :strolling, is_watching: true }
}

// How a try comes back, after a reload or Back.
pub fn Session.resumed(day_number: Int, take attempt: Attempt) -> Session {
  Session { day_number, attempt, phase: :paused }
}

pub fn Session.is_own_day_under_way(self) -> Bool {
  not @is_watching and @phase is :strolling | :paused
}

// Whether Back and Ask do anything.
pub fn Session.can_get_help(self) -> Bool {
  not @is_watching and @phase != :ready and not @attempt.visit.is_won()
}

pub fn Session.button(self) -> Button {
  match @phase {
    :ready => :start
    :paused => :carry_on
    :strolling | :over if @is_watching => :stop_watching
    :strolling => :move_shoe
    :over => :see_report
  }
}

pub fn Session.apply(edit self, change: Change) {
  match change {
    :stroll_on => @phase = :strolling
    :press => @attempt.press()
    :tick => @attempt.tick()
    :ask => @attempt.mark_helped()
    :go_back(stop_number) => {
      @attempt.go_back(stop_number)
      self = Session.resumed(@day_number, @attempt)
    }
    :take_step(step) => @attempt.press_at(step.at)
  }
}

pub fn Session.pause(edit self) {
  if @phase == :strolling { @phase = :paused }
}

pub fn Session.toggle_pause(edit self) {
  if @phase == :paused { @phase = :strolling } else { @pause() }
}

pub fn Session.toggle_hurry(edit self) { @is_hurrying = not @is_hurrying }

pub fn Session.end(edit self) { @phase = :over }
