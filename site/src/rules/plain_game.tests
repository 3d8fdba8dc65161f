// The game again, written from README.md with no call to the rules, and played beside them. A lap
// is 300 ticks, each line is the nearest for 60 of them, and the last 20 of those are on its mat.
import random
import ./calendar { days }
import ./circuit { Desk }
import ./line { Foot, Holder }
import ./office { Office }
import ./visit { Entry, Happening, Move, Spot, Visit }

data Waiter { holder: Holder, ticks_left: Int }

// The office's lists of neighbors hold only those who have yet to join.
type PlainGame {
  office: Office,
  now: Int = 0,
  lines: List<List<Waiter>> = [[], [], [], [], []],
  log: List<Entry> = [],
}

fn PlainGame.new(take office: Office) -> PlainGame {
  var game = PlainGame { office }
  for _ in 0..6 { game.let_neighbors_in() }
  game
}

fn PlainGame.let_neighbors_in(edit self) {
  for number in 0..5 {
    next = @office.clerks[number].neighbors.first() else continue
    if next.comes_at > @now or @lines[number].size >= 6 { continue }
    @lines[number].push(Waiter { holder: :neighbor(next), ticks_left: next.takes })
    _ = @office.clerks[number].neighbors.remove(0)
  }
}

fn PlainGame.here(self) -> Desk { Desk.all[@now % 300 / 60] }

fn PlainGame.has_stamp(self, desk: Desk) -> Bool {
  @log.any(entry => entry.what == :stamped and entry.desk == desk)
}

fn PlainGame.is_over(self) -> Bool {
  @now == @office.closes_at or Desk.all.all(desk => @has_stamp(desk))
}

fn PlainGame.spot(self, foot: Foot) -> Spot {
  latest = @log.last_where(entry => entry.foot == foot) else return :worn
  match latest.what {
    :dropped | :called => :in_line(latest.desk)
    :missed => :set_aside(latest.desk)
    :stamped | :turned_away | :withdrawn | :fetched => :worn
  }
}

fn PlainGame.note(edit self, what: Happening, desk: Desk, foot: Foot) {
  @log.push(Entry { at: @now, what, desk, foot })
}

fn PlainGame.tick(edit self) {
  here = @here()
  if @now % 60 >= 40 and @lines[Int(here)].first()?.holder is some(:shoe(foot)) {
    _ = @lines[Int(here)].remove(0)
    is_in_order = @office.clerks[Int(here)].needs.all(need => @has_stamp(need))
    @note(if is_in_order { :stamped } else { :turned_away }, here, foot)
    if @is_over() { return }
  }

  @now += 1
  for number, desk in Desk.all {
    front = @lines[number].first() else continue
    if front.holder is :shoe(foot) {
      if front.ticks_left == @office.patience { @note(:called, desk, foot) }
      if front.ticks_left == 1 { @note(:missed, desk, foot) }
    }

    @lines[number][0].ticks_left -= 1
    @lines[number].retain(waiter => waiter.ticks_left > 0)
  }

  @let_neighbors_in()
}

// Finds out by trying it.
fn PlainGame.is_stamp_coming(self) -> Bool {
  var trial = copy self
  while trial.here() == @here() and not trial.is_over() { trial.tick() }
  trial.has_stamp(@here())
}

fn PlainGame.press(edit self) -> Move {
  here = @here()
  if @has_stamp(here) { return :already_stamped }
  is_called = @lines[Int(here)].first()?.holder is some(:shoe(_))
  if is_called and @is_stamp_coming() { return :keep_walking }

  for foot in Foot.all {
    spot = @spot(foot)
    if spot != :in_line(here) and spot != :set_aside(here) { continue }
    @lines[Int(here)].retain(waiter => waiter.holder != :shoe(foot))
    @note(if spot == :in_line(here) { :withdrawn } else { :fetched }, here, foot)
    return :reclaim(foot)
  }

  foot = Foot.all.first_where(one => @spot(one) == :worn) else return :barefoot
  @lines[Int(here)].push(Waiter { holder: :shoe(foot), ticks_left: @office.patience })
  @note(:dropped, here, foot)
  :drop(foot)
}

fn expect_same(visit: Visit, plain: PlainGame) {
  expect visit.log == plain.log and visit.now == plain.now and visit.is_over() == plain.is_over()
  for foot in Foot.all { expect visit.spot(foot) == plain.spot(foot) }
  for desk in Desk.all {
    expect visit.has_stamp(desk) == plain.has_stamp(desk)
    expect visit.line(desk).places.map(place => place.holder)
      == plain.lines[Int(desk)].map(waiter => waiter.holder)
  }
}

// What a press did, and where it left the shoes.
data Press { move: Move, left: Spot, right: Spot }

// Plays a whole day in both games, with up to half an hour between presses.
fn play_both(day: Int, seed: Int) -> (List<Press>, List<Entry>) {
  office = days[day].office()
  var visit = Visit(office), plain = PlainGame(office)
  var rng = random.new(seed), presses = List<Press>()
  while not plain.is_over() {
    move = plain.press()
    expect visit.move() == move
    visit.press()
    expect_same(visit, plain)
    presses.push(Press { move, left: plain.spot(:left), right: plain.spot(:right) })

    for _ in 0..rng.below(150) {
      visit.tick()
      if not plain.is_over() { plain.tick() }
    }

    expect_same(visit, plain)
  }

  (presses, plain.log)
}

test "every press and turn goes as it does in the plain game" (day: u8, seed: u32) {
  _ = play_both(Int(day) % days.size, seed)
}

test "the two games agree on every day, in play that has all that can happen to each shoe" {
  set_time_limit(120s)
  var presses = List<Press>(), log = List<Entry>()
  for seed in 0..20 * days.size {
    (made, logged) = play_both(seed % days.size, seed)
    presses.extend(made)
    log.extend(logged)
  }

  for foot in Foot.all {
    for what in Happening.all {
      expect log.any(entry => entry.what == what and entry.foot == foot)
    }
  }

  for move in [Move.keep_walking, :already_stamped, :barefoot] {
    expect presses.any(press => press.move == move and press.left is :set_aside(_))
    expect presses.any(press => press.move == move and press.right is :set_aside(_))
  }
}
