// The player's form. Its boxes are laid out as a chart of who needs whose stamp.
import ../emblem { Emblem }
import ../rules/circuit { Desk }
import ../rules/office { Office }
import ../rules/visit { Visit }
import ../scene/layout { Point, point }
import ../scene/props { Sneaker }
import ../wording { box_label }

const width = 340.0
const height = 190.0
const row_height = 62.0

// A tall phone has room for the boxes if they're all in one row. app.css leaves that room.
const tall_phone = "(max-width: 40rem) and (min-height: 46rem)"
const one_row_height = 80.0

var is_one_row = Window.matches_media(tall_phone)

task follow_window {
  loop {
    await Window.wait_for(["resize"])
    @is_one_row = Window.matches_media(tall_phone)
  }
}

// The length of the longest chain of stamps that has to come before this one.
fn depth(office: Office, desk: Desk) -> Int {
  office.clerk(desk).needs.map(need => depth(office, need) + 1).max() else 0
}

// The chart has a column for each depth.
fn center_in_chart(office: Office, desk: Desk) -> Point {
  depths = Desk.all.map(other => depth(office, other))
  (column, columns) = (depths[Int(desk)], (depths.max() else 0) + 1)
  peers = Desk.all.filter(other => depths[Int(other)] == column)
  row = peers.sorted_by(peer => pull(office, peer)).find(desk) else panic("it's in its own column")
  x = width * (F64(column) + 0.5) / F64(columns)
  point(x, height / 2.0 - 7.0 + row_height * (F64(row) - F64(peers.size - 1) / 2.0))
}

// The average height of the boxes that point to this one. Sorting by it keeps arrows from crossing.
fn pull(office: Office, desk: Desk) -> F64 {
  needs = office.clerk(desk).needs
  needs.sum(need => center_in_chart(office, need).y) / F64(max(1, needs.size))
}

fn center_in_one_row(office: Office, desk: Desk) -> Point {
  column = Desk.all.sorted_by(other => depth(office, other)).find(desk) else panic("it's a desk")
  point(width * (F64(column) + 0.5) / F64(Desk.all.size), 42.0)
}

fn box_center(office: Office, desk: Desk) -> Point {
  if @is_one_row { center_in_one_row(office, desk) } else { center_in_chart(office, desk) }
}

pub view Form(visit: Visit, permit: Str) {
  <section class="form" class.one-row={@is_one_row} aria-label="Your form">
    <h2><small>"Application to "</small>{permit}</h2>
    <svg viewBox="0 0 {width} {if @is_one_row { one_row_height } else { height }}" role="list">
      for desk in Desk.all {
        for need in visit.office.clerk(desk).needs {
          <Arrow visit={visit} need={need} desk={desk}/>
        }
      }
      for desk in Desk.all { <StampBox visit={visit} desk={desk}/> }
    </svg>
  </section>
}

view Arrow(visit: Visit, need: Desk, desk: Desk) {
  live from = box_center(visit.office, need)
  live to = box_center(visit.office, desk)
  live middle = (@from.x + @to.x) / 2.0

  // In one row, an arrow hops over the boxes between, and a longer one hops higher.
  live hop = @from.y - 28.0 - (@to.x - @from.x) / 12.0

  <path
    class="arrow desk-{need.name}"
    class.met={visit.has_stamp(need)}
    d={
      if @is_one_row {
        "M{@from.x + 7.0} {@from.y - 21.0} C{@from.x + 7.0} {@hop} {@to.x - 7.0} {@hop} {@to.x - 7.0} {@to.y - 21.0} m-5 -4l5 4l2 -6"
      } else {
        "M{@from.x + 24.0} {@from.y} C{@middle} {@from.y} {@middle} {@to.y} {@to.x - 25.0} {@to.y} m-5 -4l5 4l-5 4"
      }
    }
  />
}

view StampBox(visit: Visit, desk: Desk) {
  live has_shoe = visit.shoe_at(:in_line(desk)) is not none

  <g
    class="box desk-{desk.name}"
    class.stamped={visit.has_stamp(desk)}
    transform={box_center(visit.office, desk).translation()}
    role="listitem"
    aria-label={box_label(visit, desk)}
  >
    <g class="mark"><Emblem desk={desk} is_inked={visit.has_stamp(desk)}/></g>
    <text y="34">{desk.title}</text>
    if @has_shoe { <g transform="translate(20 -7) scale(0.62)"><Sneaker/></g> }
  </g>
}
