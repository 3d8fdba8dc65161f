// One window's line of shoes and folders.
import ../rules/circuit { Desk, nearest }
import ../rules/forecast { load_left }
import ../rules/line { Neighbor, Place }
import ../rules/office { Pace }
import ../rules/visit { Visit }
import ./layout { aside, in_line }
import ./props { Belongings, OldShoe, Sneaker }

pub view Queue(visit: Visit, desk: Desk) {
  <g class="queue desk-{desk.name}">
    line = visit.line(desk)
    for position, place in line.places {
      at = in_line(desk, position)
      <g class="place" style.translate="{at.x}px {at.y}px">
        <Holding
          place={place}
          spent={if position == 0 { some(line.spent) } else { none }}
          pace={visit.office.clerk(desk).pace}
        />
      </g>
    }
    if desk == nearest(visit.now) and visit.move() is :drop(_) and not visit.is_over() {
      <g class="vacancy" transform={in_line(desk, line.places.size).translation()}>
        <circle cy="-10" r="25"/>
        <Sneaker/>
      </g>
    }
    if visit.shoe_at(:set_aside(desk)) is not none {
      <g class="set-aside" transform={aside(desk).translation()}>
        <g class="tossed"><Sneaker/></g>
        <text y="14">"Fetch me"</text>
      </g>
    }
  </g>
}

// `takes` is hidden from the player, and serves here only as a number that's random and stays with
// its neighbor. OldShoe goes by its remainders, so no kind of shoe stands for a long turn.
fn shoe_look(neighbor: Neighbor) -> Int { neighbor.takes }

// `spent` is none unless it's this place's turn.
view Holding(place: Place, spent: Int?, pace: Pace) {
  match place.holder {
    :neighbor(neighbor) => {
      <g transform="translate(-8 -1)">
        <Belongings load={load_left(neighbor.load, pace, spent else 0)}/>
      </g>
      <g transform="translate(17 5)"><OldShoe look={shoe_look(neighbor)}/></g>
    }
    :shoe(_) => <g class="yours" class.called={spent is not none}>
      <circle class="halo" cy="-10" r="26"/>
      if spent is some(ticks) {
        percent_left = 100 - 100 * ticks / place.turn_length
        <circle
          class="patience"
          r="26"
          transform="translate(0 -10) rotate(-90)"
          pathLength="100"
          stroke-dasharray="{percent_left} 100"
        />
      }
      <g class="hop"><Sneaker/></g>
    </g>
  }
}
