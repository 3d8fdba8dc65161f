// The people whose shoes are in line. They sit in the shade, and get up for their turns.
import ../rules/circuit { Desk }
import ../rules/visit { Visit }
import ./layout { Point, beside_kiosk, seat, seat_number }

// People fade away over the last few ticks of their turn.
const leaving_ticks = 5

data Person { key id: Int, seat: Int, at: Point, is_up: Bool, is_leaving: Bool }

// They're in the order of their seats, so that the front rows are drawn last.
fn people(visit: Visit) -> List<Person> {
  var found = List<Person>()
  for desk in Desk.all {
    for position, place in visit.line(desk).places {
      :neighbor(neighbor) = place.holder else continue
      if neighbor.load == :pillow { continue }
      (number, is_up) = (seat_number(desk, neighbor.number), position == 0)
      found.push(Person {
        id: neighbor.number * Desk.all.size + Int(desk),
        seat: number,
        at: if is_up { beside_kiosk(desk) } else { seat(number) },
        is_up,
        is_leaving: is_up and place.turn_length - visit.line(desk).spent <= leaving_ticks,
      })
    }
  }

  found.sorted_by(person => person.seat)
}

pub view Neighbors(visit: Visit) {
  for person in people(visit) { <Figure person={person}/> }
}

view Figure(person: Person) {
  <g
    class="neighbor clothes-{person.id % 7} complexion-{person.id / 2 % 5}"
    class.up={person.is_up}
    class.leaving={person.is_leaving}
    style.translate="{person.at.x}px {person.at.y}px"
  >
    <ellipse class="shadow" rx="17" ry="5"/>
    <path
      class="legs"
      d={if person.is_up { "M-5 -20v17 M5 -20v17" } else { "M-4 -5l-9 3 M4 -5l9 3" }}
    />
    spread = if person.is_up { 6 } else { 15 }
    <ellipse class="skin" cx={-spread} cy="-1" rx="4.5" ry="4"/>
    <ellipse class="other-shoe" cx={spread} cy="-1" rx="5" ry="4.5"/>
    <g class="body">
      <path class="shirt" d="M-12 -4v-11a12 12 0 0 1 24 0v11z"/>
      <Head look={person.id} is_dozing={not person.is_up and person.id % 3 > 0}/>
      if not person.is_up and person.id % 9 == 0 {
        <path class="newspaper" d="M0 -20l-14 -4v16l14 3l14 -3v-16z v15 M-10 -17l6 2 M4 -15l6 -2"/>
      }
    </g>
  </g>
}

view Head(look: Int, is_dozing: Bool) {
  <g transform="translate(0 -34) rotate({if is_dozing { look % 2 * 24 - 12 } else { 0 }})">
    <circle class="skin" r="10"/>
    match look % 4 {
      0 => <path class="cap" d="M-10 -3a10 9 0 0 1 20 -2l7 2z"/>
      1 => <path class="hair" d="M-12 8v-9a12 11 0 0 1 24 0v9h-3v-12h-18v12z"/>
      2 => <path
        class="hair"
        d="M-10 -1a10 10 0 0 1 20 0q-10 -8 -20 0 M-5 -12a5 5 0 1 1 10 0v3h-10z"
      />
      else => <path class="hair" d="M-10 0a10 11 0 0 1 20 -2q-10 0 -14 -4z"/>
    }
    <path class="eyes" d={if is_dozing { "M-6 1h3 M3 1h3" } else { "M-4 0v2 M4 0v2" }}/>
  </g>
}
