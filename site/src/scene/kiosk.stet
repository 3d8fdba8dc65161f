// A window, with its clerk, its slate and the stamps that it needs.
import ../emblem { Emblem }
import ../rules/circuit { Desk }
import ../rules/clock { minute }
import ../rules/forecast { minutes_to_wait }
import ../rules/office { Pace }
import ../rules/visit { Visit }
import ./layout { plot }

pub view Kiosk(visit: Visit, desk: Desk, has_chalk: Bool) {
  live pace = visit.office.clerk(desk).pace

  <g class="kiosk desk-{desk.name}" transform={plot(desk).kiosk.translation()}>
    <ellipse class="shadow" rx="96" ry="11"/>
    <rect class="wall" x="-82" y="-150" width="164" height="150" rx="4"/>
    <rect class="inside" x="-73" y="-126" width="146" height="76"/>
    <Clerk desk={desk} is_asleep={@pace == :drowsy or is_napping(visit, desk)}/>
    <Slate visit={visit} desk={desk} has_chalk={has_chalk}/>
    <rect
      class="shutter"
      class.shut={visit.now >= visit.office.closes_at}
      x="-73"
      y="-126"
      width="146"
      height="76"
    />
    <rect class="counter" x="-88" y="-52" width="176" height="9" rx="3"/>
    <Awning/>
    <rect class="sign" x="-76" y="-180" width="152" height="36" rx="8"/>
    <g transform="translate(-54 -162) scale(1.1)"><Emblem desk={desk} is_inked={true}/></g>
    <text class="name" x="14" y="-154">{desk.title}</text>
    <Needs visit={visit} needs={visit.office.clerk(desk).needs}/>
    if @pace != :steady { <PaceNotice pace={@pace}/> }
  </g>
}

fn is_napping(visit: Visit, desk: Desk) -> Bool {
  visit.line(desk).places.first()?.holder is some(:neighbor(neighbor)) and neighbor.load == :pillow
}

view Awning() {
  for stripe in 0..7 {
    <path
      class="stripe"
      class.pale={stripe % 2 == 1}
      d="M{stripe * 24 - 84} -150h24L{stripe * 26 - 65} -128a13 9 0 0 1 -26 0z"
    />
  }
}

table hair(desk: Desk) -> Str {
  :photo   => "M-17 -34a17 17 0 0 1 34 -2q-18 2 -24 -8q-2 8 -10 10"
  :tax     => "M-18 -30q-2 -12 5 -15l1 13z M18 -30q2 -12 -5 -15l-1 13z M-9 -22q9 -9 18 0z"
  :health  => "M-17 -32a17 18 0 0 1 34 0q-10 -3 -17 -12q-7 9 -17 12 M-8 -52a8 8 0 1 1 16 0v4h-16z"
  :records => "M-19 -18v-16a19 18 0 0 1 38 0v16h-5v-22h-28v22z"
  :notary  => "M-16 -38a17 15 0 0 1 32 0q-16 -8 -32 0 M-16 -30q16 14 32 0a16 19 0 0 1 -32 0"
}

view Clerk(desk: Desk, is_asleep: Bool) {
  <g class="clerk complexion-{Int(desk)}" class.asleep={is_asleep} transform="translate(-39 -50)">
    <path class="jacket" d="M-26 0a26 19 0 0 1 52 0z"/>
    <g class="head">
      <circle class="skin" cy="-33" r="16"/>
      <path class="hair" d={hair(desk)}/>
      <path
        class="eyes"
        d={if is_asleep { "M-10 -32q3 3 6 0 M4 -32q3 3 6 0" } else { "M-6 -34v3 M6 -34v3" }}
      />
    </g>
    if is_asleep { <text class="snore" x="22" y="-44">"z"</text> }
  </g>
}

// The wait for the player's shoe if it's in this line, and otherwise for a newcomer.
view Slate(visit: Visit, desk: Desk, has_chalk: Bool) {
  <g
    class="slate"
    class.yours={visit.shoe_at(:in_line(desk)) is not none}
    transform="translate(32 -84)"
  >
    <rect x="-36" y="-28" width="72" height="58" rx="3"/>
    if visit.has_stamp(desk) {
      <path d="M-14 1l10 11l19 -22"/>
    } else if visit.line(desk).called() is not none {
      <text class="call" y="9">"You!"</text>
    } else if has_chalk {
      <text class="minutes" y="5">{minutes_to_wait(visit, desk)}</text>
      <text y="22">"min or so"</text>
    } else {
      <text class="minutes" y="12">"?"</text>
    }
  </g>
}

view Needs(visit: Visit, needs: [Desk]) {
  <g class="needs" transform="translate({-17 * needs.size} -22)">
    <text y="6">
      if needs.is_empty() { "needs nothing" } else { "needs" }
    </text>
    for i, need in needs key i {
      <g transform="translate({43 + 34 * i} 0)">
        <Emblem desk={need} is_inked={visit.has_stamp(need)}/>
      </g>
    }
  </g>
}

view PaceNotice(pace: Pace) {
  <g class="pace">
    <rect x="-70" y="-4" width="140" height="24" rx="12"/>
    <text y="14">"{pace.per_folder / minute} min a folder"</text>
  </g>
}
