// The whole picture, from back to front.
import ../play
import ../rules/circuit { Desk, counter_time, nearest, stretch }
import ./grounds { Backdrop, Sky, Tree }
import ./kiosk { Kiosk }
import ./layout { on_path, path_between, plot }
import ./neighbors { Neighbors }
import ./queue { Queue }
import ./verdict { Verdicts }
import ./walker { Introduction, Walker }

pub view Courtyard() {
  <svg
    class="courtyard"
    viewBox="0 0 {layout.width} {layout.height}"
    role="img"
    aria-label="A courtyard with five windows round an orange tree"
  >
    <Sky day_done={F64(play.visit.now) / F64(play.visit.office.closes_at)}/>
    <Backdrop/>
    for desk in Desk.all {
      <Carpet desk={desk} is_nearest={desk == nearest(play.visit.now)}/>
    }
    <Tree/>
    for desk in Desk.all {
      <Kiosk visit={play.visit} desk={desk} has_chalk={play.day.has_chalk}/>
    }
    <Neighbors visit={play.visit}/>
    for desk in Desk.all { <Queue visit={play.visit} desk={desk}/> }
    <Walker visit={play.visit} ticks={F64(play.visit.now) + play.tick_share}/>
    if play.session.phase == :ready { <Introduction/> }
    <Verdicts visit={play.visit}/>
  </svg>
}

// A line's strip of ground and its stretch of the path, which ends on the mat at its counter.
view Carpet(desk: Desk, is_nearest: Bool) {
  live end = (Int(desk) + 1) * stretch
  live mat = on_path(F64(@end - counter_time / 2))

  <g class="carpet desk-{desk.name}" class.nearest={is_nearest}>
    <g class="tint">
      <path d={plot(desk).curve()}/>
      <path class="link" d="M {plot(desk).front.pair()} L {@mat.pair()}"/>
      <polyline points={path_between(@end - stretch, @end)}/>
    </g>
    <polyline class="mat" points={path_between(@end - counter_time, @end)}/>
    <polyline class="weave" points={path_between(@end - counter_time + 1, @end - 1)}/>
  </g>
}
