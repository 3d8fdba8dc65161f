// The end of a day: the permit or the bad news, and where the time went.
import widgets/dialog { Dialog }
import ../commands
import ../emblem { Emblem }
import ../helped_tag { HelpedTag }
import ../play
import ../rules/calendar { days }
import ../rules/circuit { Desk }
import ../rules/clock { hour, time_of_day }
import ../rules/line { Foot }
import ../rules/score { Merit, earns, stints }
import ../rules/visit { Visit }
import ../scene/props { Sneaker }
import ../star { Star }
import ./go_back { GoBack }

pub view Report(visit: Visit) {
  live has_next = visit.is_won() and play.session.day_number + 1 < days.size

  <Dialog aria-label="The day’s report" on.close={commands.close_overlay()}>
    <Certificate visit={visit} permit={play.day.permit}/>
    <HelpedTag/>
    <ul class="merits">
      for merit in Merit.all {
        <li>
          <Star is_earned={earns(play.session.attempt, merit, play.par)}/>{merit_label(merit)}
        </li>
      }
    </ul>
    <ShoeChart visit={visit}/>
    <footer>
      <button class="ghost" on.click={commands.watch_a_regular()}>"Watch a regular"</button>
      if not visit.is_won() { <GoBack attempt={play.session.attempt}/> }
      <button class.primary={not @has_next} on.click={commands.go_to_day(play.session.day_number)}>
        "Try again"
      </button>
      if @has_next {
        <button class="primary" on.click={commands.go_to_day(play.session.day_number + 1)}>
          "Next day"
        </button>
      }
    </footer>
  </Dialog>
}

fn merit_label(merit: Merit) -> Text {
  match merit {
    :permit => "Get all five stamps"
    :tidy => "Never lose a place"
    :quick => "Match a regular’s {time_of_day(play.par)}"
  }
}

view Certificate(visit: Visit, permit: Str) {
  <div class="certificate" class.granted={visit.is_won()}>
    // The focus starts here, so that a late press of Space doesn't land on a button.
    <h2 tabindex="-1" autofocus>
      if visit.is_won() { "Permit granted" } else { "Come back tomorrow" }
    </h2>
    <p>
      if visit.is_won() {
        "As of {time_of_day(visit.now)}, the bearer may " <b>{permit}</b> "."
      } else {
        count = Desk.all.count(desk => visit.has_stamp(desk))
        "The shutters came down at {time_of_day(visit.now)}, with {count} of 5 stamps on your form."
      }
    </p>
    <svg viewBox="0 0 200 40" aria-hidden="true">
      for desk in Desk.all {
        <g transform="translate({20 + 40 * Int(desk)} 20) rotate({Int(desk) * 17 % 40 - 18})">
          <Emblem desk={desk} is_inked={visit.has_stamp(desk)}/>
        </g>
      }
    </svg>
  </div>
}

// A row for each shoe, from opening to closing, with a bar for each stay in a line.
view ShoeChart(visit: Visit) {
  fn across(ticks: Int) -> Int { 40 + 420 * ticks / visit.office.closes_at }

  <figure>
    <svg class="chart" viewBox="0 0 480 92" role="img" aria-label="Where each shoe spent the day">
      for at in 0..=visit.office.closes_at by hour {
        <path class="hour" d="M{across(at)} 0v74"/>
        <text class="hour-label" x={across(at)} y="88">{time_of_day(at)}</text>
      }
      for foot in Foot.all {
        <g class="foot-{foot.name}" transform="translate(0 {6 + 34 * Int(foot)})">
          <g transform="translate(16 22) scale({if foot == :left { -0.75 } else { 0.75 }} 0.75)">
            <Sneaker/>
          </g>
          for i, stint in stints(visit, foot) key i {
            (left, width) = (across(stint.from), across(stint.to) - across(stint.from))
            <g class="stint desk-{stint.desk.name}" class.wasted={not stint.is_stamped}>
              <rect x={left} width={max(2, width)} height="28" rx="5"/>
              if width >= 50 {
                <text x={left + width / 2} y="18.5">{stint.desk.title}</text>
              }
            </g>
          }
        </g>
      }
    </svg>
    <figcaption>"Where your shoes spent the day. A hollow bar earned no stamp."</figcaption>
  </figure>
}
