// Everything that's beside the courtyard, or round it on a phone.
import ../play
import ../rules/calendar { Day, day_name }
import ../rules/clock { time_of_day }
import ./advice { Advice }
import ./big_button { BigButton }
import ./day_clock { DayClock }
import ./form { Form }
import ./shoes { Shoes }
import ./toolbar { Toolbar }

pub view Panel() {
  <div class="panel">
    <header>
      <h1><span>"Two Shoes,"</span>" Five Lines"</h1>
      <DayClock now={play.visit.now} closes_at={play.visit.office.closes_at}/>
    </header>
    <div class="paperwork"><Form visit={play.visit} permit={play.day.permit}/></div>
    <div class="guidance">
      if play.session.phase == :ready {
        <Briefing number={play.session.day_number} day={play.day}/>
      } else if play.session.phase != :over {
        <Shoes visit={play.visit} has_chalk={play.day.has_chalk}/>
        <Advice visit={play.visit} has_chalk={play.day.has_chalk}/>
      }
    </div>
    <div class="controls"><BigButton/><Toolbar/></div>
  </div>
}

view Briefing(number: Int, day: Day) {
  <section class="briefing">
    if number == 0 {
      <h2>"Get five stamps before closing"</h2>
      <ol>
        <li>"You stroll one lap an hour, and never stop."</li>
        <li>
          <b>"Press to leave a shoe"</b>
          " in the nearest line. Each folder ahead takes about 10 minutes."
        </li>
        <li>
          <b>"Cross that window’s mat during your turn,"</b>
          " with the stamps it needs, or lose your place."
        </li>
      </ol>
    } else {
      <h2>{day_name(number)}</h2>
      <p>{day.note}</p>
    }
    <p class="patience">
      "Today, a turn lasts {day.patience_minutes} minutes, and a regular would be done by {time_of_day(play.par)}."
    </p>
  </section>
}
