// Everything that's beside the courtyard, or round it on a phone.
import ../play
import ./big_button { BigButton }
import ./day_clock { DayClock }
import ./form { Form }

pub view Panel() {
  <div class="panel">
    <header>
      <h1><span>"Two Shoes,"</span>" Five Lines"</h1>
      <DayClock now={play.visit.now} closes_at={play.visit.office.closes_at}/>
    </header>
    <div class="paperwork"><Form visit={play.visit} permit={play.day.permit}/></div>
    <div class="controls"><BigButton/></div>
  </div>
}
