import ./rules/calendar { days }
import ./rules/visit { Visit }
import ./scene/courtyard { Courtyard }

view Page() {
  <main>
    <div class="stage"><Courtyard visit={Visit(days[0].office())} has_chalk={true}/></div>
  </main>
}
