import ./panel/panel { Panel }
import ./play
import ./scene/courtyard { Courtyard }
import ./wording { news }

view Page() {
  <main class="light">
    <div class="stage" role="presentation" on.click={play.press()}>
      <Courtyard key={play.day_number}/>
      <p class="news" role="status">
        if play.phase == :paused {
          "Paused. Take your time to plan."
        } else if play.visit.log.last() is some(entry) {
          {news(entry)}
        }
      </p>
    </div>
    <Panel/>
  </main>
}
