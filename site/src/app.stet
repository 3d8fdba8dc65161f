import widgets/shortcuts
import ./commands { Order }
import ./dialogs/ask { Ask }
import ./dialogs/day_picker { DayPicker }
import ./dialogs/help { Help }
import ./dialogs/report { Report }
import ./frame_loop  // Nothing calls it, but its tasks start with the page.
import ./helped_tag { HelpedTag }
import ./panel/panel { Panel }
import ./play
import ./scene/courtyard { Courtyard }
import ./speaker { BrowserSpeaker, Speaker }
import ./wording { news }

with Speaker = BrowserSpeaker {}

var listener = shortcuts.Listener()

// Space is the game's button wherever the focus is, so that it still leaves a shoe after a click on
// Hurry. That holds with Shift or Ctrl down too, which the listener would take for another
// shortcut. Enter works the button that has the focus.
fn hear_key(event: KeyEvent) {
  order = if event.key == " " {
    Order.press
  } else {
    @listener.press(event, commands.all) else return
  }

  event.prevent_default()
  if not event.repeat { commands.obey(order) }
}

view Page() {
  <main class="light" on.keydown={hear_key(event)}>
    <div class="stage" role="presentation" on.click={commands.obey(:press)}>
      <Courtyard key={play.session.day_number}/>
      <News/>
      <HelpedTag/>
    </div>
    <Panel/>
    if commands.overlay is some(overlay) {
      match overlay {
        :ask => <Ask attempt={play.session.attempt}/>
        :days => <DayPicker/>
        :help => <Help/>
        :report => <Report visit={play.visit}/>
      }
    }
  </main>
}

view News() {
  <p class="news" role="status">
    if play.session.phase == :paused {
      <span>"Paused. Take your time."</span>
    } else if play.visit.log.last() is some(entry) and entry.is_news(play.visit.now) {
      <span key={play.visit.log.size}>{news(entry)}</span>
    }
  </p>
}
