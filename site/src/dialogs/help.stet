import widgets/dialog { Dialog }
import widgets/shortcuts
import ../commands
import ../rules/line { Load }
import ../scene/props { Belongings }

pub view Help() {
  <Dialog aria-label="How to play" on.close={commands.close_overlay()}>
    <h2 tabindex="-1" autofocus>"How to play"</h2>
    <p>
      "You stroll past the five windows once an hour. Press to leave a shoe at the back of the "
      "nearest line, or to take back the one that’s there."
    </p>
    <p>
      "When your shoe reaches the front, the clerk calls for a while. Cross the mat during that "
      "turn, with the stamps that the window needs, and you get its stamp. Otherwise the place "
      "is lost. Taking out a doomed shoe keeps the star for never losing a place, since noticing "
      "in time is a skill."
    </p>
    <ul class="legend">
      <Sample load={:folders(3)} name="Each folder" time="about 10 min, or what’s posted"/>
      <Sample load={:parcel} name="A parcel" time="anything from 10 to 30 min"/>
      <Sample load={:pillow} name="A pillow" time="a nap of exactly 30 min"/>
    </ul>
    <p>
      <b>"A short line isn’t always a good one."</b>
      " You want a wait of a little under one lap, or two. And you can join a line before you have "
      "its stamps, if your other shoe will earn them first."
    </p>
    <p>
      <b>"Back"</b>
      " goes to the last stop before the minute on the clock, and forgets what came after. The stops "
      "are :00, :12, :24, :36 and :48. You can go back again and again, even once the day is lost. "
      "Going back to 9:00 is a Restart."
    </p>
    <p>
      <b>"Ask"</b>
      " lists the presses with which a regular would finish from here, and can take the next step "
      "for you. If they couldn’t finish, it offers the latest stop from which they could. A regular "
      "knows how long everyone will take, but presses only at :05, :17, :29, :41 and :53, so finer "
      "timing may still win."
    </p>
    <p>
      <b>"A win with help earns only the first star."</b>
      " Once you’ve gone back or opened Ask, that try is helped until the day starts afresh. Its "
      "time is saved as usual, and a better earlier result is kept. There’s no help at the "
      "briefing, after a win or while you watch a regular."
    </p>
    <p>"The day that you’re in the middle of is kept, even if you reload or close the page."</p>
    <shortcuts.Sheet class="keys" commands={commands.all}/>
    <footer><button class="primary" on.click={commands.close_overlay()}>"Got it"</button></footer>
  </Dialog>
}

view Sample(load: Load, name: Str, time: Str) {
  <li>
    <svg viewBox="-24 -34 48 38" aria-hidden="true"><Belongings load={load}/></svg>
    <b>{name}</b>
    <small>{time}</small>
  </li>
}
