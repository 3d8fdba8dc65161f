// The mark that lands on a kiosk for a moment when the player's turn there ends.
import ../rules/visit { Happening, Visit }
import ./layout { plot }

table word(what: Happening) -> Str? {
  :stamped                                      => "STAMPED"
  :turned_away                                  => "REFUSED"
  :missed                                       => "MISSED"
  :dropped or :called or :withdrawn or :fetched => none
}

pub view Verdicts(visit: Visit) {
  for i, entry in visit.log key i {
    if not entry.is_news(visit.now) { continue }
    shown = word(entry.what) else continue
    <g transform="{plot(entry.desk).kiosk.translation()} translate(0 -84)">
      <g class="verdict desk-{entry.desk.name}" class.loss={entry.what != :stamped}>
        <rect x="-88" y="-29" width="176" height="58" rx="9"/>
        <text y="10">{shown}</text>
      </g>
    </g>
  }
}
