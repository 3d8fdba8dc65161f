// The record that's kept in the browser's local storage, and mended from the receipts.
import storage
import ./receipts
import ./rules/attempt { Attempt }
import ./rules/record { Record }

live saved = storage.slot("record", Record {}, from_text: Record.parse)

pub live current = @saved.value

pub fn save_win(day: Int, attempt: Attempt, par: Int) {
  var win = Record {}
  win.add_attempt(day, attempt, par)
  @saved.change(it => it.add_all(win))
  receipts.file(win)
}

// This saves only if a win is missing. Otherwise just opening the page would rewrite the record,
// or say that it couldn't.
task restore_wins {
  wins = await receipts.read_wins()
  if not @current.covers(wins) { @saved.change(it => it.add_all(wins)) }
}
