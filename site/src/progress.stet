// The record that's kept in the browser. A browser that's killed can lose its last minute of local
// storage, so each win also has a receipt, in a file that goes to the disk at once.
import browser
import json
import storage
import ./rules/attempt { Attempt }
import ./rules/record { Record }

const receipts = "win/"

live saved = storage.slot("record", Record {}, from_text: Record.parse)

pub live current = @saved.value

pub fn save_win(day: Int, attempt: Attempt, par: Int) {
  @saved.change(it => it.add_attempt(day, attempt, par))
  var win = Record {}
  win.add_attempt(day, attempt, par)
  file_receipt(json.encode(win))
}

// A receipt is named after what it says, so no other win can overwrite it, from any tab.
action file_receipt(text: Text) {
  overlap if running

  _ = await Storage.set_file(receipts + text, File([text], "win.json"))
}

task restore_wins {
  files = (await Storage.files(receipts)) else return
  var wins = Record {}
  for (_, file) in files {
    text = (await Files.read_text(file)) else continue
    wins.add_all(Record.parse(text) else continue)
  }

  var whole = copy @current
  whole.add_all(wins)
  if whole != @current { @saved.change(it => it.add_all(wins)) }
}
