// A browser that's killed can lose its last minute of local storage. So each win also has a
// receipt: a Record with just that win, in a file that goes to the disk at once.
import browser
import json
import ./rules/record { Record }

const folder = "win/"

// A receipt is named after what it says, so no other win can overwrite it, from any tab.
pub action file(win: Record) {
  overlap if running

  text = json.encode(win)
  _ = await Storage.set_file(folder + text, File([text], "win.json"))
}

// All the wins whose receipts can be read. There are none if the browser refuses IndexedDB.
pub fn read_wins() -> Record {
  var wins = Record {}
  receipts = (await Storage.files(folder)) else return wins
  for (_, receipt) in receipts {
    text = (await Files.read_text(receipt)) else continue
    wins.add_all(Record.parse(text) else continue)
  }

  wins
}
