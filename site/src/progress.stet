// The record that's kept in the browser.
import storage
import ./rules/record { Best, Record }

live saved = storage.slot("record", Record {}, from_text: Record.parse)

pub live current = @saved.value

pub fn save_win(day: Int, win: Best) { @saved.change(it => it.add_win(day, win)) }
