// The record that's kept in the browser.
import storage
import ./rules/attempt { Attempt }
import ./rules/record { Record }

live saved = storage.slot("record", Record {}, from_text: Record.parse)

pub live current = @saved.value

pub fn save_win(day: Int, attempt: Attempt, par: Int) {
  @saved.change(it => it.add_attempt(day, attempt, par))
}
