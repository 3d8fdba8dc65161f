// The record that's kept in the browser.
import storage
import ./rules/record { Record }
import ./rules/visit { Visit }

live saved = storage.slot("record", Record {}, from_text: Record.parse)

pub live current = @saved.value

pub fn save_win(day: Int, visit: Visit, par: Int) {
  @saved.change(it => it.add_visit(day, visit, par))
}
