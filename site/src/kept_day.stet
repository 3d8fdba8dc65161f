// The one day in progress that's kept in the browser. It isn't a slot, since an open tab doesn't
// follow the others, and a day that's dropped has to give back all the room that it took.
import json
import ./rules/attempt { Attempt }
import ./rules/bookmark { Bookmark }
import ./rules/session { Session }

const storage_key = "day"

// Returns none if nothing that can be read is kept.
pub fn load() -> Session? {
  bookmark = try stored()
  Session.resumed(bookmark.day, try bookmark.reopen())
}

fn stored() -> Bookmark? {
  json.try_decode<Bookmark>(try Storage.get(:local, storage_key))
}

// If the browser refuses, what it has is out of date, and mustn't come back as the player's day.
pub fn keep(day: Int, attempt: Attempt) {
  claim before Storage.set(_, key, _) { key == "day" }
  claim before Storage.set(_, _, value) {
    if value is some(text) { json.try_decode<Bookmark>(text) == Bookmark(day, attempt) }
  }

  if not Storage.set(:local, storage_key, json.encode(Bookmark(day, attempt))) { clear() }
}

// What has been played since in another tab stays kept.
pub fn give_up(day: Int, attempt: Attempt) {
  claim before Storage.set(_, key, _) { key == "day" }

  if stored() == Bookmark(day, attempt) { clear() }
}

pub fn clear() {
  claim before Storage.set(_, key, value) { key == "day" and value is none }

  _ = Storage.set(:local, storage_key, none)
}
