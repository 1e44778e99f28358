// The one lesson that the browser keeps, which all of its tabs share. This isn't a storage.slot,
// since a tab has to go by what's really saved, and not by what it tried to save.
import json
import ./rules/bookmark { Bookmark }

pub const key = "lesson"

// What was there when this tab last read it.
pub var bookmark: Bookmark? = stored()

fn stored() -> Bookmark? { json.try_decode<Bookmark>(try Storage.get(:local, key)) }

pub fn is_damaged() -> Bool { Storage.get(:local, key) is not none and stored() is none }

pub fn read() -> Bookmark? {
  @bookmark = stored()
  @bookmark
}

// Returns false if it couldn't be saved. The shelf is then cleared, or a reload would go back to an
// earlier pupil or call.
pub fn put(newer: Bookmark) -> Bool {
  is_saved = Storage.set(:local, key, json.encode(newer))
  if is_saved { @bookmark = newer } else { clear() }
  is_saved
}

// Returns false if the browser wouldn't remove it.
pub fn clear() -> ignorable Bool {
  @bookmark = none
  Storage.set(:local, key, none)
}
