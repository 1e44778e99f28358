// The classes that the teacher has met. Each gets one look, which is used up as its lesson begins.
import json
import storage
import ./marking
import ./rules/looks { Looks, read_looks }
import ./rules/roster { ClassId }
import ./shelf

const key = "looks"

// The slot is only read, and never saved through. Once a save of its own had failed, it would keep
// its value whatever other tabs saved, and then save no more.
live saved = storage.slot(key, Looks {}, from_text: read_looks)

var unsaved = Looks {}
pub live looks = @saved.value.along_with(@unsaved)

// This tab may not have heard yet of what another has saved.
pub fn read_again() { @saved.read_again() }

// A look may have failed to save, and marks that an older page saved have none beside them.
pub fn has_met(id: ClassId) -> Bool {
  @looks.classes.has(id) or shelf.bookmark?.id == id or marking.career.has_taught(id)
}

// Returns false if the class has been met, even in a tab that this one hasn't heard from yet.
pub fn take_first_look(id: ClassId) -> Bool {
  read_again()
  if has_met(id) { return false }
  use_up_look(id)
  true
}

pub fn use_up_look(id: ClassId) {
  @unsaved.use_up(id)
  save()
}

// A failed save here loses nothing of the teacher's, so it needs no notice.
pub fn save() {
  if @unsaved.classes.is_empty() { return }
  read_again()
  if not Storage.set(:local, key, json.encode(@looks)) { return }
  @unsaved = Looks {}
  read_again()
}
