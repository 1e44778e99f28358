// The marks of finished classes, in the order of a class's life. Its marks are recorded in the tab,
// saved when there's room, read by every tab, and in the end cleared.
import json
import storage
import tab as own_tab
import ./met
import ./rules/bookmark { waiting_report }
import ./rules/career { Career, Taught }
import ./rules/career_reader { CheckedCareer }
import ./rules/lesson { Lesson }
import ./rules/markbook { Markbook }
import ./rules/marks { mark }
import ./shelf

const key = "career"

// Damaged text is set aside here when it's saved over, in case its marks can be got back by hand.
const replaced_key = "{key}.replaced"

// Nothing writes this now. An older page saved through a storage.slot, which copied any text that
// it couldn't read to here, so a browser may still have it.
const unread_key = "{key}.unread"

// The slot is only read, and never saved through. Once a save of its own had failed, it would keep
// its value whatever other tabs saved, and then save no more.
live saved = storage.slot(key, CheckedCareer.empty(), from_text: CheckedCareer.read)

var markbook = Markbook(@saved.value.career)

// What was saved when this tab last read it, with any marks that the tab couldn't save.
pub live career = @markbook.career()
pub live has_unsaved_marks = not @markbook.unsaved.is_empty()

pub fn record(finished: Lesson) {
  proved require finished.is_finished()

  read_marks_and_met_classes()
  @markbook.add(Taught { id: finished.id, marks: mark(finished.answers) })
  if @has_unsaved_marks { save() }

  // There may be room now that there wasn't when the class began.
  met.save()
}

fn save() {
  read_marks_and_met_classes()
  earlier = Storage.get(:local, key)
  is_damaged = @saved.value.career.has_untold_loss and earlier != json.encode(@saved.value.career)
  if not Storage.set(:local, key, json.encode(@career)) { return }
  if is_damaged { _ = Storage.set(:local, replaced_key, earlier) }
  read_marks_and_met_classes()
}

// The met classes are needed to tell another tab's clearing from damage that looks like one.
pub fn read_marks_and_met_classes() {
  @saved.read_again()
  met.read_again()
  @markbook.take_in(@saved.value.career, met.looks)
}

live other_tabs = storage.watch(key, on.outside_change: read_marks_and_met_classes())

// A tab that's frozen in the background misses what the others save.
task read_on_waking {
  run while own_tab.visible

  read_marks_and_met_classes()
}

// Returns true once for each time that saved marks have been lost.
pub fn take_news_of_loss() -> Bool {
  if not @career.has_untold_loss { return false }
  @markbook.tell_loss()
  save()
  true
}

// A waiting report goes too. Returns false, with nothing changed, if the browser refuses.
pub fn clear_without_asking() -> Bool {
  kept = shelf.read()
  read_marks_and_met_classes()
  earlier = Storage.get(:local, key)
  if not Storage.set(:local, key, json.encode(@career.after_clearing(kept))) { return false }
  if waiting_report(kept) is not none and not shelf.clear() {
    _ = Storage.set(:local, key, earlier)
    _ = shelf.read()
    return false
  }

  read_marks_and_met_classes()

  // Text that was set aside has marks in it too.
  for aside in [unread_key, replaced_key] { _ = Storage.set(:local, aside, none) }
  true
}
