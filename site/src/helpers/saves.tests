// Reads and writes the browser's storage behind the page's back.
import json
import test_tabs { BrowserTab, wait }
import ../rules/bookmark { Bookmark }
import ../rules/career { Career }
import ../rules/looks { Looks }
import ../rules/playing { calls_of, place_of_pupil }
import ../rules/roster { ClassId }

// The numbers of the classes whose marks are saved.
pub fn saved_classes(tab: BrowserTab) -> List<Int> {
  json.decode<Career>(tab.stored(:local, "career") else return []).classes
    .map(class => class.id.number)
}

pub fn saved_looks(tab: BrowserTab) -> List<ClassId> {
  json.decode<Looks>(tab.stored(:local, "looks") else return []).classes
}

// Gives one browser what another has saved, as a frozen tab would find it.
pub fn copy_storage_unheard(from: BrowserTab, to: BrowserTab) {
  for key in from.stored_keys(:local) + to.stored_keys(:local) {
    to.store(:local, key, from.stored(:local, key), is_heard: false)
  }
}

// A kept lesson's text, which is written out by hand to pin the saved format.
pub fn small_lesson(number: Int, progress: Str) -> Text {
  `{"id":{"number":` + "{number}" + `,"size":"small"},"progress":` + progress + "}"
}

// Gives a tab that's at the welcome screen a kept lesson with one call to go, and gets that right.
pub fn answer_last_call(tab: BrowserTab, number: Int, is_full: Bool) {
  id = ClassId { number, size: :small }
  places = calls_of(id).map(place_of_pupil)
  tab.store(:local, "lesson", json.encode(Bookmark { id, progress: :calling(places[..15]) }))
  tab.click("Carry on")
  wait(1s)
  tab.set_storage_full(is_full)
  tab.press("{places[15] + 1}")
  tab.set_storage_full(false)
}

// There's no room meanwhile, as a tab that finds a report waiting would try its saves again.
pub fn go_to_welcome(tab: BrowserTab) {
  tab.set_storage_full(true)
  if tab.is_visible("Staff room") { tab.click("Staff room") }
  if tab.is_visible("Leave") { tab.click("Leave") }
  tab.set_storage_full(false)
}

// One of the three tabs that drawn steps are taken in.
pub type TabNumber = Int where 0 <= it < 3
