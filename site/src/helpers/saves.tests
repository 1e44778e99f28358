// Reads and writes the browser's storage behind the page's back.
import json
import test_tabs { BrowserTab }
import ../rules/career { Career }
import ../rules/looks { Looks }
import ../rules/roster { ClassId }

// The numbers of the classes whose marks are saved.
pub fn saved_classes(tab: BrowserTab) -> List<Int> {
  json.decode<Career>(tab.stored(:local, "career") else return []).classes
    .map(class => class.id.number)
}

pub fn saved_looks(tab: BrowserTab) -> List<ClassId> {
  json.decode<Looks>(tab.stored(:local, "looks") else return []).classes
}

// Gives one browser what another has saved, as a frozen tab would find it.
pub fn copy_storage_unheard(from: BrowserTab, to: BrowserTab) {
  for key in from.stored_keys(:local) + to.stored_keys(:local) {
    to.store(:local, key, from.stored(:local, key), is_heard: false)
  }
}

// A kept lesson's text, which is written out by hand to pin the saved format.
pub fn small_lesson(number: Int, progress: Str) -> Text {
  `{"id":{"number":` + "{number}" + `,"size":"small"},"progress":` + progress + "}"
}
