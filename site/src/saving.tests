// Plays on the page while the browser's storage fills up, and has room again.
import json
import test_tabs { BrowserTab, css, open_tab, wait }
import ./rules/bookmark { Bookmark }
import ./rules/career { Career }
import ./rules/playing { calls_of, place_of_pupil }
import ./rules/roster { ClassId }
import ./teacher { all_right, bars, clear_marks, finish, question, spans, teach_class }

with test_tabs

fn is_warned(tab: BrowserTab) -> Bool {
  tab.screen().replace("’", "'").contains("couldn't be saved")
}

// What "Clear my marks" asks after a reload.
fn question_on_return(tab: BrowserTab) -> List<Text> {
  tab.visit("/")
  tab.click("Clear my marks")
  question(tab)
}

// Finishes small-1 with no room, dismisses the warning, and stops at the report.
fn fail_to_save() -> BrowserTab {
  tab = open_tab("/?class=small-1")
  tab.set_storage_full(true)
  _ = teach_class(tab, all_right)
  expect is_warned(tab)
  tab.click("Dismiss")
  expect not is_warned(tab)
  tab
}

test "each report warns of unsaved marks, whatever was dismissed, until they're saved" {
  set_time_limit(120s)
  tab = fail_to_save()
  _ = teach_class(tab, all_right)
  expect spans(tab) == ["This class", "All 2 classes"] and is_warned(tab)

  tab.set_storage_full(false)
  _ = teach_class(tab, all_right)
  expect spans(tab) == ["This class", "All 3 classes"] and not is_warned(tab)
  expect question_on_return(tab) == ["Clear the marks of 3 classes?"]
}

// Returns a tab that couldn't save small-1, and one that has saved small-2 since.
fn fail_and_save_elsewhere() -> (BrowserTab, BrowserTab) {
  failed = fail_to_save()
  failed.set_storage_full(false)
  other = open_tab("/")
  finish(other, ["small-2"])
  other.click("Staff room")
  (failed, other)
}

test "once there's room, a tab saves the marks that it couldn't, along with another tab's" {
  set_time_limit(120s)
  (tab, _) = fail_and_save_elsewhere()
  for classes in [3, 4] {
    _ = teach_class(tab, all_right)
    tab.click("All {classes} classes")
    expect bars(tab) == List.filled(4, "{4 * classes} of {4 * classes}") and not is_warned(tab)
  }

  expect question_on_return(tab) == ["Clear the marks of 4 classes?"]
}

test "another tab's clearing takes unsaved marks for good" {
  set_time_limit(120s)
  (tab, other) = fail_and_save_elsewhere()
  clear_marks(other, "1 class")
  _ = teach_class(tab, all_right)
  expect tab.count(css(".report")) == 1 and spans(tab) == [] and not is_warned(tab)
  expect question_on_return(tab) == ["Clear the marks of 1 class?"] and tab.count(css(".loss")) == 0
}

// What someone does next. They may leave a class during its last verdict, and never see the report.
type Deed = finish | finish_and_leave | dismiss | clear | reload
data Step { deed: Deed, is_full: Bool }
type Steps = List<Step> where it.size <= 10

// Gives a tab that's at the welcome screen a kept lesson with one call to go, and gets that right.
fn answer_last_call(tab: BrowserTab, number: Int, is_full: Bool) {
  id = ClassId { number, size: :small }
  places = calls_of(id).map(place_of_pupil)
  tab.store(:local, "lesson", json.encode(Bookmark { id, progress: :calling(places[..15]) }))
  tab.click("Carry on")
  wait(1s)
  tab.set_storage_full(is_full)
  tab.press("{places[15] + 1}")
  tab.set_storage_full(false)
}

fn go_to_welcome(tab: BrowserTab) {
  if tab.is_visible("Staff room") { tab.click("Staff room") }
  if tab.is_visible("Leave") { tab.click("Leave") }
}

test "whatever fails or is dismissed, a warning shows just when marks aren't saved" (steps: Steps) {
  set_time_limit(120s)
  tab = open_tab("/")
  var saved = 0, unsaved = 0, is_dismissed = false
  for index, step in steps {
    match step.deed {
      :finish | :finish_and_leave => {
        go_to_welcome(tab)
        answer_last_call(tab, index + 1, step.is_full)
        if step.deed == :finish { wait(2s) } else { go_to_welcome(tab) }
        unsaved += 1
        is_dismissed = false
        if not step.is_full { saved += replace(edit unsaved, 0) }
      }
      :dismiss => if is_warned(tab) {
        // A toast has such a button too, until it goes.
        wait(6s)
        tab.click("Dismiss")
        is_dismissed = true
      }
      :clear => if saved + unsaved > 0 {
        go_to_welcome(tab)
        clear_marks(tab, (saved + unsaved).with_noun("class", "classes"))
        saved = 0
        unsaved = 0
      }
      :reload => {
        tab.reload()
        unsaved = 0
      }
    }

    expect saved_classes(tab) == saved
    expect is_warned(tab) == (unsaved > 0) or unsaved > 0 and is_dismissed
  }
}

fn saved_classes(tab: BrowserTab) -> Int {
  json.decode<Career>(tab.stored(:local, "career") else return 0).classes.size
}
