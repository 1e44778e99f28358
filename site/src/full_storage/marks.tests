// Marks that there's no room to save: the warning, and what happens once there's room.
import test_tabs { BrowserTab, css, open_tab, wait }
import ../helpers/page { already_met, bars, is_met, is_warned, question, spans }
import ../helpers/saves { TabNumber, answer_last_call, go_to_welcome, saved_classes }
import ../helpers/teacher { all_right, clear_marks, finish, learn_class, teach_class }

with test_tabs

// What "Clear my marks" asks after a reload.
fn question_on_return(tab: BrowserTab) -> List<Text> {
  tab.visit("/")
  tab.click("Clear my marks")
  question(tab)
}

// Finishes small-1 with no room, dismisses the warning, and stops at the report.
fn fail_to_save() -> BrowserTab {
  tab = open_tab("/?class=small-1")
  tab.set_storage_full(true)
  _ = teach_class(tab, all_right)
  expect is_warned(tab)
  tab.click("Dismiss")
  expect not is_warned(tab)
  tab
}

test "each report warns of unsaved marks, whatever was dismissed, until they're saved" {
  set_time_limit(120s)
  tab = fail_to_save()
  _ = teach_class(tab, all_right)
  expect spans(tab) == ["This class", "All 2 classes"] and is_warned(tab)

  tab.set_storage_full(false)
  _ = teach_class(tab, all_right)
  expect spans(tab) == ["This class", "All 3 classes"] and not is_warned(tab)
  expect question_on_return(tab) == ["Clear the marks of 3 classes?"]
}

test "the welcome screen warns of unsaved marks at each return, until they're cleared" {
  set_time_limit(120s)
  tab = fail_to_save()
  tab.click("Staff room")
  expect tab.is_visible("Some of your marks couldn’t be saved on this device.")
  tab.click("Dismiss")
  expect not is_warned(tab)
  tab.click("Meet the class")
  expect tab.is_visible("Pupil 1 of 4") and not is_warned(tab)
  for button in ["Staff room", "Leave"] { tab.click(button) }
  expect is_warned(tab)

  tab.set_storage_full(false)
  clear_marks(tab, "1 class")
  expect not is_warned(tab)
}

// Returns a tab that couldn't save small-1, and one that has saved small-2 since.
fn fail_and_save_elsewhere() -> (BrowserTab, BrowserTab) {
  failed = fail_to_save()
  failed.set_storage_full(false)
  other = open_tab("/")
  finish(other, ["small-2"])
  other.click("Staff room")
  (failed, other)
}

test "once there's room, a tab saves the marks that it couldn't, along with another tab's" {
  set_time_limit(120s)
  (tab, _) = fail_and_save_elsewhere()
  for classes in [3, 4] {
    _ = teach_class(tab, all_right)
    tab.click("All {classes} classes")
    expect bars(tab) == List.filled(4, "{4 * classes} of {4 * classes}") and not is_warned(tab)
  }

  expect question_on_return(tab) == ["Clear the marks of 4 classes?"]
}

test "another tab's clearing takes unsaved marks for good" {
  set_time_limit(120s)
  (tab, other) = fail_and_save_elsewhere()
  clear_marks(other, "1 class")
  _ = teach_class(tab, all_right)
  expect tab.count(css(".report")) == 1 and spans(tab) == [] and not is_warned(tab)
  expect question_on_return(tab) == ["Clear the marks of 1 class?"] and tab.count(css(".loss")) == 0
  expect is_met("small-1") and is_met("small-2")
}

// What someone does next, in one of three tabs. They may leave a class during its last verdict, and
// never see the report.
type Deed = finish | finish_and_leave | dismiss | clear | reload
data Step { tab: TabNumber, deed: Deed, is_full: Bool }
type Steps = List<Step> where it.size <= 10

test "whatever fails in any tab, each class is saved, warned of or cleared" (steps: Steps) {
  set_time_limit(120s)
  tabs = List.filled_by(3, _ => open_tab("/"))
  var saved = List<Int>(), unsaved = List.filled(3, List<Int>()), is_dismissed = [false; 3]
  for index, step in steps {
    tab = tabs[step.tab]
    match step.deed {
      :finish | :finish_and_leave => {
        go_to_welcome(tab)
        answer_last_call(tab, index + 1, step.is_full)
        if step.deed == :finish { wait(2s) } else { go_to_welcome(tab) }
        unsaved[step.tab].push(index + 1)
        is_dismissed[step.tab] = false
        if not step.is_full { saved += replace(edit unsaved[step.tab], []) }
      }
      :dismiss => if is_warned(tab) {
        // A toast has such a button too, until it goes.
        wait(6s)
        tab.click("Dismiss")
        is_dismissed[step.tab] = true
      }
      :clear => if not (saved + unsaved[step.tab]).is_empty() {
        go_to_welcome(tab)
        clear_marks(tab, (saved.size + unsaved[step.tab].size).with_noun("class", "classes"))
        saved = []
        unsaved = List.filled(3, List<Int>())
      }
      :reload => {
        tab.reload()
        unsaved[step.tab] = []
      }
    }

    expect saved_classes(tab) == saved
    for number, shown in tabs {
      has_unsaved = not unsaved[number].is_empty()
      expect is_warned(shown) == has_unsaved or has_unsaved and is_dismissed[number]
      classes = saved.size + unsaved[number].size
      has_totals = classes > 1 and shown.count(css(".report")) == 1
      expect spans(shown) == if has_totals { ["This class", "All {classes} classes"] } else { [] }
    }
  }
}

test "without storage, an open page still remembers its classes and their marks" {
  set_time_limit(120s)
  tab = open_tab("/?class=small-417")
  tab.set_storage_full(true)
  _ = teach_class(tab, all_right)
  tab.click("Staff room")
  expect tab.is_visible(already_met)
  _ = teach_class(tab, all_right)
  expect tab.is_visible("All 2 classes")
}

test "tabs that play at the same time each keep their marks, but a class counts only once" {
  set_time_limit(480s)
  teachers = [1, 1, 2].map(number => {
    tab = open_tab("/?class=small-{number}")

    // Tabs can only have lessons of their own if there was no room to save them as they began.
    tab.set_storage_full(true)
    tab.click("Meet the class")
    learn_class(tab)
  })

  for call in 1..=16 {
    for teacher in teachers { teacher.tab.set_storage_full(call == 1) }
    teachers[0].answer("0")
    teachers[1].answer("1")
    teachers[2].answer("1")
  }

  teachers[0].tab.click("All 2 classes")
  expect bars(teachers[0].tab) == ["4 of 8", "4 of 8", "4 of 8", "4 of 8"]
}
