// Plays on the page while the browser's storage fills up, and has room again.
import test_tabs { BrowserTab, css, open_tab, wait }
import ./helpers/page { already_met, bars, is_warned, question, spans }
import ./helpers/saves { saved_classes, saved_looks }
import ./helpers/teacher {
  all_right, answer_last_call, clear_marks, finish, go_to_welcome, learn_class, teach_class,
}
import ./rules/invitation { code_for }

with test_tabs

fn is_met(code: Str) -> Bool {
  open_tab("/?class={code}").texts(css(".invitation")) == [already_met]
}

// What "Clear my marks" asks after a reload.
fn question_on_return(tab: BrowserTab) -> List<Text> {
  tab.visit("/")
  tab.click("Clear my marks")
  question(tab)
}

// Finishes small-1 with no room, dismisses the warning, and stops at the report.
fn fail_to_save() -> BrowserTab {
  tab = open_tab("/?class=small-1")
  tab.set_storage_full(true)
  _ = teach_class(tab, all_right)
  expect is_warned(tab)
  tab.click("Dismiss")
  expect not is_warned(tab)
  tab
}

test "each report warns of unsaved marks, whatever was dismissed, until they're saved" {
  set_time_limit(120s)
  tab = fail_to_save()
  _ = teach_class(tab, all_right)
  expect spans(tab) == ["This class", "All 2 classes"] and is_warned(tab)

  tab.set_storage_full(false)
  _ = teach_class(tab, all_right)
  expect spans(tab) == ["This class", "All 3 classes"] and not is_warned(tab)
  expect question_on_return(tab) == ["Clear the marks of 3 classes?"]
}

test "the welcome screen warns of unsaved marks at each return, until they're cleared" {
  set_time_limit(120s)
  tab = fail_to_save()
  tab.click("Staff room")
  expect tab.is_visible("Some of your marks couldn’t be saved on this device.")
  tab.click("Dismiss")
  expect not is_warned(tab)
  tab.click("Meet the class")
  expect tab.is_visible("Pupil 1 of 4") and not is_warned(tab)
  for button in ["Staff room", "Leave"] { tab.click(button) }
  expect is_warned(tab)

  tab.set_storage_full(false)
  clear_marks(tab, "1 class")
  expect not is_warned(tab)
}

// Returns a tab that couldn't save small-1, and one that has saved small-2 since.
fn fail_and_save_elsewhere() -> (BrowserTab, BrowserTab) {
  failed = fail_to_save()
  failed.set_storage_full(false)
  other = open_tab("/")
  finish(other, ["small-2"])
  other.click("Staff room")
  (failed, other)
}

test "once there's room, a tab saves the marks that it couldn't, along with another tab's" {
  set_time_limit(120s)
  (tab, _) = fail_and_save_elsewhere()
  for classes in [3, 4] {
    _ = teach_class(tab, all_right)
    tab.click("All {classes} classes")
    expect bars(tab) == List.filled(4, "{4 * classes} of {4 * classes}") and not is_warned(tab)
  }

  expect question_on_return(tab) == ["Clear the marks of 4 classes?"]
}

test "another tab's clearing takes unsaved marks for good" {
  set_time_limit(120s)
  (tab, other) = fail_and_save_elsewhere()
  clear_marks(other, "1 class")
  _ = teach_class(tab, all_right)
  expect tab.count(css(".report")) == 1 and spans(tab) == [] and not is_warned(tab)
  expect question_on_return(tab) == ["Clear the marks of 1 class?"] and tab.count(css(".loss")) == 0
  expect is_met("small-1") and is_met("small-2")
}

// What someone does next, in one of three tabs. They may leave a class during its last verdict, and
// never see the report.
type Deed = finish | finish_and_leave | dismiss | clear | reload
type TabNumber = Int where 0 <= it < 3
data Step { tab: TabNumber, deed: Deed, is_full: Bool }
type Steps = List<Step> where it.size <= 10

test "whatever fails in any tab, each class is saved, warned of or cleared" (steps: Steps) {
  set_time_limit(120s)
  tabs = List.filled_by(3, _ => open_tab("/"))
  var saved = List<Int>(), unsaved = List.filled(3, List<Int>()), is_dismissed = [false; 3]
  for index, step in steps {
    tab = tabs[step.tab]
    match step.deed {
      :finish | :finish_and_leave => {
        go_to_welcome(tab)
        answer_last_call(tab, index + 1, step.is_full)
        if step.deed == :finish { wait(2s) } else { go_to_welcome(tab) }
        unsaved[step.tab].push(index + 1)
        is_dismissed[step.tab] = false
        if not step.is_full { saved += replace(edit unsaved[step.tab], []) }
      }
      :dismiss => if is_warned(tab) {
        // A toast has such a button too, until it goes.
        wait(6s)
        tab.click("Dismiss")
        is_dismissed[step.tab] = true
      }
      :clear => if not (saved + unsaved[step.tab]).is_empty() {
        go_to_welcome(tab)
        clear_marks(tab, (saved.size + unsaved[step.tab].size).with_noun("class", "classes"))
        saved = []
        unsaved = List.filled(3, List<Int>())
      }
      :reload => {
        tab.reload()
        unsaved[step.tab] = []
      }
    }

    expect saved_classes(tab) == saved
    for number, shown in tabs {
      has_unsaved = not unsaved[number].is_empty()
      expect is_warned(shown) == has_unsaved or has_unsaved and is_dismissed[number]
      classes = saved.size + unsaved[number].size
      has_totals = classes > 1 and shown.count(css(".report")) == 1
      expect spans(shown) == if has_totals { ["This class", "All {classes} classes"] } else { [] }
    }
  }
}

// Returns the name of the first pupil.
fn begin_and_leave(tab: BrowserTab) -> ignorable Text {
  tab.click("Meet the class")
  name = tab.texts(css("h1"))[0]
  for button in ["Staff room", "Leave"] { tab.click(button) }
  name
}

test "once there's room, a tab remembers the classes that it couldn't, along with another tab's" {
  tab = open_tab("/?class=small-417")
  tab.set_storage_full(true)
  tab.click("6 pupils")
  begin_and_leave(tab)
  expect not is_warned(tab)
  tab.set_storage_full(false)
  begin_and_leave(open_tab("/?class=small-2"))
  expect begin_and_leave(tab) == "Gus"

  expect is_met("small-417") and is_met("small-2")
  expect saved_looks(tab).count(id => id.size == :medium and is_met(code_for(id))) == 1
}

test "a class that began with no room, and ends with some, stays met without its marks" {
  tab = open_tab("/?class=small-417")
  tab.set_storage_full(true)
  tab.click("Meet the class")
  tab.set_storage_full(false)
  learn_class(tab).answer(all_right)
  tab.click("Staff room")
  tab.store(:local, "career", "chalk dust")
  expect is_met("small-417")
}

// Every tab has the same link, and choosing another size gives a class that nobody else gets.
type Choice = follow_link | choose_another | reload
data Visit { tab: TabNumber, choice: Choice, is_full: Bool }
type Visits = List<Visit> where it.size <= 8

test "whatever fails in any tab, a class that's begun is met once there's room" (visits: Visits) {
  set_time_limit(120s)
  linked = 417
  tabs = List.filled_by(3, _ => open_tab("/?class=small-{linked}"))

  // The classes that weren't the link's are known here by the number of their visit.
  var saved = Set<Int>(), unsaved = List.filled(3, List<Int>())
  for index, visit in visits {
    tab = tabs[visit.tab]
    earlier = saved_looks(tab)
    tab.set_storage_full(visit.is_full)
    if visit.choice == :reload {
      tab.reload()
      unsaved[visit.tab] = []
    } else {
      is_invited = not saved.has(linked) and not unsaved[visit.tab].has(linked)
      if visit.choice == :choose_another { tab.click("6 pupils") }
      begin_and_leave(tab)
      unsaved[visit.tab].push(
        if visit.choice == :follow_link and is_invited { linked } else { index }
      )
      if not visit.is_full {
        for class in replace(edit unsaved[visit.tab], []) { saved.add(class) }
      }
    }

    tab.set_storage_full(false)
    looks = saved_looks(tab)
    expect looks.size == saved.size and looks.starts_with(earlier)
    for number, shown in tabs {
      expect shown.is_visible(already_met) == (saved.has(linked) or unsaved[number].has(linked))
      expect not is_warned(shown)
    }
  }
}
