// Clearing the marks when there's no room, or when a tab has some that it couldn't save.
// marks.tests also clears them among its drawn steps.
import test_tabs { css, open_blank_tab, open_tab }
import ../helpers/page { is_afresh, marks_cleared, question, spans }
import ../helpers/saves { copy_storage_unheard }
import ../helpers/teacher { all_right, clear_marks, finish, learn_class, press_keys, teach_class }

with test_tabs

test "without storage, the page says that the marks couldn't be cleared, and they stay" {
  set_time_limit(120s)
  tab = open_tab("/")
  tab.set_storage_full(true)
  _ = teach_class(tab, all_right)
  tab.click("Staff room")
  clear_marks(tab, "1 class")
  expect tab.is_visible("Your marks couldn’t be cleared.") and not tab.is_visible(marks_cleared)
  expect tab.is_visible("Clear my marks")
  _ = teach_class(tab, all_right)
  expect spans(tab) == ["This class", "All 2 classes"]
}

test "a tab that couldn't save its marks counts them with the other tabs', and clears them all" {
  set_time_limit(120s)
  tab = open_tab("/")
  tab.set_storage_full(true)
  _ = teach_class(tab, all_right)
  tab.click("Staff room")
  tab.set_storage_full(false)
  other = open_tab("/")
  finish(other, ["small-1"])
  other.click("Staff room")

  clear_marks(tab, "2 classes")
  expect is_afresh(tab) and is_afresh(other)
  _ = teach_class(tab, all_right)
  expect spans(tab) == [] and other.is_visible("Clear my marks")
}

test "a tab clears the marks that it couldn't save, even if an earlier clearing has been lost" {
  set_time_limit(120s)
  tab = open_tab("/")
  finish(tab, ["small-1"])
  tab.reload()
  clear_marks(tab, "1 class")
  tab.set_storage_full(true)
  _ = teach_class(tab, all_right)
  tab.click("Staff room")
  tab.set_storage_full(false)
  tab.store(:local, "career", none)
  clear_marks(tab, "1 class")
  expect is_afresh(tab)
}

type Hearing = at_once | on_waking | never_told
type Unsaved = nothing | marks | marks_and_report

test "cleared marks don't come back from a tab that missed it, or that couldn't save them" {
  set_time_limit(180s)
  hearing = each(Hearing.at_once, :on_waking, :never_told)
  unsaved = each(Unsaved.nothing, :marks, :marks_and_report)
  behind = open_tab("/", browser: "own")
  finish(behind, ["small-1"])
  behind.visit("/?class=small-417")
  behind.click("Meet the class")
  _ = learn_class(behind)
  press_keys(behind, "1331 4234 4421 212")
  behind.set_storage_full(unsaved != :nothing)
  press_keys(behind, "4")
  behind.set_storage_full(false)
  places = `[0,2,2,0,3,1,2,3,3,3,1,0,1,0,1,3]`
  report = `{"id":{"number":417,"size":"small"},"progress":{"calling":` + places + "}}"
  if unsaved == :marks { behind.store(:local, "lesson", report) }
  expect spans(behind) == ["This class", "All 2 classes"]

  if hearing == :on_waking { behind.hide() }
  tab = open_blank_tab(browser: if hearing == :at_once { "own" } else { "out of earshot" })
  copy_storage_unheard(behind, tab)
  tab.visit("/")
  clear_marks(tab, if unsaved == :marks_and_report { "1 class" } else { "2 classes" })
  copy_storage_unheard(tab, behind)
  if hearing == :on_waking { behind.show() }
  expect hearing == :never_told or spans(behind) == []

  _ = teach_class(behind, all_right)
  expect behind.count(css(".report")) == 1 and spans(behind) == []
  behind.click("Staff room")
  behind.reload()
  behind.click("Clear my marks")
  expect question(behind) == ["Clear the marks of 1 class?"] and behind.texts(css(".loss")) == []
}
