// A lesson that there's no room to keep.
import test_tabs { open_tab }
import ../helpers/page { already_met }
import ../helpers/teacher { all_right, follow_link, press_keys, teach_class }

with test_tabs

test "without storage, reloading asks during a lesson, but not before it or at the report" {
  set_time_limit(120s)
  tab = open_tab("/")
  tab.set_storage_full(true)
  tab.click("6 pupils")
  tab.reload()
  expect tab.browser_messages() == []

  tab.click("Meet the class")
  tab.reload()
  expect tab.browser_messages() == ["Leave site?"]

  _ = teach_class(tab, all_right)
  tab.reload()
  expect tab.browser_messages() == ["Leave site?"]
}

test "if an answer can't be saved, a reload asks, and doesn't lead back to its call" {
  tab = follow_link("small-417").tab
  tab.set_storage_full(true)
  press_keys(tab, "11")
  expect tab.is_visible("Call 3 of 16")
  tab.reload()
  expect tab.browser_messages() == ["Leave site?"]
  expect tab.is_visible(already_met) and not tab.is_visible("Carry on")
}

test "a lesson is kept again once there's room" {
  tab = follow_link("small-417").tab
  for is_full in [true, false] {
    tab.set_storage_full(is_full)
    press_keys(tab, "1")
  }

  tab.reload()
  tab.click("Carry on")
  expect tab.browser_messages() == [] and tab.is_visible("Call 3 of 16")
}

test "without storage, leaving during the last verdict still asks" {
  tab = follow_link("small-417").tab
  tab.set_storage_full(true)
  press_keys(tab, "4331 4234 4421 212")
  tab.press("4")
  tab.click("Staff room")
  tab.click("Stay")
  tab.reload()
  expect tab.browser_messages() == ["Leave site?"]
}
