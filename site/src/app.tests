// The keys, which the whole page listens for, and a session of random steps.
import test_tabs { open_tab, wait }
import ./helpers/teacher { learn_class }

with test_tabs

test "Enter moves on by one pupil, however long it's held" {
  tab = open_tab("/")
  tab.click("Meet the class")
  wait(1s)
  tab.key_down("enter")
  wait(1s)
  tab.key_repeat("enter")
  expect tab.is_visible("Pupil 2 of 4")
}

test "leaving a class asks first, and keys don't answer a call behind the question" {
  tab = open_tab("/")
  tab.click("Meet the class")
  learn_class(tab).answer("0")
  tab.click("Staff room")
  tab.press("1")
  wait(2s)
  tab.click("Stay")
  expect tab.is_visible("Call 2 of 16")
}

test "aimless clicking breaks nothing" {
  set_time_limit(120s)
  open_tab("/").run_random_steps(80)
}
