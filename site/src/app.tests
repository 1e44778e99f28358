import test_tabs { css, open_tab, wait }
import ./helpers/teacher { learn_class }

with test_tabs

test "the class is as large as the one that was chosen" {
  (choice, pupils, calls) = each(("4 pupils", 4, 16), ("6 pupils", 6, 24), ("8 pupils", 8, 32))
  tab = open_tab("/")
  tab.click(choice)
  expect tab.is_visible("{pupils} faces to learn, then {calls} calls")
  tab.click("Meet the class")

  var names = Set<Text>()
  for number in 1..=pupils {
    expect tab.is_visible("Pupil {number} of {pupils}") and tab.count(css(".face")) == 1
    names.add(tab.texts(css("h1"))[0])
    wait(1s)
    tab.click(if number < pupils { "Next pupil" } else { "Begin the lesson" })
  }

  expect names.size == pupils

  // They all float up, and that isn't a second look at anyone.
  expect tab.count(css(".figure")) == pupils and tab.count(css(".face")) == 0
}

test "a double click doesn't use up the look at a pupil" {
  tab = open_tab("/")
  tab.click("Meet the class")
  wait(1s)
  tab.double_click("Next pupil")
  wait(1s)
  expect tab.is_visible("Pupil 2 of 4")
}

test "Enter moves on by one pupil, however long it's held" {
  tab = open_tab("/")
  tab.click("Meet the class")
  wait(1s)
  tab.key_down("enter")
  wait(1s)
  tab.key_repeat("enter")
  expect tab.is_visible("Pupil 2 of 4")
}

test "leaving a class asks first, and keys don't answer a call behind the question" {
  tab = open_tab("/")
  tab.click("Meet the class")
  learn_class(tab).answer("0")
  tab.click("Staff room")
  tab.press("1")
  wait(2s)
  tab.click("Stay")
  expect tab.is_visible("Call 2 of 16")
}

test "an answer in a class that was left doesn't move the next class on" {
  tab = open_tab("/")
  tab.click("Meet the class")
  _ = learn_class(tab)
  tab.press("1")
  tab.click("Staff room")
  tab.click("Leave")
  tab.click("Meet the class")
  wait(3s)
  expect tab.is_visible("Pupil 1 of 4") and tab.stored(:local, "career") is none
}

test "aimless clicking breaks nothing" {
  set_time_limit(120s)
  open_tab("/").run_random_steps(80)
}

test "each of the six noses and six mouths has a drawing of its own" {
  seen = [1, 2, 3, 4, 5].flat_map(number => {
    tab = open_tab("/?class=large-{number}", browser: "teacher {number}")
    tab.click("Meet the class")
    learn_class(tab).memory.values()
  })

  for part in [0, 1] {
    expect Set.of(seen.map(child => child.features[part])).size == 6
  }
}

test "a screen reader is told what a pupil looks like as they're introduced" {
  tab = open_tab("/?class=small-417")
  tab.click("Meet the class")
  expect tab.screen().contains("low, close-set eyes, a long nose, and a wide grin near the nose")
}
