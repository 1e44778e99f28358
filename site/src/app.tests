import test_tabs { css, open_tab, wait }

with test_tabs

test "the class is as large as the one that was chosen" {
  (choice, pupils, calls) = each(("4 pupils", 4, 16), ("6 pupils", 6, 24), ("8 pupils", 8, 32))
  tab = open_tab("/")
  tab.click(choice)
  expect tab.is_visible("{pupils} faces to learn, then {calls} calls")
  tab.click("Meet the class")

  var names = Set<Text>()
  for number in 1..=pupils {
    expect tab.is_visible("Pupil {number} of {pupils}") and tab.count(css(".face")) == 1
    names.add(tab.texts(css("h1"))[0])
    wait(1s)
    tab.click(if number < pupils { "Next pupil" } else { "Begin the lesson" })
  }

  expect names.size == pupils

  // They all float up, and that isn't a second look at anyone.
  expect tab.count(css(".figure")) == pupils and tab.count(css(".face")) == 0
}

test "a double click doesn't use up the look at a pupil" {
  tab = open_tab("/")
  tab.click("Meet the class")
  wait(1s)
  tab.double_click("Next pupil")
  wait(1s)
  expect tab.is_visible("Pupil 2 of 4")
}

test "Enter moves on by one pupil, however long it's held" {
  tab = open_tab("/")
  tab.click("Meet the class")
  wait(1s)
  tab.key_down("enter")
  wait(1s)
  tab.key_repeat("enter")
  expect tab.is_visible("Pupil 2 of 4")
}
