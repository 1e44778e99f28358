import test_tabs { css, open_tab, wait }
import ./teacher { Teacher, follow_link, press_keys }

with test_tabs

test "a friend's challenge can be finished after the tab is closed" {
  teacher = follow_link("small-417")
  press_keys(teacher.tab, "4331 4")
  teacher.tab.close()

  tab = open_tab("/", browser: "own")
  tab.click("Carry on")
  expect tab.is_visible("Call 6 of 16") and tab.is_visible("Which one is Noor?")
  expect tab.count(css(".lineup.inverted")) == 1
  expect Teacher { ..teacher, tab }.find(0) == 1

  wait(1s)
  press_keys(tab, "234 4421 2124")
  expect tab.texts(css("h1")) == ["You got 16 of 16 calls right."]
}
