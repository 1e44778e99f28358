import test_tabs { css, open_blank_tab, open_tab, wait }
import ./helpers/page { already_met, bars, is_afresh, marks_cleared, question, spans }
import ./helpers/saves { copy_storage_unheard }
import ./helpers/teacher {
  all_right, clear_marks, finish, follow_link, keys_for_417, learn_class, press_keys, teach_class,
}

with test_tabs

test "there's nothing to clear until a class is finished" {
  tab = follow_link("small-417").tab
  expect is_afresh(open_tab("/"))
  press_keys(tab, "4331 4")
  tab.visit("/")
  expect tab.is_visible("Carry on") and is_afresh(tab)
}

test "the question counts both days, and the marks stay unless the answer is yes" {
  set_time_limit(120s)
  tab = open_tab("/")
  finish(tab, ["small-1", "small-2", "twins-small-1"])
  tab.click("Staff room")
  tab.click("Clear my marks")
  expect question(tab) == ["Clear the marks of 3 classes?"]
  tab.click("Keep them")
  tab.click("Clear my marks")
  tab.press("escape")
  expect question(tab) == [] and not tab.is_visible(marks_cleared)

  finish(tab, ["small-3"])
  tab.click("All 3 classes")
  expect bars(tab) == List.filled(4, "12 of 12")
}

test "a yes clears both days, whose totals start afresh" {
  set_time_limit(180s)
  tab = open_tab("/")
  finish(tab, ["small-1", "small-2", "twins-small-1"])
  tab.click("Staff room")
  clear_marks(tab, "3 classes")
  expect tab.is_visible(marks_cleared) and is_afresh(tab)
  tab.visit("/")
  expect not tab.is_visible(marks_cleared) and is_afresh(tab)

  tab.visit("/?class=small-417")
  tab.click("Meet the class")
  _ = learn_class(tab)
  press_keys(tab, "1331 4234 4421 2124")
  expect tab.texts(css("h1")) == ["You got 15 of 16 calls right."] and spans(tab) == []

  finish(tab, ["small-3"])
  expect spans(tab) == ["This class", "All 2 classes"]
  tab.click("All 2 classes")
  expect bars(tab) == ["8 of 8", "7 of 8", "8 of 8", "8 of 8"]
  finish(tab, ["twins-small-2"])
  expect spans(tab) == []
}

test "a report that's waiting goes with the marks" {
  set_time_limit(120s)
  tab = open_tab("/")
  finish(tab, ["small-1"])
  tab.visit("/")
  expect tab.is_visible("See your report")
  clear_marks(tab, "1 class")
  expect is_afresh(tab)
  tab.reload()
  expect is_afresh(tab)
  finish(tab, ["small-2"])
  expect spans(tab) == []
}

test "an unfinished lesson is left as it is, and counts when it's finished" {
  set_time_limit(120s)
  tab = open_tab("/", browser: "own")
  finish(tab, ["small-1"])
  tab.close()
  playing = follow_link("small-417").tab
  press_keys(playing, "4331 4")
  playing.visit("/")
  clear_marks(playing, "1 class")
  playing.click("Carry on")
  expect playing.is_visible("Call 6 of 16") and playing.is_visible("Which one is Noor?")

  wait(1s)
  press_keys(playing, "234 4421 2124")
  expect playing.texts(css("h1")) == ["You got 16 of 16 calls right."] and spans(playing) == []
  finish(playing, ["small-2"])
  playing.click("All 2 classes")
  expect bars(playing) == List.filled(4, "8 of 8")
}

test "a report that's open in another tab stays open, but loses its totals" {
  set_time_limit(120s)
  first = open_tab("/")
  finish(first, ["small-1", "small-2"])
  first.click("All 2 classes")
  second = open_tab("/")
  clear_marks(second, "2 classes")
  expect first.texts(css("h1")) == ["You got 16 of 16 calls right."]
  expect bars(first) == List.filled(4, "4 of 4") and spans(first) == []

  _ = teach_class(first, all_right)
  expect first.count(css(".report")) == 1 and spans(first) == []
  second.click("Clear my marks")
  expect question(second) == ["Clear the marks of 1 class?"]
}

test "a cleared class stays met, even if only its marks said so" {
  tab = open_tab("/")
  finish(tab, ["small-1"])
  tab.store(:local, "looks", none)
  tab.reload()
  clear_marks(tab, "1 class")
  tab.reload()
  expect tab.is_visible(already_met) and is_afresh(tab)
}

test "a yes doesn't clear a class that another tab finished while the question was open" {
  set_time_limit(120s)
  (playing, asking) = (open_tab("/"), open_tab("/"))
  finish(playing, ["small-1"])
  asking.click("Clear my marks")
  finish(playing, ["small-2"])
  expect question(asking) == ["Clear the marks of 1 class?"]
  asking.click("Clear them")
  expect question(asking) == ["Clear the marks of 2 classes?"]
    and not asking.is_visible(marks_cleared)

  is_yes = each(true, false)
  asking.click(if is_yes { "Clear them" } else { "Keep them" })
  expect is_afresh(asking) == is_yes and playing.is_visible("All 2 classes") != is_yes
}

test "two tabs can both say yes" {
  (first, second) = (open_tab("/"), open_tab("/"))
  finish(first, ["small-1"])
  first.reload()
  for tab in [first, second] { tab.click("Clear my marks") }
  for tab in [first, second] {
    tab.click("Clear them")
    expect tab.is_visible(marks_cleared) and is_afresh(tab)
  }
}

test "a class that's cleared during its last verdict shows its report, and doesn't count again" {
  playing = follow_link("small-417").tab
  tab = open_tab("/", browser: "own")
  press_keys(playing, "4331 4234 4421 212")
  playing.press("4")
  clear_marks(tab, "1 class")
  wait(2s)
  expect playing.texts(css("h1")) == ["You got 16 of 16 calls right."] and is_afresh(tab)
  if each(true, false) { playing.click("Staff room") } else { playing.reload() }
  expect is_afresh(playing) and is_afresh(tab)
}

test "a report that outlasts its cleared marks goes quietly, and doesn't save them again" {
  tab = follow_link("small-417").tab
  press_keys(tab, keys_for_417)
  report = tab.stored(:local, "lesson")
  tab.reload()
  clear_marks(tab, "1 class")
  tab.store(:local, "lesson", report)
  tab.store(:local, "looks", none)
  tab.reload()
  expect is_afresh(tab)
}

test "a double click, or Enter twice or held, isn't a yes" {
  set_time_limit(120s)
  tab = open_tab("/")
  finish(tab, ["small-1"])
  tab.click("Staff room")
  tab.double_click("Clear my marks")
  expect question(tab) == ["Clear the marks of 1 class?"] and tab.is_focused("Keep them")
  tab.press("enter")
  expect question(tab) == []

  tab.focus("Clear my marks")
  tab.key_down("enter")
  tab.key_repeat("enter")
  tab.key_up("enter")
  expect question(tab) == ["Clear the marks of 1 class?"]
  tab.reload()
  expect tab.is_visible("Clear my marks")
}

test "a tab that missed a clearing doesn't ask about marks that have gone" {
  stale = open_tab("/")
  finish(stale, ["small-1"])
  stale.reload()
  elsewhere = open_blank_tab(browser: "elsewhere")
  copy_storage_unheard(stale, elsewhere)
  elsewhere.visit("/")
  clear_marks(elsewhere, "1 class")
  copy_storage_unheard(elsewhere, stale)
  stale.click(each("Clear my marks", "See your report"))
  expect question(stale) == [] and is_afresh(stale)
}
