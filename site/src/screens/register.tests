import test_tabs { css, open_tab, role }
import ../teacher { look_at, teach_class }

with test_tabs

// By initials, the calls go: IF UF IS US, US IS UF IF, UF IF US IS, IS US IF UF.
test "the register has each pupil's four answers, and opens any mistake" {
  set_time_limit(120s)
  tab = open_tab("/")
  names = teach_class(tab, "1021 1200 0001 1000")
  expect tab.texts(css("thead th")) == [
    "Pupil",
    "Nose or mouth, upright",
    "Nose or mouth, upside down",
    "Spacing, upright",
    "Spacing, upside down",
    "Right",
  ]
  expect tab.texts(css("tbody tr")) == [
    "{names[0]} Found Missed Missed Missed 1 of 4",
    "{names[1]} Found Found Found Missed 3 of 4",
    "{names[2]} Found Found Found Missed 3 of 4",
    "{names[3]} Found Found Missed Missed 2 of 4",
  ]

  // A mistake that was made on the floor opens the right way up.
  tab.click("Missed {names[3]}: Spacing, upright")
  expect tab.is_visible("That wasn’t {names[3]}") and tab.count(css("dialog .guide")) == 2
  expect look_at(tab, "dialog .real") == look_at(tab, "tbody tr:nth-of-type(4)")
  tab.click("Close")

  tab.click("Missed {names[0]}: Nose or mouth, upside down")
  expect tab.is_visible(role(:dialog)) and tab.count(css("dialog .guide")) == 0
  tab.press("escape")
  expect not tab.is_visible(role(:dialog))
}
