import test_tabs { css, open_tab, role }
import ../helpers/teacher { follow_link, look_at, press_keys, teach_class }

with test_tabs

// The script has a group of digits for each reading, and in it a digit for each pupil.
test "the register has each pupil's four answers, and opens any mistake" {
  set_time_limit(120s)
  tab = open_tab("/")
  names = teach_class(tab, "1021 1200 0001 1000")
  expect tab.texts(css("thead th")) == [
    "Pupil",
    "Nose or mouth, upright",
    "Nose or mouth, upside down",
    "Spacing, upright",
    "Spacing, upside down",
    "Right",
  ]
  expect tab.texts(css("tbody tr")) == [
    "{names[0]} Found Missed Missed Missed 1 of 4",
    "{names[1]} Found Found Found Missed 3 of 4",
    "{names[2]} Found Found Found Missed 3 of 4",
    "{names[3]} Found Found Missed Missed 2 of 4",
  ]

  // A mistake that was made on the floor opens the right way up.
  tab.click("Missed {names[3]}: Spacing, upright")
  expect tab.is_visible("That wasn’t {names[3]}") and tab.count(css("dialog .guide")) == 2
  expect look_at(tab, "dialog .real") == look_at(tab, "tbody tr:nth-of-type(4)")
  tab.click("Close")

  tab.click("Missed {names[0]}: Nose or mouth, upside down")
  expect tab.is_visible(role(:dialog)) and tab.count(css("dialog .guide")) == 0
  tab.press("escape")
  expect not tab.is_visible(role(:dialog))
}

test "a heading sorts the register, and a miss still opens its own pupil" {
  tab = follow_link("small-417").tab
  press_keys(tab, "4331 1111 4111 2124")
  expect tab.texts(css(".who")) == ["Gus", "Noor", "Pia", "Teo"]
  for (heading, names) in [
    ("Right", "Noor Pia Gus Teo"),
    ("Right", "Gus Teo Noor Pia"),
    ("Right", "Gus Noor Pia Teo"),
    ("Pupil", "Gus Noor Pia Teo"),
    ("Pupil", "Teo Pia Noor Gus"),
  ] {
    tab.click(heading)
    expect tab.texts(css(".who")).join(" ") == names
  }

  tab.click(css("tbody tr:nth-of-type(1) button"))
  expect tab.is_visible("That wasn’t Teo")
}

test "a register of eight fits on a phone's screen, and a tap opens any miss" {
  set_time_limit(300s)
  (code, words) = each<(Text, List<Text>)>(
    ("large-52", ["Found", "Missed"]),
    ("twins-large-52", ["Found", "Missed", "Mixed up"]),
  )
  teacher = follow_link(code)
  tab = teacher.tab
  for turn in 0..32 {
    if turn % 3 == 0 {
      teacher.pick(teacher.find_twin() else teacher.find_visitor())
    } else {
      teacher.answer("0")
    }
  }

  // Each kind of mark has a word of its own, so color isn't needed.
  tab.resize(390, 760)
  expect Set.of(tab.texts(css(".found, .missed"))) == Set.of(words)
  expect tab.screen().contains("upside down")
    and not tab.screen().lower_ascii().contains("inverted")

  // The layout changes between the second and third of these.
  for width in [1280, 930, 920, 600, 360, 390] {
    tab.resize(width, 760)
    expect ["html", ".entries"].all(part => not tab.overflows_horizontally(css(part)))
    for row in 1..=8 {
      cells = tab.bounding_boxes(css("tbody tr:nth-of-type({row}) > *"))
      expect cells.size == 6 and cells.all(cell => cell.y == cells[0].y)
    }
  }

  expect tab.bounding_box(css(".register")).height <= 760.0
  for column in 1..=6 {
    expect tab.is_visible(css("th:nth-child({column})"))
      and not tab.overflows_horizontally(css("th:nth-child({column})"))
  }

  var opened = 0
  for row, name in teacher.memory.keys().sorted() {
    for column in 2..=5 {
      miss = css("tbody tr:nth-of-type({row + 1}) > :nth-child({column}) button")
      if tab.count(miss) == 0 { continue }
      expect min(tab.bounding_box(miss).width, tab.bounding_box(miss).height) >= 44.0
      tab.tap(miss)
      expect tab.is_visible("That wasn’t {name}")
      tab.tap("Close")
      opened += 1
    }
  }

  expect opened == 11
}
