import test_tabs { BrowserTab, css, open_blank_tab, open_tab, wait }
import ../helpers/teacher { finish, take_step }

with test_tabs

test "the welcome screen says how far the lesson had got" {
  welcome = open_tab("/")
  expect welcome.texts(css(".kept")) == []
  tab = open_tab("/?class=medium-1")
  tab.click("Meet the class")
  points = List.filled_by(6, seat => "pupil {seat + 1} of 6")
  for point in points + ["the levitation", "call 1 of 24", "call 2 of 24"] {
    expect welcome.texts(css(".kept p")) == ["Your lesson had got to {point}."]
    wait(2s)
    take_step(tab, 1)
  }
}

test "the class is as large as the one that was chosen" {
  (choice, pupils, calls) = each(("4 pupils", 4, 16), ("6 pupils", 6, 24), ("8 pupils", 8, 32))
  tab = open_tab("/")
  tab.click(choice)
  expect tab.is_visible("{pupils} faces to learn, then {calls} calls")
  tab.click("Meet the class")

  var names = Set<Text>()
  for number in 1..=pupils {
    expect tab.is_visible("Pupil {number} of {pupils}") and tab.count(css(".face")) == 1
    names.add(tab.texts(css("h1"))[0])
    wait(1s)
    tab.click(if number < pupils { "Next pupil" } else { "Begin the lesson" })
  }

  expect names.size == pupils

  // They all float up, and that isn't a second look at anyone.
  expect tab.count(css(".figure")) == pupils and tab.count(css(".face")) == 0
}

test "on a phone, all of the button that begins a class is on the first screen" {
  set_time_limit(180s)
  tab = open_blank_tab()
  tab.resize(390, 760)
  for has_marks in [false, true] {
    if has_marks {
      finish(tab, ["small-1"])
      tab.click("Staff room")
      expect_first_screen(tab)
    }

    for link in ["", "?class=large-52", "?class=twins-large-52", "?class=small-1", "?class=chalk"] {
      tab.visit("/{link}")
      expect tab.is_visible("Clear my marks") == has_marks
      expect_first_screen(tab)
      tab.click("Twins day")
      expect_first_screen(tab)
    }
  }
}

// The page is at its top, with three children on the ceiling, above the title and the letter.
fn expect_first_screen(tab: BrowserTab) {
  expect tab.bounding_box(css(".ceiling")).y == 0.0 and not tab.overflows_horizontally(css("html"))
  meet = tab.bounding_box("Meet the class")
  expect meet.y + meet.height <= 760.0

  title = tab.bounding_box(css(".title"))
  children = tab.bounding_boxes(css(".extra"))
  expect children.size == 3
  expect children.all(child => child.height >= 80.0 and child.y + child.height <= title.y)
}
