import test_tabs { BrowserTab, css, open_blank_tab }
import ../helpers/teacher { finish }

with test_tabs

test "on a phone, all of the button that begins a class is on the first screen" {
  set_time_limit(180s)
  tab = open_blank_tab()
  tab.resize(390, 760)
  for has_marks in [false, true] {
    if has_marks {
      finish(tab, ["small-1"])
      tab.click("Staff room")
      expect_first_screen(tab)
    }

    for link in ["", "?class=large-52", "?class=twins-large-52", "?class=small-1", "?class=chalk"] {
      tab.visit("/{link}")
      expect tab.is_visible("Clear my marks") == has_marks
      expect_first_screen(tab)
      tab.click("Twins day")
      expect_first_screen(tab)
    }
  }
}

// The page is at its top, with three children on the ceiling, above the title and the letter.
fn expect_first_screen(tab: BrowserTab) {
  expect tab.bounding_box(css(".ceiling")).y == 0.0 and not tab.overflows_horizontally(css("html"))
  meet = tab.bounding_box("Meet the class")
  expect meet.y + meet.height <= 760.0

  title = tab.bounding_box(css(".title"))
  children = tab.bounding_boxes(css(".extra"))
  expect children.size == 3
  expect children.all(child => child.height >= 80.0 and child.y + child.height <= title.y)
}
