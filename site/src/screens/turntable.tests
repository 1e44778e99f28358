import test_tabs { BrowserTab, css, open_tab, role, wait }
import ../helpers/teacher { learn_class, look_at, teach_class }

with test_tabs

// The angle of the two portraits, which must agree.
fn angle(tab: BrowserTab) -> Int {
  transform = tab.attribute(css(".real .turning"), "transform") else panic("it's drawn")
  expect tab.attribute(css(".visitor .turning"), "transform") == transform
  transform.replace("rotate(", "").cut(' ').0.to_int() else panic("it's a rotation")
}

test "a mistake is turned slowly, and then marked and explained" {
  set_time_limit(120s)
  tab = open_tab("/")
  tab.click("Meet the class")
  teacher = learn_class(tab)
  teacher.answer("00")
  (name, pupil, visitor) =
    (teacher.name_called(), teacher.pupil_called(), teacher.lineup()[teacher.find(2)])
  teacher.answer("20 0000 0000 0000")

  expect look_at(tab, ".real") == pupil and look_at(tab, ".visitor") == visitor
  expect tab.texts(css("figcaption")) == ["You picked", "The real {name}"]
  expect angle(tab) == 180
  wait(3s)
  expect 60 < angle(tab) < 120 and tab.count(css(".guide")) == 0
  wait(4s)
  expect angle(tab) == 0 and tab.count(css(".guide")) == 4

  is_lower = tab.bounding_box(css(".real .mouth")).y > tab.bounding_box(css(".visitor .mouth")).y
  direction = if is_lower { "lower" } else { "higher" }
  expect tab.texts(css(".explanation p"))[1] == "{name}’s mouth sits {direction}."
  mouth_line = pupil.spacing[1].replace("translate(0", "M-128").replace(")", " H128")
  expect tab.attribute(css(".visitor .guide:last-of-type path"), "d") == mouth_line
}

test "the slider takes over the turn, and each mistake starts upside down" {
  set_time_limit(120s)
  tab = open_tab("/")
  names = teach_class(tab, "1000 0102 0000 1000")
  expect tab.texts(role(:tab)) == ["1. {names[3]}", "2. {names[0]}", "3. {names[1]}"]

  wait(2s)
  tab.type("Turn by hand", "100")
  wait(7s)
  expect angle(tab) == 80
  tab.click("Turn slowly")
  wait(7s)
  expect angle(tab) == 0

  tab.click("3. {names[1]}")
  expect angle(tab) == 180 and tab.is_visible("The real {names[1]}")
}

test "on a phone, the turn waits until it's scrolled to" {
  set_time_limit(120s)
  tab = open_tab("/")
  tab.resize(360, 700)
  _ = teach_class(tab, "1111 1111 1111 1111")
  wait(8s)
  expect angle(tab) == 180 and not tab.overflows_horizontally(css("html"))
  tab.scroll_by(css(".chart"), 0.0, 600.0)
  wait(8s)
  expect angle(tab) == 0
}

test "with no mistakes on the ceiling, there's nobody to turn" {
  tab = open_tab("/")
  _ = teach_class(tab, "0100 0000 0000 0000")
  expect tab.is_visible("Nobody fooled you on the ceiling.") and tab.count(css(".turntable")) == 0
}

// How far an eye is drawn from the middle of the face, and how far down.
fn eye_position(tab: BrowserTab, within: Str) -> (Int, Int) {
  transform = look_at(tab, within).spacing[0].replace("translate(-", "").replace(")", "")
  numbers = transform.words().list().filter_map(word => word.to_int())
  (numbers[0], numbers[1])
}

test "the red pen and the words agree with where the eyes are drawn" {
  set_time_limit(120s)
  tab = open_tab("/?class=large-3")
  var remarks = Set<Text>()
  for name in teach_class(tab, "2".repeat(32)) {
    tab.click("Missed {name}: Spacing, upright")
    (x, y) = eye_position(tab, "dialog .real")
    (visitors_x, visitors_y) = eye_position(tab, "dialog .visitor")
    (line, remark) = if y == visitors_y {
      (
        "M{-x} -58 V36 M{x} -58 V36",
        if x > visitors_x { "are further apart" } else { "are closer together" },
      )
    } else {
      ("M-128 {y} H128", if y > visitors_y { "sit lower" } else { "sit higher" })
    }

    expect tab.attribute(css("dialog .visitor .turning + .guide path"), "d") == line
    expect tab.texts(css("dialog .explanation p"))[0] == "{name}’s eyes {remark}."
    remarks.add(remark)
    tab.click("Close")
  }

  // This class was chosen for having all four.
  expect remarks.size == 4
}

test "with reduced motion, nothing turns until it's asked to" {
  set_time_limit(120s)
  tab = open_tab("/")
  tab.set_reduced_motion(true)
  _ = teach_class(tab, "1000 0000 0000 0000")
  wait(3s)
  expect angle(tab) == 180
  tab.click("Turn slowly")
  wait(7s)
  expect angle(tab) == 0
}
