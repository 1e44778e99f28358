import test_tabs { BoundingBox, BrowserTab, css, open_blank_tab, open_tab, wait }
import ../helpers/teacher { follow_link, learn_class }

with test_tabs

test "a double click doesn't use up the look at a pupil" {
  tab = open_tab("/")
  tab.click("Meet the class")
  wait(1s)
  tab.double_click("Next pupil")
  wait(1s)
  expect tab.is_visible("Pupil 2 of 4")
}

test "each of the six noses and six mouths has a drawing of its own" {
  seen = [1, 2, 3, 4, 5].flat_map(number => {
    tab = open_tab("/?class=large-{number}", browser: "teacher {number}")
    tab.click("Meet the class")
    learn_class(tab).memory.values()
  })

  for part in [0, 1] {
    expect Set.of(seen.map(child => child.features[part])).size == 6
  }
}

test "a screen reader is told what a pupil looks like as they're introduced" {
  tab = open_tab("/?class=small-417")
  tab.click("Meet the class")
  expect tab.screen().contains("low, close-set eyes, a long nose, and a wide grin near the nose")
}

fn is_within(inner: BoundingBox, outer: BoundingBox) -> Bool {
  // A box is measured to a fraction of a pixel.
  inner.x > outer.x - 0.5
    and inner.y > outer.y - 0.5
    and inner.x + inner.width < outer.x + outer.width + 0.5
    and inner.y + inner.height < outer.y + outer.height + 0.5
}

fn screen_of(width: Int, height: Int) -> BoundingBox {
  BoundingBox { x: 0.0, y: 0.0, width: F64(width), height: F64(height) }
}

// All of the nameplate, the head and the button are on the screen. The room cuts off whatever
// sticks out of it, and the nameplate would cover a head.
fn is_introduction_in_sight(tab: BrowserTab, screen: BoundingBox) -> Bool {
  room = tab.bounding_box(css(".room"))
  (nameplate, head) = (tab.bounding_box(css(".nameplate")), tab.bounding_box(css(".head")))
  [nameplate, head].all(box => is_within(box, room) and is_within(box, screen))
    and not nameplate.overlaps(head)
    and not tab.overflows_horizontally(css(".nameplate"))
    and is_within(tab.bounding_box(css("button.primary")), screen)
}

test "on a short phone, each name is in sight with its face, which is no smaller than at a call" {
  set_time_limit(300s)
  (width, height) = each((360, 512), (320, 454), (320, 520), (375, 553), (640, 280), (667, 331))
  (code, pupils) = each(("twins-small-417", 4), ("small-417", 4), ("twins-large-52", 8))
  screen = screen_of(width, height)
  tab = open_blank_tab()
  tab.resize(width, height)
  tab.set_frame_rate(4)
  tab.visit("/?class={code}")
  tab.click("Meet the class")

  var faces = List<BoundingBox>()
  for index in 0..pupils {
    wait(1s)
    expect is_introduction_in_sight(tab, screen)
    if index == 1 {
      tab.reload()
      tab.click("Carry on")
      wait(1s)
      expect is_introduction_in_sight(tab, screen)
    }

    faces.push(tab.bounding_box(css(".head")))
    tab.click(css("button.primary"))
  }

  wait(1s)
  tab.click("Call the roll")
  wait(1s)
  lineup = tab.bounding_boxes(css(".head"))
  expect lineup.size == 4 and is_within(tab.bounding_box(css(".prompt h2")), screen)
  expect lineup.all(box => is_within(box, screen) and faces.all(face => box.width <= face.width))
}

// These have the smallest screens, some usual ones, and both sides of each change of layout.
const widths = [320, 360, 454, 479, 480, 481, 560, 639, 640, 641, 698, 703, 704, 900, 1280, 2560]
const heights = [280, 331, 400, 454, 479, 480, 512, 553, 639, 640, 703, 800, 1400]

// A page that fits its screen can't be scrolled, however it was reached.
test "on every screen, an introduction fits, and its face is no smaller than a lineup's" {
  set_time_limit(300s)
  (code, passed) = each(("twins-small-417", 0), ("small-417", 3))
  calling = follow_link(code).tab
  tab = open_tab("/?class={code}")
  tab.click("Meet the class")
  wait(1s)
  for _ in 0..passed {
    tab.click("Next pupil")
    wait(1s)
  }

  var spoiled = List<(Int, Int)>()
  for width in widths {
    for height in heights.filter(height => width >= 640 or height >= 454) {
      for resized in [tab, calling] { resized.resize(width, height) }
      screen = screen_of(width, height)
      figure = tab.bounding_box(css(".figure"))
      is_right = is_within(tab.bounding_box(css(".school")), screen)
        and is_introduction_in_sight(tab, screen)
        and calling.bounding_boxes(css(".figure")).all(box => box.width <= figure.width)
      if not is_right { spoiled.push((width, height)) }
    }
  }

  expect spoiled == []
}

test "on a short screen, the advice is just its first sentence" {
  short = "This is your one look."
  full = "{short} Note the nose and the mouth, and where the eyes and the mouth sit."
  tab = open_tab("/")
  tab.click("Meet the class")
  for (width, height, is_short) in [
    (390, 760, false),
    (390, 640, false),
    (844, 480, false),
    (390, 639, true),
    (844, 479, true),
  ] {
    tab.resize(width, height)
    expect tab.texts(css(".prompt p")) == [if is_short { short } else { full }]
  }
}
