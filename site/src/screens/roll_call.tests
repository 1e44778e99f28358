import test_tabs { css, open_tab, role, wait }
import ../helpers/teacher { Teacher, learn_class, member, study_class }
import ../helpers/tracing { Aspect, Tracing, traced_attributes }

with test_tabs

fn start() -> Teacher {
  tab = open_tab("/")
  tab.click("Meet the class")
  learn_class(tab)
}

test "every lineup draws the pupil as introduced, once, among visitors of one kind" {
  teacher = start()
  var calls = Set<(Text, Int, Bool)>()
  for number in 1..=16 {
    expect teacher.tab.is_visible("Call {number} of 16")
    (pupil, lineup) = (teacher.pupil_called(), teacher.lineup())
    other_features = lineup.count(seen => seen.features != pupil.features)
    other_spacing = lineup.count(seen => seen.spacing != pupil.spacing)
    expect lineup.count(seen => seen == pupil) == 1
    expect lineup.all(seen => seen.outfit == pupil.outfit)
    expect (other_features, other_spacing) is (3, 0) | (0, 3)
    calls.add((teacher.name_called(), other_features, teacher.tab.count(css(".inverted")) == 1))
    teacher.pick(0)
  }

  expect calls.size == 16
}

test "every stroke of a pupil is as introduced, and a visitor's differ in just one way" {
  set_time_limit(300s)

  // This class has every skin, jaw, haircut, neckwear and kind of eyes and brows, and some
  // freckles.
  tab = open_tab("/?class=large-60")
  tab.click("Meet the class")
  var tracings = Map<Text, Tracing>()
  teacher = study_class(tab, name => { tracings[name] = Tracing(tab, ".pupil") })

  var disguises = List<Aspect>()
  for _ in 0..32 {
    pupil = tracings.get(teacher.name_called()) else panic("only pupils are called")
    seen = List.filled_by(4, place => pupil.differences(tab, member(place)))
    visitors = seen.filter(aspects => not aspects.is_empty())
    expect visitors is [[:features], [:features], [:features]]
      | [[:spacing], [:spacing], [:spacing]]
    disguises.push(visitors[0][0])
    teacher.pick(seen.find(visitors[0]) else panic("a visitor is in the lineup"))
  }

  expect disguises.count(aspect => aspect == :features) == 16

  // The report draws them all again.
  for seat, name in tracings.keys() {
    pupil = tracings.get(name) else panic("it's a key")
    expect pupil.differences(tab, "tbody tr:nth-of-type({seat + 1})") == []
    for (heading, aspect) in [("Nose or mouth", Aspect.features), ("Spacing", Aspect.spacing)] {
      tab.click("Missed {name}: {heading}, upside down")
      expect pupil.differences(tab, "dialog .real") == []
      expect pupil.differences(tab, "dialog .visitor") == [aspect]
      tab.click("Close")
    }
  }
}

test "nothing round a drawing marks out one member of a lineup" {
  set_time_limit(120s)
  teacher = start()

  // The first four calls have one lineup in each condition.
  for _ in 0..4 {
    frames = List.filled_by(4, place => {
      ["", ".body", ".figure", ".tag"].flat_map(part => {
        traced_attributes.map(name => teacher.tab.attribute(css("{member(place)} {part}"), name))
      })
    })

    expect frames.all(frame => frame == frames[0])
    expect teacher.tab.count(css(".member :not(.drawing, .drawing *)")) == 4 * 3
    teacher.pick(0)
  }
}

test "a lineup on the ceiling really is upside down, and one on the floor isn't" {
  teacher = start()
  for is_inverted in [true, false] {
    nose = teacher.tab.bounding_box(css("{member(0)} .nose"))
    mouth = teacher.tab.bounding_box(css("{member(0)} .mouth"))
    expect (mouth.y < nose.y) == is_inverted
    teacher.pick(0)
  }
}

test "the pupil answers, and a visitor protests" {
  teacher = start()
  (tab, first) = (teacher.tab, teacher.name_called())
  tab.click(css(member(teacher.find(0))))
  expect tab.is_visible("That’s {first}.") and tab.texts(css(".picked")) == ["Here!"]

  wait(2s)
  second = teacher.name_called()
  tab.click(css(member(teacher.find(1))))
  expect tab.is_visible("That isn’t {second}.") and tab.texts(css(".picked")) == ["Just visiting!"]
  expect tab.count(css(".member .right")) == 0
  expect tab.count(css(".tick.right:first-child")) == 1 and tab.count(css(".tick.wrong")) == 1
}

test "a number key picks the face with that number" {
  place = each(0..4)
  tab = start().tab
  tab.press("{place + 1}")
  expect tab.count(css("{member(place)}.picked")) == 1
}

test "second thoughts change nothing, even if they land on the next lineup" {
  tab = start().tab
  tab.click(css(member(0)))
  wait(1s)
  tab.click(css(member(1)))
  expect tab.count(css("{member(0)}.picked")) == 1
  wait(400ms)
  tab.click(css(member(1)))
  wait(5s)
  expect tab.is_visible("Call 2 of 16") and tab.count(css(".picked")) == 0
}

test "a key that's held down answers only one call" {
  tab = start().tab
  tab.key_down("2")
  wait(3s)
  tab.key_repeat("2")
  wait(3s)
  expect tab.is_visible("Call 2 of 16")
}

test "all four faces and the name fit on a phone at once, either way round" {
  set_time_limit(120s)
  (width, height) = each((360, 640), (740, 360))
  tab = start().tab
  tab.resize(width, height)
  expect tab.bounding_box(css(".school")).height <= F64(height)
  expect not tab.overflows_horizontally(css("html"))
}

test "Tab starts from the first face of each new lineup" {
  teacher = start()
  teacher.pick(3)
  teacher.tab.press("tab")
  teacher.tab.press("enter")
  expect teacher.tab.count(css("{member(0)}.picked")) == 1
}

test "what a screen reader says is enough to get every call right" {
  set_time_limit(120s)
  (pupils, calls) = each((4, 16), (6, 24), (8, 32))
  tab = open_tab("/")
  tab.click("{pupils} pupils")
  tab.click(each("Ordinary day", "Twins day"))
  tab.click("Meet the class")
  var heard = List<Text>()
  teacher = study_class(tab, _ => heard.push(tab.name_of(role(:img))))

  for _ in 0..calls {
    name = teacher.name_called()
    place = teacher.descriptions().find_where(face => heard.has("{name}: {face}"))
    teacher.pick(place else panic("the pupil sounds as they did when they were introduced"))
  }

  expect tab.texts(css("h1")) == ["You got {calls} of {calls} calls right."]
}

test "the style sheets give all four children the same size, shape and way up" {
  set_time_limit(120s)
  (width, height) = each((1280, 800), (390, 800))
  teacher = start()
  tab = teacher.tab
  tab.resize(width, height)

  // The first four calls have one lineup in each condition.
  for _ in 0..4 {
    // A child who's under the pointer is drawn a little larger.
    tab.hover("Staff room")
    wait(1s)
    frames = tab.bounding_boxes(css(".member"))
    for part in [".head", ".fringe", ".robe"] {
      layouts = List.filled_by(4, place => {
        box = tab.bounding_box(css("{member(place)} {part}"))
        [box.x - frames[place].x, box.y - frames[place].y, box.width, box.height]
      })

      for layout in layouts {
        for index, pixels in layout { expect (pixels - layouts[0][index]).abs() < 0.1 }
      }
    }

    teacher.pick(0)
  }
}

const sources = embed "../"
const main_sheet: Str = embed "../../style.css"

// Each rule's selector, as if its sheet applied to the whole page.
fn selectors_in(sheet: Str) -> List<Text> {
  var selectors = List<Text>(), start_at = 0
  for at, byte in sheet.bytes {
    if byte == '{' {
      selectors.push(sheet[start_at..at].trim().replace(":global(", ":is("))
    }

    // A slash ends a comment.
    if byte is '{' | '}' | ';' | '/' { start_at = at + 1 }
  }

  selectors.filter(selector => not selector.starts_with("@") and not selector.ends_with("%"))
}

// test/lineup_pixels.mjs looks at the screen itself. This also covers every other window and
// device.
test "no style rule reaches a part of a child's drawing, or picks out one of a lineup" {
  set_time_limit(120s)
  sheets = sources.filter(file => file.0.ends_with(".css")).map(file => file.1.utf8_lossy())
  selectors = selectors_in(sheets.join("") + main_sheet)
  expect selectors.has(".lineup") and selectors.has(".drawing")
  teacher = start()
  tab = teacher.tab

  // The first four calls have one lineup in each condition.
  for _ in 0..4 {
    tab.hover("Staff room")

    // The rule for "*" turns animations off.
    for selector in selectors.filter(selector => selector != "*") {
      expect tab.count(css(".member .drawing :is({selector})")) == 0
      matches = List.filled_by(
        4,
        place => tab.count(css(":is({member(place)}, {member(place)} *):is({selector})")),
      )
      expect matches.all(count => count == matches[0])
    }

    teacher.pick(0)
  }
}
