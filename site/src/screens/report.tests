import json
import test_tabs { BoundingBox, BrowserTab, css, open_tab, role, wait }
import ../helpers/page { bars }
import ../helpers/teacher { Sighting, Teacher, all_right, follow_link, look_at, teach_class }
import ../rules/career { Career, Taught }
import ../rules/playing { out_of }
import ../rules/roster { ClassId }

with test_tabs

// README.md gives this as its example.
test "a class with six misses gets its verdicts and its report" {
  teacher = follow_link("small-417")
  tab = teacher.tab
  expect teacher.memory.keys() == ["Gus", "Noor", "Pia", "Teo"]

  var replies = List<Text>(), verdicts = List<Text>()
  for key in "4331 1111 4111 2124".replace(" ", "").chars {
    tab.press("{key}")
    replies += tab.texts(css(".picked"))
    verdicts += tab.texts(css(".prompt p"))
    wait(2s)
  }

  expect replies[..4] == ["Here!", "Present!", "That’s me!", "Here!"]
  expect verdicts[..4] == List.filled(4, "Marked present.")
  expect replies[4..8] == ["We’ve never met!", "Who?", "Just visiting!", "Not me!"]
  expect verdicts[4..8] == List.filled(4, "You’ve marked a visitor present.")
  expect tab.texts(css("h1")) == ["You got 10 of 16 calls right."]
  expect bars(tab) == ["3 of 4", "2 of 4", "2 of 4", "3 of 4"]
  expect tab.texts(css(".finding")) == ["Upside down, you lost the most on noses and mouths."]
  expect tab.texts(role(:tab)) == ["1. Noor", "2. Noor", "3. Teo"]
}

// The script misses 0, 1, 2 and 4 calls of the four bars, in the chart's order.
test "the chart compares upright with upside down for both kinds of visitor" {
  tab = open_tab("/")
  _ = teach_class(tab, "1021 1200 0001 1000")
  expect tab.texts(css("h1")) == ["You got 9 of 16 calls right."]
  expect tab.texts(css(".by-features text"))
    == ["Different nose or mouth", "upright", "100%", "4 of 4", "upside down", "75%", "3 of 4"]
  expect tab.texts(css(".by-spacing text"))
    == ["Different spacing", "upright", "50%", "2 of 4", "upside down", "0%", "0 of 4"]
  expect tab.texts(css(".finding")) == ["Upside down, you lost the most on spacing."]
  expect tab.has_text(css(".results .aside"), "luck. Earlier lineups can help with later ones.")

  selectors = [
    ".by-features .upright",
    ".by-features .inverted",
    ".by-spacing .upright",
    ".by-spacing .inverted",
  ]
  expect selectors.filter_map(bar => tab.attribute(css("{bar} rect"), "height"))
    == ["200", "150", "100", "0"]
  expect selectors.filter_map(bar => tab.attribute(css("{bar} rect"), "y"))
    == ["30", "80", "130", "230"]
  expect tab.attribute(css(".guessing"), "d") == "M8 180 H432"
}

test "another class starts afresh, and the marks add up across a reload" {
  set_time_limit(120s)
  tab = open_tab("/")
  _ = teach_class(tab, all_right)
  expect tab.count(role(:tab)) == 0
  _ = teach_class(tab, "1111 1111 1111 1111")
  expect tab.texts(css("h1")) == ["You got 0 of 16 calls right."]

  tab.reload()
  _ = teach_class(tab, "1021 1200 0001 1000")
  expect bars(tab) == ["4 of 4", "3 of 4", "2 of 4", "0 of 4"]
  tab.click("All 3 classes")
  expect bars(tab) == ["8 of 12", "7 of 12", "6 of 12", "4 of 12"]
  expect tab.texts(css(".percent")) == ["67%", "58%", "50%", "33%"]
}

test "each finding has its sentence, and the one for all classes comes from their totals" {
  set_time_limit(120s)
  tab = open_tab("/")
  _ = teach_class(tab, all_right)
  career = json.decode<Career>(tab.stored(:local, "career") else panic("the class was saved"))

  // Another tab finishes a class of six with these marks.
  for (rights, sentence) in [
    ([3, 5, 2, 2], "You did at least as well upside down as upright."),
    ([6, 5, 4, 1], "Upside down, you lost the most on spacing."),
    ([6, 2, 4, 3], "Upside down, you lost the most on noses and mouths."),
    ([5, 3, 2, 0], "Upside down, you lost as much on features as on spacing."),
  ] {
    other = Taught { id: ClassId { number: 1, size: :medium }, marks: out_of(6, rights) }
    tab.store(:local, "career", json.encode(Career { classes: career.classes + [other] }))
    tab.click("All 2 classes")
    expect bars(tab) == rights.map(right => "{4 + right} of 10")
    expect tab.texts(css(".finding")) == [sentence]
    expect tab.has_text(css(".results"), "Each bar here is 10 calls")

    tab.click("This class")
    expect tab.texts(css(".finding")) == ["Not one slip, either way up. Are you part bat?"]
  }
}

test "a class of six is marked out of six, and is followed by another of six" {
  tab = open_tab("/")
  tab.click("6 pupils")
  _ = teach_class(tab, "100000 000000 000000 000000")
  expect bars(tab) == ["6 of 6", "5 of 6", "6 of 6", "6 of 6"]
  tab.click("Teach another class")
  expect tab.is_visible("Pupil 1 of 6")
}

// Picks the child who is described so, and returns how they were drawn.
fn pick_described(teacher: Teacher, description: Str) -> Sighting {
  place = teacher.descriptions().find(description) else panic("the lineup has that child")
  seen = teacher.lineup()[place]
  teacher.pick(place)
  seen
}

test "the report shows who was picked, and knows a lineup that came back" {
  set_time_limit(120s)
  teacher = follow_link("small-417")
  tab = teacher.tab
  like_gus = "low, close-set eyes, a broad nose, and a wide grin near the nose"
  like_pia = "high, wide-set eyes, a long nose, and a lopsided smirk near the nose"
  taken_for_gus = pick_described(teacher, like_gus)
  teacher.answer("0")
  taken_for_pia = pick_described(teacher, like_pia)
  teacher.answer("0 0000")
  expect pick_described(teacher, like_gus) == taken_for_gus
  teacher.answer("000 0000")

  expect tab.texts(css("h1")) == ["You got 13 of 16 calls right."]
  expect tab.texts(css(".percent")) == ["75%", "75%", "100%", "75%"]

  // Pia was found among those visitors on the floor, and Gus wasn't.
  expect tab.texts(role(:tab)) == ["1. Pia", "2. Gus"]
  expect look_at(tab, ".visitor") == taken_for_pia

  for orientation in ["upside down", "upright"] {
    tab.click("Missed Gus: Nose or mouth, {orientation}")
    expect tab.texts(css("dialog .visitor figcaption")) == ["You picked"]
    expect look_at(tab, "dialog .visitor") == taken_for_gus
    wait(8s)
    expect tab.texts(css("dialog .explanation p")) == ["Gus has a long nose, not a broad nose."]
    tab.click("Close")
  }
}

test "a late tap on the last lineup doesn't throw the report away" {
  set_time_limit(120s)
  teacher = follow_link("small-417")
  tab = teacher.tab
  tab.resize(390, 800)
  teacher.answer("1111 1111 1111 111")

  // This is on the second child's face, and the report comes between the two taps.
  for _ in 0..2 {
    tab.finger_down(css("main"), 285.0, 115.0)
    tab.finger_up()
    wait(1400ms)
  }

  expect tab.count(css(".report")) == 1
}

// Presses the pointer in the middle of this box, on whatever is there.
fn press_at(tab: BrowserTab, box: BoundingBox) {
  tab.point_at(css("html"), box.x + box.width / 2.0, box.y + box.height / 2.0)
  tab.pointer_down()
  tab.pointer_up()
}

test "no control of the report takes a press until it has been there a moment" {
  set_time_limit(120s)
  teacher = follow_link("small-417")
  tab = teacher.tab

  // The whole report fits in this window.
  tab.resize(1280, 1200)
  teacher.answer("1010 0000 0000 000")
  tab.press("1")
  wait(1300ms)

  as_it_came = tab.screen()
  for box in tab.bounding_boxes(css("main :is(a, button, input, select, [role=tab])")) {
    press_at(tab, box)
    expect tab.screen() == as_it_came and tab.copied() is none
  }

  wait(500ms)
  press_at(tab, tab.bounding_box("Teach another class"))
  expect tab.is_visible("Pupil 1 of 4")
}
