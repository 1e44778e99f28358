// Plays twins day on the page, from the welcome screen to the report.
import test_tabs { BrowserTab, css, open_tab, role, wait }
import ./helpers/page { already_met, bars, damaged_link, invited, spans }
import ./helpers/teacher { Sighting, Teacher, all_right, follow_link, learn_class, look_at, member }

with test_tabs

fn chosen(tab: BrowserTab) -> List<Text> { tab.texts(css("[aria-pressed=true]")) }

test "twins day can be chosen at every size, and the letter then explains it" {
  (choice, pupils, twins) = each(("4 pupils", 4, 4), ("6 pupils", 6, 4), ("8 pupils", 8, 8))
  tab = open_tab("/")
  expect chosen(tab) == ["Ordinary day", "4 pupils"] and not tab.has_text(css(".letter"), "twins")
  tab.click(choice)
  tab.click("Twins day")
  expect chosen(tab) == ["Twins day", choice] and tab.has_text(css(".letter"), "twins")
  tab.click("Meet the class")
  teacher = learn_class(tab)
  expect teacher.memory.size == pupils and teacher.twins.size == twins
}

test "twins are introduced one straight after the other, and each nameplate names the other" {
  (code, twins, haircuts) =
    each(("twins-small-417", 4, 2), ("twins-medium-417", 4, 4), ("twins-large-52", 8, 4))
  teacher = follow_link(code)
  expect teacher.twins.size == twins
  expect Set.of(teacher.memory.values().map(seen => seen.outfit[0])).size == haircuts
  for two in teacher.memory.keys().chunks(2) {
    are_alike = teacher.memory.get(two[0])?.outfit == teacher.memory.get(two[1])?.outfit
    named = two.filter_map(name => teacher.twins.get(name))
    expect named == if are_alike { two.reversed() } else { [] }
  }
}

test "a link chooses its day, and choosing the other doesn't use it up" {
  tab = open_tab("/?class=twins-small-417")
  expect chosen(tab) == ["Twins day", "4 pupils"] and tab.is_visible(invited)
  tab.click("Ordinary day")
  expect not tab.is_visible(invited)
  tab.click("Meet the class")
  teacher = learn_class(tab)
  expect teacher.twins.is_empty() and teacher.memory.keys() != ["Gus", "Noor", "Pia", "Teo"]
  tab.visit("/?class=twins-small-417")
  expect tab.is_visible(invited)
}

test "a twins link can be damaged too" {
  tab = open_tab("/?class=" + each("twins-417", "twins-small-0", "twins-twins-small-4"))
  expect tab.is_visible(damaged_link)
  expect chosen(tab) == ["Ordinary day", "4 pupils"]
}

test "the two days share one kept lesson, and meeting a class doesn't use up its namesake" {
  (first, second) = each(("small-417", "twins-small-417"), ("twins-small-417", "small-417"))
  tab = follow_link(first).tab
  tab.visit("/?class={second}")
  expect tab.is_visible(invited) and tab.is_visible("Carry on")
  tab.click("Meet the class")
  tab.click("Give it up")
  expect learn_class(tab).memory == follow_link(second, browser: "friend").memory
  tab.visit("/?class={first}")
  expect tab.is_visible(already_met)
}

test "a pair's lineup draws the same four whichever twin is called, and no other has a classmate" {
  set_time_limit(120s)
  (code, calls, of_each) =
    each(("twins-small-417", 16, 2), ("twins-medium-417", 24, 2), ("twins-large-52", 32, 4))
  teacher = follow_link(code)
  var shared_bars = List<Int>(), fours = Map<Text, List<Sighting>>()
  for _ in 0..calls {
    (name, lineup) = (teacher.name_called(), teacher.lineup())
    present = teacher.memory.values().sum(pupil => lineup.count(seen => seen == pupil))
    expect present == if teacher.find_twin() is none { 1 } else { 2 }
    if teacher.find_twin() is not none {
      shared_bars.push(teacher.bar())
      pair = min(name, teacher.twins.get(name) else panic("it's a twin"))
      expect fours.get_or_insert(pair, lineup).all(seen => lineup.has(seen))
    }

    teacher.answer("0")
  }

  expect [0, 1, 2, 3].all(bar => shared_bars.count(shared => shared == bar) == of_each)
  expect teacher.tab.texts(css("h1")) == ["You got {calls} of {calls} calls right."]
}

test "until the report, a twin who's picked can't be told from a visitor" {
  set_time_limit(120s)
  (by_twin, by_visitor) =
    (follow_link("twins-small-417"), follow_link("twins-small-417", browser: "friend"))
  for _ in 0..16 {
    name = by_twin.name_called()
    by_twin.tab.click(css(member(by_twin.find_twin() else by_twin.find_visitor())))
    by_visitor.tab.click(css(member(by_visitor.find_visitor())))
    for tab in [by_twin.tab, by_visitor.tab] {
      expect tab.texts(css(".picked")) == ["Not me!"]
      expect tab.texts(css(".prompt :is(h2, p)"))
        == ["That isn’t {name}.", "You’ve marked the wrong child present."]
      expect not tab.screen().replace("class=twins", "").lower_ascii().contains("twin")
    }

    wait(2s)
  }
}

test "everyone with a link gets the same fresh orders, whatever they answer, and after a reload" {
  set_time_limit(120s)
  first = follow_link("twins-large-52")
  var calls = List<(Text, Int, List<Sighting>)>()
  for _ in 0..32 {
    calls.push((first.name_called(), first.bar(), first.lineup()))
    first.answer("0")
  }

  readings = calls.map(call => call.0).chunks(8).list()
  expect readings.all(names => names.sorted() == first.memory.keys().sorted())
  expect readings.any(names => names != readings[0])

  second = follow_link("twins-large-52", browser: "friend")
  for turn, call in calls {
    if turn == 5 {
      second.tab.visit("/")
      second.tab.click("Carry on")
      expect second.tab.is_visible("Call 6 of 32")
      wait(1s)
    }

    expect (second.name_called(), second.bar(), second.lineup()) == call
    second.answer("1")
  }
}

const no_mix_ups = "You mixed up twins in 0 of 8 calls: 0 upright, 0 upside down."

// Picks the other twin at each call that shows both, and gets the rest right.
fn mix_up_twins(teacher: Teacher) {
  while teacher.tab.count(css(".lineup")) == 1 {
    teacher.pick(teacher.find_twin() else teacher.find(0))
  }
}

test "a report totals only its own day's classes, once there are two" {
  set_time_limit(120s)
  for code in ["small-1", "small-2"] { follow_link(code).answer(all_right) }
  tab = open_tab("/?class=twins-small-1", browser: "own")
  expect tab.is_visible(invited)
  tab.click("Meet the class")
  mix_up_twins(learn_class(tab))
  expect tab.is_visible("You got 8 of 16 calls right.") and spans(tab) == []

  tab.click("Teach another class")
  another = learn_class(tab)
  expect another.memory.size == 4 and another.twins.size == 4
  another.answer(all_right)
  tab.click("All 2 twins classes")
  expect bars(tab) == List.filled(4, "6 of 8") and tab.texts(css(".mix-ups")) == []
  tab.click("This class")
  expect tab.texts(css(".mix-ups")) == [no_mix_ups]

  last = follow_link("small-3")
  last.answer(all_right)
  expect spans(last.tab) == ["This class", "All 3 classes"]
  last.tab.click("All 3 classes")
  expect bars(last.tab) == List.filled(4, "12 of 12")
}

test "a teacher who gets all right mixed up nobody, and can pass the class on" {
  set_time_limit(120s)
  teacher = follow_link("twins-small-417")
  teacher.answer(all_right)
  tab = teacher.tab
  expect tab.is_visible("You got 16 of 16 calls right.")
    and tab.texts(css(".mix-ups")) == [no_mix_ups]
  tab.click("Challenge a friend")
  expect tab.copied()?.ends_with("/?class=twins-small-417") == true
}

test "each mix-up is a miss, and the report names the twin who was picked" {
  set_time_limit(120s)
  teacher = follow_link("twins-small-417")
  mix_up_twins(teacher)
  tab = teacher.tab
  expect tab.is_visible("You got 8 of 16 calls right.")
  expect bars(tab) == List.filled(4, "2 of 4")
  expect tab.texts(css(".finding")) == ["You did at least as well upside down as upright."]
  expect tab.texts(css(".mix-ups"))
    == ["You mixed up twins in 8 of 8 calls: 4 upright, 4 upside down."]

  worst = tab.texts(role(:tab))
  expect worst.size == 3
  for label in worst {
    tab.click(label)
    expect_twin_picked(teacher, label[3..], ".mistakes")
  }

  names = teacher.memory.keys().sorted()
  expect names != teacher.memory.keys() and tab.count(css("tbody tr")) == 4
  for index, name in names {
    (row, twin) =
      ("tbody tr:nth-of-type({index + 1})", teacher.twins.get(name) else panic("it's a twin"))
    is_by_spacing = teacher.memory.get(name)?.features == teacher.memory.get(twin)?.features
    marks = if is_by_spacing {
      "Found Found Mixed up Mixed up"
    } else {
      "Mixed up Mixed up Found Found"
    }

    expect tab.texts(css(row)) == ["{name} Twin of {twin} {marks} 2 of 4"]
    expect look_at(tab, row) == teacher.memory.get(name)
    kind = if is_by_spacing { "Spacing" } else { "Nose or mouth" }
    for way_up in ["upright", "upside down"] {
      tab.click("Mixed up {name}: {kind}, {way_up}")
      expect_twin_picked(teacher, name, "dialog")
      tab.click("Close")
    }
  }
}

fn expect_twin_picked(teacher: Teacher, name: Str, within: Str) {
  twin = teacher.twins.get(name) else panic("it's a twin")
  expect teacher.tab.texts(css("{within} figcaption")) == ["You picked {twin}", "The real {name}"]
  expect look_at(teacher.tab, "{within} .visitor") == teacher.memory.get(twin)
}

fn pick_wrongly(teacher: Teacher, place: Int) {
  teacher.tab.click(css(member(place)))
  expect teacher.tab.texts(css(".picked")) == ["Not me!"]
  wait(2s)
}

test "a visitor who's picked beside both twins is a plain miss" {
  set_time_limit(120s)
  teacher = follow_link("twins-medium-417")
  tab = teacher.tab
  var has_picked_visitor = false
  for _ in 0..24 {
    match (teacher.find_twin(), teacher.bar()) {
      (some(twin), 3) => pick_wrongly(teacher, twin)
      (some(_), 0) if not has_picked_visitor => {
        pick_wrongly(teacher, teacher.find_visitor())
        has_picked_visitor = true
      }
      else => teacher.answer("0")
    }
  }

  expect tab.is_visible("You got 21 of 24 calls right.")
  expect bars(tab) == ["5 of 6", "6 of 6", "6 of 6", "4 of 6"]
  expect tab.texts(css(".mix-ups"))
    == ["You mixed up twins in 2 of 8 calls: 0 upright, 2 upside down."]
  expect tab.texts(css("tbody button")).sorted() == ["Missed", "Mixed up", "Mixed up"]
  expect tab.count(role(:tab)) == 2 and tab.count(css(".who small")) == 4
  tab.click(css("tbody button", text: "Missed"))
  expect tab.texts(css("dialog .visitor figcaption")) == ["You picked"]
}
