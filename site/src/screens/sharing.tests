import test_tabs { css, open_tab }
import ../helpers/page { already_met, damaged_link, invited }
import ../helpers/teacher { all_right, follow_link, learn_class }

with test_tabs

test "a friend gets the same pupils and visitors, and whoever has taught them gets new ones" {
  set_time_limit(120s)
  tab = open_tab("/")
  tab.click("Meet the class")
  teacher = learn_class(tab)
  first_lineup = teacher.lineup()
  teacher.answer(all_right)
  tab.click("Challenge a friend")
  link = tab.copied() else panic("the link was copied")
  address = "/?" + (link.cut('?').1 else panic("the link has a query"))

  friends_tab = open_tab(address, browser: "friend")
  expect friends_tab.is_visible(invited)
  friends_tab.click("Meet the class")
  friend = learn_class(friends_tab)
  expect friend.memory == teacher.memory and friend.lineup() == first_lineup

  // An older page saved only the marks, and those are enough.
  for key in ["looks", "lesson"] { tab.store(:local, key, none) }
  tab.visit(address)
  expect tab.is_visible(already_met)
  tab.click("Meet the class")
  expect learn_class(tab).memory != teacher.memory
}

test "a link sets the size, and choosing another gives up the invitation" {
  tab = open_tab("/?class=large-417")
  expect tab.is_visible(invited) and tab.is_visible("8 faces to learn, then 32 calls")
  tab.click("6 pupils")
  expect not tab.is_visible(invited)
  tab.click("Meet the class")
  expect tab.is_visible("Pupil 1 of 6")
}

test "a damaged link says so, and still gives a class" {
  tab = open_tab("/?class=lar")
  expect tab.is_visible(damaged_link)
  tab.click("Meet the class")
  expect tab.is_visible("Pupil 1 of 4")
}

test "a link is damaged unless it's just a size and a number that's in range" {
  tab = open_tab("/?class=" + each("", "SMALL-417", "small-417.", "large-100000"))
  expect tab.is_visible(damaged_link)
  tab.visit("/?class=large-99999")
  expect tab.is_visible(invited)
}

test "a zero before a link's number makes no other class" {
  tab = open_tab("/?class=small-0417")
  expect tab.is_visible(invited)
  tab.click("Meet the class")
  expect tab.is_visible("Gus")
  tab.click("Staff room")
  expect tab.is_visible("Leave this class?") and tab.is_visible("You won’t get a report for it.")
  tab.click("Leave")
  tab.visit("/?class=small-417")
  expect tab.is_visible(already_met)
}

test "a link that was sent has its pupils, with the same visitors either way up" {
  teacher = follow_link("small-417")
  expect teacher.memory.keys() == ["Gus", "Noor", "Pia", "Teo"]

  gus = "low, close-set eyes, a long nose, and a wide grin near the nose"
  for orientation in ["inverted", "upright"] {
    expect teacher.name_called() == "Gus" and teacher.tab.count(css(".lineup.{orientation}")) == 1
    expect teacher.descriptions()[teacher.find(0)] == gus
    expect teacher.descriptions().sorted() == [
      "low, close-set eyes, a broad nose, and a wide grin near the nose",
      "low, close-set eyes, a broad nose, and two front teeth near the nose",
      gus,
      "low, close-set eyes, a long nose, and two front teeth near the nose",
    ]
    teacher.answer("0000 0000")
  }
}

test "two people with one link see the same places, whatever they answer" {
  set_time_limit(120s)
  careful = follow_link("large-52")
  hasty = follow_link("large-52", browser: "friend")
  for number in 1..=32 {
    expect [careful, hasty].all(teacher => teacher.tab.is_visible("Call {number} of 32"))
    expect careful.lineup() == hasty.lineup()
    hasty.tab.press("1")
    careful.answer("0")
  }
}
