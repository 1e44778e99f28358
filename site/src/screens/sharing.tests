import test_tabs { css, open_tab, wait }
import ../helpers/page { already_met, damaged_link, invited }
import ../helpers/teacher { all_right, follow_link, learn_class, look_at }

with test_tabs

test "a friend gets the same pupils and visitors, and whoever has taught them gets new ones" {
  set_time_limit(120s)
  tab = open_tab("/")
  tab.click("Meet the class")
  teacher = learn_class(tab)
  first_lineup = teacher.lineup()
  teacher.answer(all_right)
  tab.click("Challenge a friend")
  link = tab.copied() else panic("the link was copied")
  address = "/?" + (link.cut('?').1 else panic("the link has a query"))

  friends_tab = open_tab(address, browser: "friend")
  expect friends_tab.is_visible(invited)
  friends_tab.click("Meet the class")
  friend = learn_class(friends_tab)
  expect friend.memory == teacher.memory and friend.lineup() == first_lineup

  // An older page saved only the marks, and those are enough.
  for key in ["looks", "lesson"] { tab.store(:local, key, none) }
  tab.visit(address)
  expect tab.is_visible(already_met)
  tab.click("Meet the class")
  expect learn_class(tab).memory != teacher.memory
}

test "a link sets the size, and choosing another gives up the invitation" {
  tab = open_tab("/?class=large-417")
  expect tab.is_visible(invited) and tab.is_visible("8 faces to learn, then 32 calls")
  tab.click("6 pupils")
  expect not tab.is_visible(invited)
  tab.click("Meet the class")
  expect tab.is_visible("Pupil 1 of 6")
}

test "a damaged link says so, and still gives a class" {
  tab = open_tab("/?class=lar")
  expect tab.is_visible(damaged_link)
  tab.click("Meet the class")
  expect tab.is_visible("Pupil 1 of 4")
}

test "a link is damaged unless it's just a size and a number that's in range" {
  tab = open_tab("/?class=" + each("", "SMALL-417", "small-417.", "large-100000"))
  expect tab.is_visible(damaged_link)
  tab.visit("/?class=large-99999")
  expect tab.is_visible(invited)
}

test "a zero before a link's number makes no other class" {
  tab = open_tab("/?class=small-0417")
  expect tab.is_visible(invited)
  tab.click("Meet the class")
  expect tab.is_visible("Gus")
  tab.click("Staff room")
  expect tab.is_visible("Leave this class?") and tab.is_visible("You won’t get a report for it.")
  tab.click("Leave")
  tab.visit("/?class=small-417")
  expect tab.is_visible(already_met)
}

test "a link that was sent has its pupils, with the same visitors either way up" {
  teacher = follow_link("small-417")
  expect teacher.memory.keys() == ["Gus", "Noor", "Pia", "Teo"]

  gus = "low, close-set eyes, a long nose, and a wide grin near the nose"
  for orientation in ["inverted", "upright"] {
    expect teacher.name_called() == "Gus" and teacher.tab.count(css(".lineup.{orientation}")) == 1
    expect teacher.descriptions()[teacher.find(0)] == gus
    expect teacher.descriptions().sorted() == [
      "low, close-set eyes, a broad nose, and a wide grin near the nose",
      "low, close-set eyes, a broad nose, and two front teeth near the nose",
      gus,
      "low, close-set eyes, a long nose, and two front teeth near the nose",
    ]
    teacher.answer("0000 0000")
  }
}

test "two people with one link see the same places, whatever they answer" {
  set_time_limit(120s)
  careful = follow_link("large-52")
  hasty = follow_link("large-52", browser: "friend")
  for number in 1..=32 {
    expect [careful, hasty].all(teacher => teacher.tab.is_visible("Call {number} of 32"))
    expect careful.lineup() == hasty.lineup()
    hasty.tab.press("1")
    careful.answer("0")
  }
}

test "leaving a friend's class before the last call doesn't give a second try at it" {
  set_time_limit(120s)
  teacher = follow_link("small-417")
  teacher.answer("1111 1111 1111 111")
  teacher.tab.click("Staff room")
  teacher.tab.click("Leave")
  teacher.tab.click("Meet the class")
  expect learn_class(teacher.tab).memory.keys() != teacher.memory.keys()
}

type WayBack = staff_room | reload | new_tab | waiting_tab

test "nobody is introduced twice, however far a class got and however its link comes back" {
  set_time_limit(120s)
  way = each(WayBack.staff_room, :reload, :new_tab, :waiting_tab)
  address = "/?class=small-417"
  waiting = open_tab(address)
  var tab = open_tab(address)
  tab.click("Meet the class")
  first_pupil = look_at(tab, ".pupil")

  // These stop at the first pupil, the last one, the levitation and the first call.
  for _ in 0..each(0, 3, 4, 5) {
    wait(1s)
    tab.click(css("button.primary"))
  }

  match way {
    :staff_room => {
      tab.click("Staff room")
      tab.click("Leave")
    }
    :reload => tab.reload()
    :new_tab => tab = open_tab(address)
    :waiting_tab => tab = waiting
  }

  is_kept = way != :staff_room
  expect tab.texts(css(".invitation"))
    == [if is_kept { "Or begin a new class." } else { already_met }]
  tab.click("Meet the class")
  if is_kept { tab.click("Give it up") }
  expect look_at(tab, ".pupil") != first_pupil
}

test "a look is used up even if this tab hasn't heard of it" {
  tab = open_tab("/?class=small-417")
  tab.store(:local, "looks", `{"classes":[{"number":417,"size":"small"}]}`, is_heard: false)
  tab.click("Meet the class")
  expect learn_class(tab).memory.keys() != ["Gus", "Noor", "Pia", "Teo"]
}
