import test_tabs { css, open_tab, wait }
import ./helpers/page { already_met }
import ./helpers/teacher { follow_link, learn_class, look_at }

with test_tabs

test "leaving a friend's class before the last call doesn't give a second try at it" {
  set_time_limit(120s)
  teacher = follow_link("small-417")
  teacher.answer("1111 1111 1111 111")
  teacher.tab.click("Staff room")
  teacher.tab.click("Leave")
  teacher.tab.click("Meet the class")
  expect learn_class(teacher.tab).memory.keys() != teacher.memory.keys()
}

type WayBack = staff_room | reload | new_tab | waiting_tab

test "nobody is introduced twice, however far a class got and however its link comes back" {
  set_time_limit(120s)
  way = each(WayBack.staff_room, :reload, :new_tab, :waiting_tab)
  address = "/?class=small-417"
  waiting = open_tab(address)
  var tab = open_tab(address)
  tab.click("Meet the class")
  first_pupil = look_at(tab, ".pupil")

  // These stop at the first pupil, the last one, the levitation and the first call.
  for _ in 0..each(0, 3, 4, 5) {
    wait(1s)
    tab.click(css("button.primary"))
  }

  match way {
    :staff_room => {
      tab.click("Staff room")
      tab.click("Leave")
    }
    :reload => tab.reload()
    :new_tab => tab = open_tab(address)
    :waiting_tab => tab = waiting
  }

  is_kept = way != :staff_room
  expect tab.texts(css(".invitation"))
    == [if is_kept { "Or begin a new class." } else { already_met }]
  tab.click("Meet the class")
  if is_kept { tab.click("Give it up") }
  expect look_at(tab, ".pupil") != first_pupil
}

test "a look is used up even if this tab hasn't heard of it" {
  tab = open_tab("/?class=small-417")
  tab.store(:local, "looks", `{"classes":[{"number":417,"size":"small"}]}`, is_heard: false)
  tab.click("Meet the class")
  expect learn_class(tab).memory.keys() != ["Gus", "Noor", "Pia", "Teo"]
}

test "a kept class is met, and stays met once it's given up, even if its look was lost" {
  tab = follow_link("small-417").tab
  tab.store(:local, "looks", none)
  tab.reload()
  tab.click("Meet the class")
  tab.click("Give it up")
  expect learn_class(tab).memory.keys() != ["Gus", "Noor", "Pia", "Teo"]
  tab.reload()
  expect tab.is_visible(already_met)
}
