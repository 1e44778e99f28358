import random
import test_tabs { BrowserTab, css, open_blank_tab, open_tab, role, wait }
import ./helpers/page { already_met, bars }
import ./helpers/saves { copy_storage_unheard, saved_classes }
import ./helpers/teacher { Teacher, follow_link, keys_for_417, learn_class, press_keys, take_step }

with test_tabs

const giving_up_question = "Give up your unfinished class?"

test "a friend's challenge can be finished after the tab is closed" {
  teacher = follow_link("small-417")
  press_keys(teacher.tab, "4331 4")
  teacher.tab.close()

  tab = open_tab("/", browser: "own")
  tab.click("Carry on")
  expect tab.is_visible("Call 6 of 16") and tab.is_visible("Which one is Noor?")
  expect tab.count(css(".lineup.inverted")) == 1
  expect Teacher { ..teacher, tab }.find(0) == 1

  wait(1s)
  press_keys(tab, "234 4421 2124")
  expect tab.texts(css("h1")) == ["You got 16 of 16 calls right."]
}

// All that the page shows, without its address. That includes a description of each face.
fn shown(tab: BrowserTab) -> Text { tab.screen().cut('\n').1 else "" }

fn take_offer(tab: BrowserTab) { tab.click("Carry on") }

type Interruption = reload | new_tab | taking_turns | frozen_tab

test "a lesson that's interrupted at every step shows just what an unbroken one does" {
  set_time_limit(300s)
  interruption = each(Interruption.reload, :new_tab, :taking_turns, :frozen_tab)
  (code, steps) =
    each(("small-417", 4 + 1 + 16), ("large-52", 8 + 1 + 32), ("twins-small-417", 4 + 1 + 16))
  unbroken = open_tab("/?class={code}", browser: "unbroken")
  unbroken.click("Meet the class")
  var tab = open_tab("/?class={code}")
  tab.click("Meet the class")
  var other = open_tab("/")
  take_offer(other)
  elsewhere = open_blank_tab(browser: "elsewhere")
  wait(1s)

  var rng = random.new(Int(interruption))
  for _ in 0..steps - 1 {
    key = 1 + rng.below(4)
    match interruption {
      :reload => {
        take_step(tab, key)
        tab.reload()
        take_offer(tab)
      }
      :new_tab => {
        take_step(tab, key)
        tab.close()
        tab = open_tab("/?class=medium-9")
        take_offer(tab)
      }
      :taking_turns => {
        take_step(tab, key)
        other = replace(edit tab, other)
      }
      // The step is taken where this tab can't hear it, and then it's given a different answer.
      :frozen_tab => {
        copy_storage_unheard(tab, elsewhere)
        elsewhere.visit("/")
        take_offer(elsewhere)
        wait(1s)
        take_step(elsewhere, key)
        copy_storage_unheard(elsewhere, tab)
        take_step(tab, 1 + key % 4)
      }
    }

    take_step(unbroken, key)
    wait(2s)
    expect shown(tab) == shown(unbroken)
    expect interruption == :frozen_tab or shown(other) == shown(unbroken)
  }

  other.close()
  for last in [tab, unbroken] { last.press("1") }
  wait(2s)
  expect tab.count(css(".report")) == 1 and shown(tab) == shown(unbroken)
  expect tab.browser_messages() == []
}

test "carrying on goes to the pupil who was being introduced, and no further back" {
  tab = open_tab("/?class=small-417")
  for button in ["Meet the class", "Next pupil", "Next pupil"] {
    tab.click(button)
    wait(1s)
  }

  tab.reload()
  expect tab.browser_messages() == []
  tab.double_click("Carry on")
  expect learn_class(tab).memory.keys() == ["Pia", "Teo"]
}

test "an answer stands if the page is reloaded while its verdict shows" {
  tab = follow_link("small-417").tab
  tab.press("1")
  expect tab.is_visible("That isn’t Gus.")
  tab.reload()
  tab.click("Carry on")
  expect tab.is_visible("Call 2 of 16")

  wait(1s)
  press_keys(tab, "331 4234 4421 2124")
  expect tab.texts(css("h1")) == ["You got 15 of 16 calls right."]
  expect bars(tab) == ["4 of 4", "3 of 4", "4 of 4", "4 of 4"]
  expect tab.texts(role(:tab)) == ["1. Gus"]
  tab.type("Turn by hand", "180")
  expect tab.texts(css(".explanation p"))
    == ["Gus has a long nose, not a broad nose.", "Gus has a wide grin, not two front teeth."]
}

test "a second tab can't mend a miss, and the class counts once" {
  set_time_limit(120s)
  first = follow_link("small-417").tab
  second = open_tab("/", browser: "own")
  second.click("Carry on")
  wait(1s)
  first.press("1")

  // This key was meant for Gus, so it doesn't answer for Noor either.
  press_keys(second, "4")
  expect second.is_visible("Call 2 of 16")

  press_keys(second, "331 4234 4421 2124")
  for tab in [first, second] {
    expect tab.texts(css("h1")) == ["You got 15 of 16 calls right."]
    expect tab.is_visible("Missed Gus: Nose or mouth, upside down")
      and tab.texts(role(:tab)) == ["1. Gus"]
  }

  expect saved_classes(first) == [417]
}

test "an answer in a class that was left doesn't move the next class on" {
  tab = open_tab("/")
  tab.click("Meet the class")
  _ = learn_class(tab)
  tab.press("1")
  tab.click("Staff room")
  tab.click("Leave")
  tab.click("Meet the class")
  wait(3s)
  expect tab.is_visible("Pupil 1 of 4") and tab.stored(:local, "career") is none
}

test "beginning another class asks before it gives up an unfinished one" {
  tab = follow_link("small-417").tab
  press_keys(tab, "4331 4")
  tab.visit("/?class=large-52")
  tab.click("Meet the class")
  expect tab.is_visible(giving_up_question)
  tab.click("Keep it")
  tab.click("Carry on")
  expect tab.is_visible("Call 6 of 16")

  tab.reload()
  tab.click("Meet the class")
  tab.click("Give it up")
  expect learn_class(tab).memory == follow_link("large-52", browser: "friend").memory
  tab.visit("/?class=small-417")
  expect tab.is_visible(already_met)
}

test "a yes doesn't give up a class that another tab began while the question was open" {
  _ = follow_link("small-417")
  (slow, quick) = (open_tab("/", browser: "own"), open_tab("/", browser: "own"))
  for tab in [slow, quick] { tab.click("Meet the class") }
  quick.click("Give it up")
  slow.click("Give it up")
  expect slow.is_visible(giving_up_question) and quick.is_visible("Pupil 1 of 4")
}

test "a tab whose lesson has been given up returns to the welcome screen" {
  behind = follow_link("small-417").tab
  tab = open_blank_tab(browser: each("own", "out of earshot"))
  copy_storage_unheard(behind, tab)
  tab.visit("/")
  (buttons, offer): (List<Text>, List<Text>) = each(
    (["Carry on", "Staff room", "Leave"], []),
    (["Meet the class", "Give it up"], ["Your lesson had got to pupil 1 of 4."]),
  )
  for button in buttons { tab.click(button) }
  copy_storage_unheard(tab, behind)

  behind.press("4")
  expect behind.is_visible("Dear Substitute,") and behind.is_visible(already_met)
  behind.reload()
  expect behind.texts(css(".kept p")) == offer
}

test "a report that's still open gives up another tab's lesson only by asking" {
  done = follow_link("small-417").tab
  press_keys(done, keys_for_417)
  tab = follow_link("small-1").tab
  done.click("Teach another class")
  done.click("Keep it")
  done.click("Staff room")
  expect tab.is_visible("Call 1 of 16") and done.is_visible("Carry on")
}

test "a report is offered until it's left or another class begins, and neither asks" {
  set_time_limit(120s)
  tab = follow_link("small-417").tab
  press_keys(tab, keys_for_417)
  tab.reload()
  expect tab.texts(css(".kept p")) == ["You answered all 16 calls."] and tab.is_visible(already_met)

  (buttons, offers) = each<(List<Text>, List<Text>)>(
    (["See your report", "Staff room"], []),
    (["See your report", "Teach another class"], ["Carry on"]),
    (["Meet the class"], ["Carry on"]),
  )
  for button in buttons {
    wait(1s)
    tab.click(button)
  }

  tab.reload()
  expect tab.texts(css(".kept button")) == offers and saved_classes(tab) == [417]
}

test "a tab that slept through a whole class doesn't take its report for damage" {
  sleeper = follow_link("small-1").tab
  sleeper.reload()
  elsewhere = follow_link("small-417", browser: "elsewhere").tab
  press_keys(elsewhere, keys_for_417)
  copy_storage_unheard(elsewhere, sleeper)
  sleeper.click("Carry on")
  expect sleeper.texts(css("h1")) == ["You got 16 of 16 calls right."]
}

test "a tab that wakes up behind doesn't show a pupil who has been passed" {
  tab = open_tab("/?class=small-417")
  tab.click("Meet the class")
  tab.hide()
  at_pia = `{"id":{"number":417,"size":"small"},"progress":{"meeting":2}}`
  tab.store(:local, "lesson", at_pia, is_heard: false)
  tab.show()
  expect tab.texts(css("h1")) == ["Pia"]
}
