import random
import test_tabs { BrowserTab, css, open_blank_tab, open_tab, wait }
import ./teacher { Teacher, follow_link, press_keys }

with test_tabs

test "a friend's challenge can be finished after the tab is closed" {
  teacher = follow_link("small-417")
  press_keys(teacher.tab, "4331 4")
  teacher.tab.close()

  tab = open_tab("/", browser: "own")
  tab.click("Carry on")
  expect tab.is_visible("Call 6 of 16") and tab.is_visible("Which one is Noor?")
  expect tab.count(css(".lineup.inverted")) == 1
  expect Teacher { ..teacher, tab }.find(0) == 1

  wait(1s)
  press_keys(tab, "234 4421 2124")
  expect tab.texts(css("h1")) == ["You got 16 of 16 calls right."]
}

// All that the page shows, without its address. That includes a description of each face.
fn shown(tab: BrowserTab) -> Text { tab.screen().cut('\n').1 else "" }

// Answers the call with this key, or moves on if there's no call.
fn take_step(tab: BrowserTab, key: Int) {
  if tab.count(css(".lineup")) == 1 { tab.press("{key}") } else { tab.click(css("button.primary")) }
}

fn resume(tab: BrowserTab) { tab.click("Carry on") }

fn copy_storage_unheard(from: BrowserTab, to: BrowserTab) {
  for key in from.stored_keys(:local) {
    to.store(:local, key, from.stored(:local, key), is_heard: false)
  }
}

type Interruption = reload | new_tab | taking_turns | frozen_tab

test "a lesson that's interrupted at every step shows just what an unbroken one does" {
  set_time_limit(300s)
  interruption = each(Interruption.reload, :new_tab, :taking_turns, :frozen_tab)
  (code, steps) = each(("small-417", 4 + 1 + 16), ("large-52", 8 + 1 + 32))
  unbroken = open_tab("/?class={code}", browser: "unbroken")
  unbroken.click("Meet the class")
  var tab = open_tab("/?class={code}")
  tab.click("Meet the class")
  var other = open_tab("/")
  resume(other)
  elsewhere = open_blank_tab(browser: "elsewhere")
  wait(1s)

  var rng = random.new(Int(interruption))
  for _ in 0..steps - 1 {
    key = 1 + rng.below(4)
    match interruption {
      :reload => {
        take_step(tab, key)
        tab.reload()
        resume(tab)
      }
      :new_tab => {
        take_step(tab, key)
        tab.close()
        tab = open_tab("/?class=medium-9")
        resume(tab)
      }
      :taking_turns => {
        take_step(tab, key)
        other = replace(edit tab, other)
      }
      // The step is taken where this tab can't hear it, and then it's given a different answer.
      :frozen_tab => {
        copy_storage_unheard(tab, elsewhere)
        elsewhere.visit("/")
        resume(elsewhere)
        wait(1s)
        take_step(elsewhere, key)
        copy_storage_unheard(elsewhere, tab)
        take_step(tab, 1 + key % 4)
      }
    }

    take_step(unbroken, key)
    wait(2s)
    expect shown(tab) == shown(unbroken)
    expect interruption == :frozen_tab or shown(other) == shown(unbroken)
  }

  for last in [tab, unbroken] { last.press("1") }
  wait(2s)
  expect tab.count(css(".report")) == 1 and shown(tab) == shown(unbroken)
  expect tab.browser_messages() == []
}
