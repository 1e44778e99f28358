import json
import test_tabs { css, open_blank_tab, open_tab, wait }
import ../helpers/page { already_met, bars, lost_lesson, lost_marks }
import ../helpers/teacher {
  clear_marks, finish, follow_link, keys_for_417, learn_class, press_keys,
}
import ../rules/career { Taught }
import ../rules/playing { out_of }
import ../rules/roster { ClassId }

with test_tabs

test "one damaged class costs no other its marks, and the welcome screen says so once" {
  set_time_limit(120s)
  tab = open_tab("/")
  finish(tab, ["small-1", "small-2", "small-3"])
  saved = tab.stored(:local, "career") else panic("the classes were saved")
  tally = `"number":2,"size":"small"},"marks":{"features":{"upright":{"right":`
  tab.store(:local, "career", saved.replace("{tally}4", "{tally}5"))
  tab.reload()
  expect tab.texts(css(".loss")) == [lost_marks]

  finish(tab, ["small-4"])
  tab.click("All 3 classes")
  expect bars(tab) == ["12 of 12", "12 of 12", "12 of 12", "12 of 12"]
  tab.visit("/")
  expect tab.texts(css(".loss")) == []
}

type OneOfThree = Int where 0 <= it < 3

// No saved class can be read once any of these has taken the place of one of its characters.
table Smudge | text: Str {
  letter     | "x"
  quotes     | `""`
  opening    | `{[`
  closing    | `]}`
}

test "whatever damages a class, and whenever, the others count and the loss is told once" (
  damaged: OneOfThree,
  position: u8,
  smudge: Smudge,
  is_during_lesson: Bool,
) {
  set_time_limit(120s)
  rights = [1, 2, 4]
  var classes = List.filled_by(3, index => json.encode(Taught {
    id: ClassId { number: index + 1, size: :small },
    marks: out_of(4, [rights[index]; 4]),
  }))

  whole = copy classes[damaged]
  at = Int(position) % whole.size
  classes[damaged] = "{whole[..at]}{smudge.text}{whole[at + 1..]}"
  saved = `{"classes":[` + classes.join(",") + "]}"

  tab = open_tab("/?class=small-417")
  if not is_during_lesson { tab.store(:local, "career", saved) }
  tab.reload()
  var notices = tab.texts(css(".loss"))
  tab.click("Meet the class")
  _ = learn_class(tab)
  if is_during_lesson { tab.store(:local, "career", saved) }
  press_keys(tab, keys_for_417)
  tab.click("All 3 classes")
  expect bars(tab) == List.filled(4, "{11 - rights[damaged]} of 12")

  for _ in 0..2 {
    tab.reload()
    notices += tab.texts(css(".loss"))
  }

  expect notices == [lost_marks]
}

test "damage to the record of one look gives no second look at another class" {
  tab = open_tab("/?class=small-417")
  damaged = each(`{"number":0,"size":"small"}`, `{"number":5,"si`, "null")
  tab.store(:local, "looks", `{"classes":[` + damaged + `,{"number":417,"size":"small"}]}`)
  expect tab.texts(css(".invitation")) == [already_met]
}

test "the welcome screen says so once if no marks can be read" {
  tab = open_tab("/")
  tab.store(:local, "career", each("", "chalk dust", "[]", `{"classes":[7]}`))
  tab.reload()
  expect tab.texts(css(".loss")) == [lost_marks]
  tab.reload()
  expect tab.texts(css(".loss")) == []
}

test "damaged text is set aside until the marks are cleared, as is any that an older page set aside" {
  tab = open_blank_tab()
  tab.store(:local, "career", "chalk dust")
  tab.store(:local, "career.unread", "old dust")
  tab.visit("/")
  expect tab.texts(css(".loss")) == [lost_marks]
  expect tab.stored(:local, "career.replaced") == "chalk dust"
  finish(tab, ["small-1"])
  expect tab.stored(:local, "career.replaced") == "chalk dust"

  tab.click("Staff room")
  clear_marks(tab, "1 class")
  expect tab.stored_keys(:local) == ["career", "looks"]
}

fn small_lesson(number: Int, progress: Str) -> Text {
  `{"id":{"number":` + "{number}" + `,"size":"small"},"progress":` + progress + "}"
}

test "a lesson that can't be read or reached is dropped with its own notice, and costs no marks" {
  set_time_limit(120s)
  finished = `{"calling":[0,0,0,0,0,0,0,0,0,0,0,0,0,0,0,0]}`
  damaged = each(
    "chalk dust",
    small_lesson(5, `{"meeting":4}`),
    // This class was never begun, and the other has been finished with full marks.
    small_lesson(5, finished),
    small_lesson(417, finished),
    small_lesson(417, `{"calling":[3]}`),
  )
  tab = follow_link("small-417").tab
  press_keys(tab, keys_for_417)
  marks = tab.stored(:local, "career") else panic("the class was saved")
  tab.store(:local, "lesson", damaged)

  tab.reload()
  expect tab.texts(css(".loss")) == [lost_lesson] and tab.texts(css(".kept")) == []
  tab.reload()
  expect tab.texts(css(".loss")) == [] and tab.stored(:local, "career") == marks
}

test "a lesson that's damaged while the page is open is dropped at the next press" {
  tab = follow_link("small-417").tab
  is_playing = each(true, false)
  if not is_playing { tab.reload() }
  tab.store(:local, "lesson", "chalk dust")
  if is_playing { tab.press("4") } else { tab.click("Carry on") }
  expect tab.texts(css(".loss")) == [lost_lesson] and tab.texts(css(".kept")) == []
}

test "damaged marks don't cost the lesson" {
  tab = open_tab("/")
  tab.store(:local, "career", "chalk dust")
  tab.store(:local, "lesson", small_lesson(417, `{"calling":[3]}`))
  tab.reload()
  expect tab.texts(css(".loss")) == [lost_marks]
  expect tab.texts(css(".kept p")) == ["Your lesson had got to call 2 of 16."]
}

test "what the page saved before there was a twins day carries on, and adds up" {
  full = `{"upright":{"right":4,"asked":4},"inverted":{"right":4,"asked":4}}`
  marks = `{"features":` + full + `,"spacing":` + full + "}"
  class = `{"id":{"number":1,"size":"small"},"marks":` + marks + "}"
  looks = `{"classes":[{"number":1,"size":"small"},{"number":417,"size":"small"}]}`
  tab = open_blank_tab()
  tab.store(:local, "career", `{"classes":[` + class + `],"has_untold_loss":false}`)
  tab.store(:local, "looks", looks)
  tab.store(:local, "lesson", small_lesson(417, `{"calling":[3,2,2,0,3]}`))

  tab.visit("/")
  expect tab.texts(css(".loss")) == []
  tab.click("Carry on")
  expect tab.is_visible("Call 6 of 16") and tab.is_visible("Which one is Noor?")
  wait(1s)
  press_keys(tab, "234 4421 2124")
  expect tab.texts(css("h1")) == ["You got 16 of 16 calls right."]
  expect not tab.screen().lower_ascii().contains("twin")
  tab.click("All 2 classes")
  expect bars(tab) == ["8 of 8", "8 of 8", "8 of 8", "8 of 8"]
}
