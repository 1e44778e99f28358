// Damage to the saved marks. rules/career_reader.tests tries it at every character.
import json
import test_tabs { css, open_blank_tab, open_tab, role }
import ../helpers/page { bars, is_afresh, lost_lesson, lost_marks, spans }
import ../helpers/saves { small_lesson }
import ../helpers/teacher {
  all_right, clear_marks, finish, follow_link, keys_for_417, learn_class, press_keys, teach_class,
}
import ../rules/career { Taught }
import ../rules/playing { out_of }
import ../rules/roster { ClassId }

with test_tabs

test "one damaged class costs no other its marks, and the welcome screen says so once" {
  set_time_limit(120s)
  tab = open_tab("/")
  finish(tab, ["small-1", "small-2", "small-3"])
  saved = tab.stored(:local, "career") else panic("the classes were saved")
  tally = `"number":2,"size":"small"},"marks":{"features":{"upright":{"right":`
  tab.store(:local, "career", saved.replace("{tally}4", "{tally}5"))
  tab.reload()
  expect tab.texts(css(".loss")) == [lost_marks]

  finish(tab, ["small-4"])
  tab.click("All 3 classes")
  expect bars(tab) == ["12 of 12", "12 of 12", "12 of 12", "12 of 12"]
  tab.visit("/")
  expect tab.texts(css(".loss")) == []
}

type OneOfThree = Int where 0 <= it < 3

// No saved class can be read once any of these has taken the place of one of its characters.
table Smudge | text: Str {
  letter     | "x"
  quotes     | `""`
  opening    | `{[`
  closing    | `]}`
}

test "whatever damages a class, and whenever, the others count and the loss is told once" (
  damaged: OneOfThree,
  position: u8,
  smudge: Smudge,
  is_during_lesson: Bool,
) {
  set_time_limit(120s)
  rights = [1, 2, 4]
  var classes = List.filled_by(3, index => json.encode(Taught {
    id: ClassId { number: index + 1, size: :small },
    marks: out_of(4, [rights[index]; 4]),
  }))

  whole = copy classes[damaged]
  at = Int(position) % whole.size
  classes[damaged] = "{whole[..at]}{smudge.text}{whole[at + 1..]}"
  saved = `{"classes":[` + classes.join(",") + "]}"

  tab = open_tab("/?class=small-417")
  if not is_during_lesson { tab.store(:local, "career", saved) }
  tab.reload()
  var notices = tab.texts(css(".loss"))
  tab.click("Meet the class")
  _ = learn_class(tab)
  if is_during_lesson { tab.store(:local, "career", saved) }
  press_keys(tab, keys_for_417)
  tab.click("All 3 classes")
  expect bars(tab) == List.filled(4, "{11 - rights[damaged]} of 12")

  for _ in 0..2 {
    tab.reload()
    notices += tab.texts(css(".loss"))
  }

  expect notices == [lost_marks]
}

test "the welcome screen says so once if no marks can be read" {
  tab = open_tab("/")
  tab.store(:local, "career", each("", "chalk dust", "[]", `{"classes":[7]}`))
  tab.reload()
  expect tab.texts(css(".loss")) == [lost_marks]
  tab.reload()
  expect tab.texts(css(".loss")) == []
}

test "damaged text is set aside until the marks are cleared, as is any that an older page set aside" {
  tab = open_blank_tab()
  tab.store(:local, "career", "chalk dust")
  tab.store(:local, "career.unread", "old dust")
  tab.visit("/")
  expect tab.texts(css(".loss")) == [lost_marks]
  expect tab.stored(:local, "career.replaced") == "chalk dust"
  finish(tab, ["small-1"])
  expect tab.stored(:local, "career.replaced") == "chalk dust"

  tab.click("Staff room")
  clear_marks(tab, "1 class")
  expect tab.stored_keys(:local) == ["career", "looks"]
}

test "damaged marks don't cost the lesson" {
  tab = open_tab("/")
  tab.store(:local, "career", "chalk dust")
  tab.store(:local, "lesson", small_lesson(417, `{"calling":[3]}`))
  tab.reload()
  expect tab.texts(css(".loss")) == [lost_marks]
  expect tab.texts(css(".kept p")) == ["Your lesson had got to call 2 of 16."]
}

test "clearing leaves no copy of damaged marks, and no warning about them" {
  set_time_limit(120s)
  tab = open_tab("/")
  finish(tab, ["small-1", "twins-small-2"])
  saved = tab.stored(:local, "career") else panic("the classes were saved")
  tab.store(:local, "career", saved.replace(`"small"`, "chalk dust"))
  tab.reload()
  expect tab.texts(css(".loss")) == [lost_marks]
  expect tab.stored_keys(:local) == ["career", "career.replaced", "lesson", "looks"]

  clear_marks(tab, "1 class")
  expect is_afresh(tab) and tab.stored_keys(:local) == ["career", "looks"]
  expect tab.stored(:local, "career")?.contains("marks") == false
}

test "a damaged twins class is dropped with the same notices, and never counts as an ordinary one" {
  set_time_limit(120s)
  follow_link("twins-small-1").answer(all_right)
  tab = follow_link("twins-small-2").tab
  for key in ["career", "lesson"] {
    saved = tab.stored(:local, key) else panic("it was saved")
    tab.store(:local, key, saved.replace("twins", "twxns"), is_heard: false)
  }

  tab.reload()
  expect tab.texts(css(".loss")) == [lost_marks, lost_lesson]

  ordinary = follow_link("small-2")
  ordinary.answer(all_right)
  expect ordinary.tab.is_visible("You got 16 of 16 calls right.") and spans(ordinary.tab) == []
}

test "a loss is told once, with no other warning, even if there's no room to note that" {
  set_time_limit(120s)
  tab = open_tab("/")
  tab.store(:local, "career", "chalk dust")
  tab.set_storage_full(true)
  tab.reload()
  expect tab.texts(role(:alert)) == [lost_marks]

  for button in ["Meet the class", "Staff room", "Leave"] { tab.click(button) }
  expect tab.texts(role(:alert)) == []
  tab.set_storage_full(false)
  _ = teach_class(tab, all_right)
  tab.reload()
  expect tab.texts(role(:alert)) == [] and tab.is_visible("Clear my marks")
}

test "the report comes even if the storage is damaged and full" {
  tab = open_tab("/")
  tab.store(:local, "career", "chalk dust")
  tab.set_storage_full(true)
  _ = teach_class(tab, all_right)
  expect tab.texts(css("h1")) == ["You got 16 of 16 calls right."]
}
