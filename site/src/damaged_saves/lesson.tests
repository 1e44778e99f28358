// Damage to the kept lesson.
import test_tabs { css }
import ../helpers/page { lost_lesson }
import ../helpers/saves { small_lesson }
import ../helpers/teacher { follow_link, keys_for_417, press_keys }

with test_tabs

test "a lesson that can't be read or reached is dropped with its own notice, and costs no marks" {
  set_time_limit(120s)
  finished = `{"calling":[0,0,0,0,0,0,0,0,0,0,0,0,0,0,0,0]}`
  damaged = each(
    "chalk dust",
    small_lesson(5, `{"meeting":4}`),
    // This class was never begun, and the other has been finished with full marks.
    small_lesson(5, finished),
    small_lesson(417, finished),
    small_lesson(417, `{"calling":[3]}`),
  )
  tab = follow_link("small-417").tab
  press_keys(tab, keys_for_417)
  marks = tab.stored(:local, "career") else panic("the class was saved")
  tab.store(:local, "lesson", damaged)

  tab.reload()
  expect tab.texts(css(".loss")) == [lost_lesson] and tab.texts(css(".kept")) == []
  tab.reload()
  expect tab.texts(css(".loss")) == [] and tab.stored(:local, "career") == marks
}

test "a lesson that's damaged while the page is open is dropped at the next press" {
  tab = follow_link("small-417").tab
  is_playing = each(true, false)
  if not is_playing { tab.reload() }
  tab.store(:local, "lesson", "chalk dust")
  if is_playing { tab.press("4") } else { tab.click("Carry on") }
  expect tab.texts(css(".loss")) == [lost_lesson] and tab.texts(css(".kept")) == []
}
