// What an older page saved still opens. It's written out by hand, to pin the saved format.
import test_tabs { css, open_blank_tab, wait }
import ./helpers/page { bars }
import ./helpers/saves { small_lesson }
import ./helpers/teacher { press_keys }

with test_tabs

test "what the page saved before there was a twins day carries on, and adds up" {
  full = `{"upright":{"right":4,"asked":4},"inverted":{"right":4,"asked":4}}`
  marks = `{"features":` + full + `,"spacing":` + full + "}"
  class = `{"id":{"number":1,"size":"small"},"marks":` + marks + "}"
  looks = `{"classes":[{"number":1,"size":"small"},{"number":417,"size":"small"}]}`
  tab = open_blank_tab()
  tab.store(:local, "career", `{"classes":[` + class + `],"has_untold_loss":false}`)
  tab.store(:local, "looks", looks)
  tab.store(:local, "lesson", small_lesson(417, `{"calling":[3,2,2,0,3]}`))

  tab.visit("/")
  expect tab.texts(css(".loss")) == []
  tab.click("Carry on")
  expect tab.is_visible("Call 6 of 16") and tab.is_visible("Which one is Noor?")
  wait(1s)
  press_keys(tab, "234 4421 2124")
  expect tab.texts(css("h1")) == ["You got 16 of 16 calls right."]
  expect not tab.screen().lower_ascii().contains("twin")
  tab.click("All 2 classes")
  expect bars(tab) == ["8 of 8", "8 of 8", "8 of 8", "8 of 8"]
}
