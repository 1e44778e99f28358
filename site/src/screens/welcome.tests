import test_tabs { css, open_tab }
import ../teacher { teach_class }

with test_tabs

const lost_marks = "Some saved marks couldn’t be read."

test "one damaged class costs no other its marks, and the welcome screen says so once" {
  set_time_limit(120s)
  tab = open_tab("/")
  for number in 1..=3 {
    tab.visit("/?class=small-{number}")
    _ = teach_class(tab, "0000 0000 0000 0000")
  }

  saved = tab.stored(:local, "career") else panic("the classes were saved")
  tally = `"number":2,"size":"small"},"marks":{"features":{"upright":{"right":`
  tab.store(:local, "career", saved.replace("{tally}4", "{tally}5"))
  tab.reload()
  expect tab.texts(css(".loss")) == [lost_marks]

  tab.visit("/?class=small-4")
  _ = teach_class(tab, "0000 0000 0000 0000")
  tab.click("All 3 classes")
  expect tab.texts(css(".count")) == ["12 of 12", "12 of 12", "12 of 12", "12 of 12"]
  tab.visit("/")
  expect tab.texts(css(".loss")) == []
}
