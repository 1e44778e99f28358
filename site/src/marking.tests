import test_tabs { css, open_tab, wait }
import ./helpers/page { bars }
import ./helpers/saves { saved_classes }
import ./helpers/teacher { all_right, follow_link, keys_for_417, press_keys }

with test_tabs

test "a class that's left during its last verdict keeps its marks, its report and its link" {
  set_time_limit(120s)
  tab = follow_link("small-417").tab
  press_keys(tab, "4331 4234 4421 212")
  tab.press("1")
  for _ in 0..2 {
    tab.reload()
    tab.click("See your report")
    expect tab.texts(css("h1")) == ["You got 15 of 16 calls right."]
    expect bars(tab) == ["3 of 4", "4 of 4", "4 of 4", "4 of 4"]
  }

  wait(1s)
  tab.click("Challenge a friend")
  expect tab.copied()?.ends_with("/?class=small-417") == true

  follow_link("small-1").answer(all_right)
  tab.click("All 2 classes")
  expect bars(tab) == ["7 of 8", "8 of 8", "8 of 8", "8 of 8"]
}

type WayOut = reload | close | staff_room

test "however and whenever a finished class is left, it counts once and its report waits" {
  set_time_limit(120s)

  // The report takes the last verdict's place after 1.2 seconds.
  (way_out, delay) = each<(WayOut, Duration)>(
    (:reload, 0s),
    (:reload, 1199ms),
    (:reload, 5s),
    (:close, 0s),
    (:close, 1199ms),
    (:close, 5s),
    (:staff_room, 0s),
    (:staff_room, 1s),
  )
  leaving = follow_link("small-417").tab
  press_keys(leaving, "4331 4234 4421 212")
  expect saved_classes(leaving) == []
  leaving.press("4")
  expect saved_classes(leaving) == [417]

  wait(delay)
  match way_out {
    :reload => leaving.reload()
    :close => leaving.close()
    :staff_room => leaving.click("Staff room")
  }

  tab = open_tab("/?class=large-52", browser: "own")
  expect tab.texts(css(".kept button")) == ["See your report"]
  tab.click("See your report")
  expect tab.texts(css("h1")) == ["You got 16 of 16 calls right."]
  expect saved_classes(tab) == [417] and tab.browser_messages() == []
}

test "a kept report whose marks weren't saved counts when the page is next opened" {
  tab = follow_link("small-417").tab
  press_keys(tab, keys_for_417)
  tab.store(:local, "career", none)
  tab.reload()
  expect saved_classes(tab) == [417]
}
