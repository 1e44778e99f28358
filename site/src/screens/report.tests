import test_tabs { css, open_tab, role }
import ../teacher { learn_class, teach_class }

with test_tabs

// By initials, the calls go: IF UF IS US, US IS UF IF, UF IF US IS, IS US IF UF.
test "the chart compares upright with upside down for both kinds of visitor" {
  tab = open_tab("/")
  _ = teach_class(tab, "1021 1200 0001 1000")
  expect tab.texts(css("h1")) == ["You got 9 of 16 calls right."]
  expect tab.texts(css(".by-features text"))
    == ["Different nose or mouth", "upright", "100%", "4 of 4", "upside down", "75%", "3 of 4"]
  expect tab.texts(css(".by-spacing text"))
    == ["Different spacing", "upright", "50%", "2 of 4", "upside down", "0%", "0 of 4"]
  expect tab.texts(css(".finding")) == ["Upside down, you lost the most on spacing."]

  bars = [
    ".by-features .upright",
    ".by-features .inverted",
    ".by-spacing .upright",
    ".by-spacing .inverted",
  ]
  expect bars.filter_map(bar => tab.attribute(css("{bar} rect"), "height"))
    == ["200", "150", "100", "0"]
  expect bars.filter_map(bar => tab.attribute(css("{bar} rect"), "y")) == ["30", "80", "130", "230"]
  expect tab.attribute(css(".guessing"), "d") == "M8 180 H432"
}

test "another class starts afresh, and the marks add up across a reload" {
  set_time_limit(120s)
  tab = open_tab("/")
  _ = teach_class(tab, "0000 0000 0000 0000")
  expect tab.count(role(:tab)) == 0
  _ = teach_class(tab, "1111 1111 1111 1111")
  expect tab.texts(css("h1")) == ["You got 0 of 16 calls right."]

  tab.reload()
  _ = teach_class(tab, "1021 1200 0001 1000")
  expect tab.texts(css(".count")) == ["4 of 4", "3 of 4", "2 of 4", "0 of 4"]
  tab.click("All 3 classes")
  expect tab.texts(css(".count")) == ["8 of 12", "7 of 12", "6 of 12", "4 of 12"]
  expect tab.texts(css(".percent")) == ["67%", "58%", "50%", "33%"]
}

test "the report comes even if the storage is damaged and full" {
  tab = open_tab("/")
  tab.store(:local, "career", "chalk dust")
  tab.set_storage_full(true)
  _ = teach_class(tab, "0000 0000 0000 0000")
  expect tab.texts(css("h1")) == ["You got 16 of 16 calls right."]
}

test "a class of six is marked out of six, and is followed by another of six" {
  tab = open_tab("/")
  tab.click("6 pupils")
  _ = teach_class(tab, "100000 000000 000000 000000")
  expect tab.texts(css(".count")) == ["6 of 6", "5 of 6", "6 of 6", "6 of 6"]
  tab.click("Teach another class")
  expect tab.is_visible("Pupil 1 of 6")
}

test "tabs that play at the same time each keep their marks, but a class counts only once" {
  set_time_limit(120s)
  teachers = [1, 1, 2].map(number => {
    tab = open_tab("/?class=small-{number}")
    tab.click("Meet the class")
    learn_class(tab)
  })

  for _ in 0..16 {
    teachers[0].answer("0")
    teachers[1].answer("0")
    teachers[2].answer("1")
  }

  teachers[0].tab.click("All 2 classes")
  expect teachers[0].tab.texts(css(".count")) == ["4 of 8", "4 of 8", "4 of 8", "4 of 8"]
}
