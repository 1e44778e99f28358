import test_tabs { css, open_tab }

test "the page draws a class" with test_tabs {
  tab = open_tab("/")
  expect tab.count(css(".face")) == 8 and tab.count(css(".eye")) == 16
}
