// Plays on the page while the browser's storage fills up, and has room again.
import test_tabs { BrowserTab, css, open_tab, wait }
import ./teacher { all_right, question, spans, teach_class }

with test_tabs

fn is_warned(tab: BrowserTab) -> Bool {
  tab.screen().replace("’", "'").contains("couldn't be saved")
}

// What "Clear my marks" asks after a reload.
fn question_on_return(tab: BrowserTab) -> List<Text> {
  tab.visit("/")
  tab.click("Clear my marks")
  question(tab)
}

// Finishes small-1 with no room, dismisses the warning, and stops at the report.
fn fail_to_save() -> BrowserTab {
  tab = open_tab("/?class=small-1")
  tab.set_storage_full(true)
  _ = teach_class(tab, all_right)
  expect is_warned(tab)
  tab.click("Dismiss")
  expect not is_warned(tab)
  tab
}

test "each report warns of unsaved marks, whatever was dismissed, until they're saved" {
  set_time_limit(120s)
  tab = fail_to_save()
  _ = teach_class(tab, all_right)
  expect spans(tab) == ["This class", "All 2 classes"] and is_warned(tab)

  tab.set_storage_full(false)
  _ = teach_class(tab, all_right)
  expect spans(tab) == ["This class", "All 3 classes"] and not is_warned(tab)
  expect question_on_return(tab) == ["Clear the marks of 3 classes?"]
}
