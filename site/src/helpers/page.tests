// The page's words, and ways to read it back, that several files of tests need.
import test_tabs { BrowserTab, css, open_tab }

pub const invited = "A friend has sent you this class."
pub const already_met = "You’ve met that class. Here’s a new one."
pub const damaged_link = "That link is damaged. Here’s a new class."
pub const marks_cleared = "Your marks have been cleared."
pub const lost_marks = "Some saved marks couldn’t be read."
pub const lost_lesson = "Your saved lesson couldn’t be read, so it’s been dropped."

// What an open dialog asks.
pub fn question(tab: BrowserTab) -> List<Text> { tab.texts(css("dialog h2")) }

// What the report offers to chart. That's nothing if it has no totals.
pub fn spans(tab: BrowserTab) -> List<Text> { tab.texts(css(".marks [role=tab]")) }

// The chart's counts: upright and upside down for nose or mouth, and then the same for spacing.
pub fn bars(tab: BrowserTab) -> List<Text> { tab.texts(css(".count")) }

// Whether the tab says that it has marks which couldn't be saved.
pub fn is_warned(tab: BrowserTab) -> Bool { tab.screen().contains("couldn’t be saved") }

// Whether the welcome screen shows, with nothing to clear, no report waiting and no warning.
pub fn is_afresh(tab: BrowserTab) -> Bool {
  tab.is_visible("Dear Substitute,")
    and not tab.is_visible("Clear my marks")
    and not tab.is_visible("See your report")
    and tab.texts(css(".loss")) == []
}

// Whether a link to this class is turned away, in a new tab.
pub fn is_met(code: Str) -> Bool {
  open_tab("/?class={code}").texts(css(".invitation")) == [already_met]
}
