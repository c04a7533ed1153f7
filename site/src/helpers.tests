// A test's clock starts just after 09:00.
import test_tabs { BrowserTab, css, open_tab, wait }

pub const changed_notice = "That wasn’t done, because the book has changed in another tab."

pub fn open_until(closing: Str) -> BrowserTab {
  tab = open_tab("/")
  tab.type("The window closes at", closing)
  tab.click("Begin tonight’s tally")
  tab
}

pub fn text_of(tab: BrowserTab, selector: Str) -> Text { tab.texts(css(selector)).join(" | ") }

pub fn verdict(tab: BrowserTab) -> Text { text_of(tab, ".verdict > *") }

// The time left, the moment to turn back and the reserve.
pub fn figures(tab: BrowserTab) -> Text { text_of(tab, ".figures dd") }

pub fn patch(tab: BrowserTab, name: Str, took: Duration, result: Str = "Passed") {
  tab.click("Start {name}")
  wait(took)
  tab.click("{result}: {name}")
}
