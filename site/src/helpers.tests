// A test's clock starts just after 09:00.
import test_tabs { BrowserTab, css, open_tab, wait }

pub const changed_notice = "That wasn’t done, because the book has changed in another tab."
pub const list_box = "Servers, one to a line"

pub fn open_until(closing: Str) -> BrowserTab {
  tab = open_tab("/")
  tab.type("The window closes at", closing)
  tab.click("Begin tonight’s tally")
  tab
}

// It's then 02:00, and stays so.
pub fn paused_practice() -> BrowserTab {
  tab = open_tab("/")
  for button in ["Practice on a fast clock", "Pause"] { tab.click(button) }
  tab
}

// In a paused practice, web-01 and web-02 have passed, and web-03 has failed.
pub fn two_passed_one_failed() -> BrowserTab {
  tab = paused_practice()
  for name in ["web-01", "web-02"] { tap_in_list(tab, name, "Passed") }
  tap_in_list(tab, "web-03", "Failed")
  tab
}

// In a paused practice, web-01 has started, and its pass and web-02's start are undone.
pub fn two_undone() -> BrowserTab {
  tab = paused_practice()
  for button in ["Start web-01", "Passed: web-01", "Start web-02", "Undo", "Undo"] {
    wait(1s)
    tab.click(button)
  }

  tab
}

pub fn text_of(tab: BrowserTab, selector: Str) -> Text { tab.texts(css(selector)).join(" | ") }

pub fn verdict(tab: BrowserTab) -> Text { text_of(tab, ".verdict > *") }

// The time left, the moment to turn back and the reserve.
pub fn figures(tab: BrowserTab) -> Text { text_of(tab, ".figures dd") }

pub fn patch(tab: BrowserTab, name: Str, took: Duration, result: Str = "Passed") {
  tab.click("Start {name}")
  wait(took)
  tab.click("{result}: {name}")
}

// It's then 09:18, and the reserve is 9 minutes.
pub fn patch_three(closing: Str, last_result: Str = "Passed") -> BrowserTab {
  tab = open_until(closing)
  for name in ["web-01", "web-02"] { patch(tab, name, 6m) }
  patch(tab, "web-03", 6m, result: last_result)
  tab
}

// A server's row in the Servers list, which opens its sheet.
pub fn row_of(name: Str) -> Text { css(".servers [aria-label^='{name},']") }

// The sum and the Start button on a server's sheet.
pub fn sheet(tab: BrowserTab, name: Str) -> Text {
  tab.click(row_of(name))
  shown = text_of(tab, "dialog .sum, dialog .primary")
  tab.click("Close")
  shown
}

pub fn tap_in_list(tab: BrowserTab, name: Str, button: Str) {
  tab.click(row_of(name))
  tab.click(css("dialog [aria-label='{button}: {name}']"))
}

pub fn card(tab: BrowserTab) -> Text { text_of(tab, ".slip header > *, .elapsed") }

// The tap that Redo would put back, and the one that Undo would take back.
pub fn undo_bar(tab: BrowserTab) -> Text { text_of(tab, ".to-redo, .undo-bar p") }

pub fn copied_log(tab: BrowserTab) -> Text {
  tab.click(css("#second-page button", text: "Copy the log"))
  tab.copied() else panic("the log is copied")
}

pub fn saved_book(tab: BrowserTab) -> Text {
  tab.stored(:unsent, "book") else panic("the book is saved")
}
