// The question that comes before a window of more than 12 hours.
import test_tabs { BrowserTab, open_tab, wait }
import ./helpers { figures, open_until, text_of }

with test_tabs

const yes = "Yes, it’s that long"
const no = "No, go back"

fn question(tab: BrowserTab) -> Text { text_of(tab, "dialog h2") }

test "a night of 12 hours begins at once" {
  tab = open_until("21:00")
  expect question(tab) == ""
  expect figures(tab) == "12 h | 21:00 | 0 min"
}

test "a longer night begins only after a yes" {
  tab = open_until("21:01")
  expect question(tab) == "Make the window 12 h 1 min long?"
  expect text_of(tab, "dialog p") == "It would run from 09:00 until 21:01."
  tab.click(no)
  expect figures(tab) == ""
  expect tab.value("The window closes at") == "21:01"
  tab.click("Begin tonight’s tally")
  tab.click(yes)
  expect figures(tab) == "12 h 1 min | 21:01 | 0 min"
}

test "moving the closing time to the opening time gives a whole day only after a yes" {
  tab = open_until("10:00")
  wait(6m)
  tab.click("Plan")
  tab.type("Closes at", "09:00")
  tab.click("Change")
  expect figures(tab) == "54 min | 10:00 | 0 min"
  expect question(tab) == "Make the window 24 h long?"
  tab.click(no)
  expect figures(tab) == "54 min | 10:00 | 0 min"
  tab.click("Change")
  tab.click(yes)
  expect figures(tab) == "23 h 54 min | 09:00 | 0 min"
  tab.reload()
  expect question(tab) == ""
  expect figures(tab) == "23 h 54 min | 09:00 | 0 min"
}
