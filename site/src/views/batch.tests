import test_tabs { BrowserTab, css, open_tab }
import ../helpers { text_of }

with test_tabs

fn own_batch() -> BrowserTab {
  tab = open_tab("/")
  tab.click("Clear")
  tab.click("Discard this batch")
  tab.click("Add servers")
  tab.type("Names, one to a line", "ash\nbirch, cedar\n")
  tab.type("Minutes to patch", "25")
  tab.click("Add 3 servers")
  tab
}

test "a batch is pasted in, edited and put in order, and the night follows it" {
  tab = own_batch()
  tab.click("Edit birch")
  tab.type("Name", " beech ")
  tab.type("Minutes to roll back", "8")
  tab.click("Save")
  tab.click("Edit cedar")
  tab.click("Remove")
  tab.press_in(css(".batch li:first-child button:not(.entry)"), "space")
  tab.press("down")
  tab.press("space")
  tab.reload()

  expect text_of(tab, ".batch .name") == "beech | ash"
  expect text_of(tab, ".batch .minutes") == "25 · 8 | 25 · 5"
  expect text_of(tab, ".totals") == "In all, 50 min to patch and 13 min to roll back."
  tab.click("Begin tonight’s tally")
  tab.click("Yes, it’s that long")
  expect tab.is_enabled("Start beech")
}

test "a form with a mistake says what it is, and can't be sent" {
  tab = own_batch()
  tab.click("Add servers")
  expect tab.is_disabled("Add")
  for (typed, problem) in [
    ("oak, Ash", "Ash is already in the batch."),
    ("oak, OAK", "OAK is listed twice."),
  ] {
    tab.type("Names, one to a line", typed)
    expect text_of(tab, ".problem") == problem and tab.is_disabled("Add 2 servers")
  }

  tab.click("Cancel")
  tab.click("Edit ash")
  for minutes in ["", "0", "-4", "2.5", "1441"] {
    tab.type("Minutes to roll back", minutes)
    expect text_of(tab, ".problem") == "Give whole minutes, from 1 to 1440."
    expect tab.is_disabled("Save")
  }

  tab.type("Name", " ")
  expect text_of(tab, ".problem") == "It needs a name."
  tab.type("Name", "a".repeat(254))
  expect text_of(tab, ".problem") == "That’s too long for a name."
  tab.press("escape")
  expect text_of(tab, ".batch .name") == "ash | birch | cedar"
}

test "a list that's pasted from a wiki or an export adds no nameless server, and none twice" {
  tab = own_batch()
  tab.click("Add servers")
  for (typed, problem) in [
    ("ash\u{a0}", "ash is already in the batch."),
    ("\u{feff}birch", "birch is already in the batch."),
    ("zürich, ZÜRICH", "ZÜRICH is listed twice."),
  ] {
    tab.type("Names, one to a line", typed)
    expect text_of(tab, ".problem") == problem
  }

  tab.type("Names, one to a line", "zürich\n\u{a0}\n")
  tab.click("Add")
  tab.click("Edit ash")
  for (typed, problem) in [
    ("\u{a0}", "It needs a name."),
    ("ZÜRICH\u{a0}", "ZÜRICH is already in the batch."),
  ] {
    tab.type("Name", typed)
    expect text_of(tab, ".problem") == problem and tab.is_disabled("Save")
  }
}

test "the sample replaces her batch only if she agrees" {
  tab = own_batch()
  tab.click("Use sample")
  tab.click("Cancel")
  expect tab.count(css(".batch .name")) == 3
  tab.click("Use sample")
  tab.click("Discard this batch")
  expect tab.count(css(".batch .name")) == 12
}

test "a night can't begin with no servers" {
  tab = open_tab("/")
  tab.click("Clear")
  tab.click("Discard this batch")
  expect text_of(tab, ".prospect") == "Add a server to begin."
  expect tab.is_disabled("Begin tonight’s tally") and tab.is_disabled("Practice on a fast clock")
}

test "the title page says what's missing, and the sample fills a blank batch with no question" {
  tab = open_tab("/")
  tab.type("The window closes at", "")
  expect text_of(tab, ".prospect") == "Give a closing time to begin."
  for button in ["Clear", "Discard this batch"] { tab.click(button) }
  expect text_of(tab, ".totals") == "A blank page. Add your own servers, or bring back the sample."
  tab.click("Use sample")
  expect not tab.is_visible("Discard this batch")
  expect text_of(tab, ".totals") == "In all, 1 h 41 min to patch and 50 min to roll back."
}
