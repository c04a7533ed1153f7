import test_tabs { css, open_tab, wait }
import ../helpers { figures, open_until, patch, saved_book, text_of, verdict }

with test_tabs

test "a start adds to the reserve, and a slow pass lengthens the next estimate" {
  tab = open_until("10:00")
  expect text_of(tab, ".sum") == "6 patching + 3 rollback + 0 reserve = 9 needed ≤ 60 min left"
  tab.click("Start web-01")
  expect figures(tab) == "1 h | 09:57 | 3 min"
  expect verdict(tab)
    == "One more after this. | At this pace, there’s time for 5 of the 11 waiting."
  wait(9m)
  expect text_of(tab, ".elapsed.over") == "9 min gone, of about 6"
  tab.click("Passed: web-01")
  expect text_of(tab, ".slip header > *") == "Next | start by 09:45 | web-02"
  expect text_of(tab, ".sum") == "9 patching + 3 rollback + 3 reserve = 15 needed ≤ 51 min left"
}

test "a server is offered until its last second, and then a shorter one, and then none" {
  tab = open_until("09:10")
  wait(1m)
  expect tab.is_enabled("Start web-01")
  wait(1s)
  tab.click("Move on to cache-01")
  expect text_of(tab, ".slip header > *") == "Next that fits | start by 09:03 | cache-01"
  wait(3m)
  expect text_of(tab, ".slip h3") == "bastion"
  expect text_of(tab, ".sum") == "4 patching + 2 rollback + 0 reserve = 6 needed > 5 min left"
  expect tab.is_disabled("Can’t start: 1 min short")
}

test "the card keeps a server that has stopped fitting, until she puts the next one on it" {
  tab = open_until("09:10")
  wait(1m)
  expect tab.is_enabled("Start web-01") and text_of(tab, ".move-on") == ""
  wait(1s)
  expect text_of(tab, ".slip header > *") == "Was next | no longer fits | web-01"
  expect tab.is_disabled("Can’t start: 1 min short")
  tab.click("Move on to cache-01")
  expect text_of(tab, ".slip header > *") == "Next that fits | start by 09:03 | cache-01"
  expect tab.is_enabled("Start cache-01") and text_of(tab, ".move-on") == ""
  expect text_of(tab, ".undo-bar p") == "Nothing tapped yet"
  wait(2m)
  expect text_of(tab, ".slip h3") == "cache-01" and tab.is_disabled("Can’t start: 1 min short")
  expect text_of(tab, ".move-on") == "Move on to bastion"
  wait(1m)
  expect text_of(tab, ".verdict h2") == "No more will fit." and text_of(tab, ".move-on") == ""
}

test "a tap where Start is, a second too late, starts nothing" {
  tab = open_until("09:10")
  tab.resize(390, 800)
  wait(1m)
  tab.hover("Start web-01")
  start = tab.bounding_box("Start web-01")
  wait(1s)
  tab.pointer_down()
  tab.pointer_up()
  expect text_of(tab, ".undo-bar p") == "Nothing tapped yet"
  expect text_of(tab, ".slip h3") == "web-01"
  expect tab.bounding_box("Move on to cache-01").y > start.y + start.height + 16.0
}

test "a server that stops fitting under her finger isn't swapped for another" {
  tab = open_until("09:10")
  wait(1m + 900ms)
  tab.finger_down("Start web-01", 10.0, 10.0)
  wait(150ms)
  expect tab.is_disabled("Can’t start: 1 min short")
  tab.finger_up()
  expect text_of(tab, ".undo-bar p") == "Nothing tapped yet"
  tab.tap("Move on to cache-01")
  tab.tap("Start cache-01")
  expect text_of(tab, ".undo-bar p") == "cache-01 started at 09:01"
}

test "a server that another tab takes off the card under her finger isn't swapped for another" {
  other = open_until("10:00")
  wait(1m)
  other.click("Plan")
  other.type("Closes at", "09:09")
  tab = open_tab("/")
  tab.finger_down("Start web-01", 10.0, 10.0)
  other.click("Change")
  expect tab.is_visible("Start cache-01")
  tab.finger_up()
  expect text_of(tab, ".undo-bar p") == "Nothing tapped yet"
  expect tab.is_visible("That server can’t be started now.")
  tab.tap("Start cache-01")
  expect text_of(tab, ".undo-bar p") == "cache-01 started at 09:01"
}

test "the card chooses afresh after a tap, an undo, an edit or a reload, and after nothing else" {
  (steps, card) = each(
    ("Rolled back: bastion", "web-02"),
    ("Undo", "web-02"),
    ("Plan, Edit mail-01, Remove", "web-02"),
    ("reload", "web-02"),
    ("15×, Plan, Edit mail-01, Cancel, End practice, Keep it open", "web-01"),
  )
  tab = open_tab("/")
  tab.type("The window closes at", "02:20")
  tab.click("Edit web-01")
  tab.type("Minutes to patch", "15")
  tab.click("Save")
  for button in [
    "Practice on a fast clock",
    "Pause",
    "bastion, another night",
    "Failed: bastion",
    "+5 min",
  ] {
    tab.click(button)
  }

  expect text_of(tab, ".slip h3") == "web-01" and tab.is_disabled("Can’t start: 5 min short")
  for step in steps.split_text(", ") {
    if step == "reload" { tab.reload() } else { tab.click(step) }
  }

  expect text_of(tab, ".slip h3") == card
}

test "the list starts a server that fits while the card keeps one that doesn't" {
  tab = open_until("09:10")
  wait(61s)
  tab.click("bastion, another night")
  tab.click("Start bastion")
  expect text_of(tab, ".undo-bar p") == "bastion started at 09:01"
  expect text_of(tab, ".move-on") == ""
}

test "moving on twice by the keyboard starts nothing" {
  tab = open_until("09:10")
  wait(61s)
  tab.press_in("Move on to cache-01", "enter")
  tab.press("enter")
  expect tab.is_enabled("Start cache-01")
}

test "a failed server holds its share until it's rolled back" {
  tab = open_until("10:00")
  patch(tab, "web-01", 1m, result: "Failed")
  patch(tab, "web-02", 6m)
  expect text_of(tab, ".failure p") == "web-01 failed, and still holds 3 min of the reserve."
  expect figures(tab) == "53 min | 09:54 | 6 min"
  tab.click("Rolled back: web-01")
  expect figures(tab) == "53 min | 09:57 | 3 min"
}

test "a patch that overruns is warned of, and its result is taken after closing" {
  tab = open_until("09:10")
  tab.click("Start web-01")
  expect text_of(tab, ".verdict h2") == "Make this the last."
  wait(8m + 1s)
  expect verdict(tab) == "Past turning back. | A full rollback from now would end 2 min late."
  wait(2m)
  tab.click("Failed: web-01")
  expect verdict(tab) == "The window has closed. | 0 of 12 passed. 1 failed, not rolled back."
}

test "undo restores the tally, even after a reload, and the clock goes on" {
  tab = open_until("10:00")
  patch(tab, "web-01", 2m)
  wait(1m)
  tab.reload()
  expect text_of(tab, ".undo-bar p") == "web-01 passed at 09:02"
  tab.click("Undo")
  expect text_of(tab, ".elapsed") == "3 min gone, of about 6"
  tab.click("Undo")
  expect figures(tab) == "57 min | 10:00 | 0 min"
  expect text_of(tab, ".clock") == "09:03:00"
  expect tab.is_disabled("Undo")
}

test "a double tap on Undo takes back one tap" {
  tab = open_until("10:00")
  patch(tab, "web-01", 1m)
  tab.double_click("Undo")
  expect text_of(tab, ".undo-bar p") == "web-01 started at 09:00"
}

test "two tabs keep one tally" {
  first = open_until("10:00")
  second = open_tab("/")
  first.click("Start web-01")
  second.click("Passed: web-01")
  first.click("Start web-02")
  expect figures(second) == "1 h | 09:54 | 6 min"
}

test "a tab that has missed another's tap neither repeats nor undoes it" {
  tab = open_until("10:00")
  patch(tab, "web-01", 1m)
  tab.click("Start web-02")
  elsewhere = saved_book(tab)
  for stale_button in ["Start web-02", "Undo"] {
    tab.click("Undo")
    tab.store(:unsent, "book", elsewhere, is_heard: false)
    tab.click(stale_button)
    expect saved_book(tab) == elsewhere
    expect text_of(tab, ".undo-bar p") == "web-02 started at 09:01"
  }

  expect tab.is_visible("That server can’t be started now.")
}

test "a patch's progress is measured against tonight's pace" {
  tab = open_until("10:00")
  for name in ["web-01", "web-02", "web-03"] { patch(tab, name, 3m) }
  tab.click("Start api-01")
  wait(1m)
  expect text_of(tab, ".slip header > *") == "Patching | since 09:09 | api-01"
  expect text_of(tab, ".elapsed") == "1 min gone, of about 4"
  expect tab.attribute(css(".track div"), "style")?.contains("25%") == true
}

test "the shortest server left is the shortest with its rollback" {
  tab = open_until("09:05")
  tab.click("Plan")
  tab.click("Edit bastion")
  tab.type("Minutes to roll back", "9")
  tab.click("Save")
  expect text_of(tab, ".slip h3") == "cache-01"
}

test "a patch that's running long slows the pace before its result is tapped" {
  tab = open_until("09:29")
  tab.click("Start web-01")
  wait(15m)
  expect verdict(tab) == "Make this the last. | That leaves 11 servers for another night."
  expect text_of(tab, ".pace") == "Tonight’s pace: 150% over plan, from 1 patch."
  expect text_of(tab, ".elapsed.over") == "15 min gone, of about 6"
  tab.click("web-02, another night")
  expect text_of(tab, ".sum") == "15 patching + 3 rollback + 3 reserve = 21 needed > 14 min left"
}
