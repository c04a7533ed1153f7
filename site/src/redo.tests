// Whole nights with the sample batch, in which she undoes too much.
import test_tabs { css, open_tab, wait }
import ./helpers {
  card, copied_log, figures, open_until, patch, patch_three, saved_book, text_of, two_undone,
  undo_bar, verdict,
}

with test_tabs

test "Redo puts a running patch back in the reserve, although it no longer fits" {
  tab = open_until("09:40")
  patch(tab, "web-01", 6m)
  tab.click("db-primary, another night")
  tab.click("Start db-primary")
  expect not tab.is_visible("Redo")
  wait(10m)
  tab.click("Undo")
  expect figures(tab) == "24 min | 09:37 | 3 min"
  wait(1m)
  tab.click("Redo")
  expect card(tab) == "Patching | since 09:06 | db-primary | 11 min gone, of about 18"
  expect text_of(tab, ".clock, .verdict h2") == "09:17:00 | Make this the last."
  expect figures(tab) == "23 min | 09:27 | 13 min"
  expect copied_log(tab).ends_with(
    "\n\n09:00 web-01 started\n09:06 web-01 passed after 6 min\n09:06 db-primary started"
  )
}

test "several Undos are redone in turn after a reload, until she taps or moves the closing time" {
  set_time_limit(120s)
  tab = patch_three("10:00")
  log = copied_log(tab)
  wait(2m)
  for _ in 0..2 { tab.click("Undo") }
  tab.reload()
  expect figures(tab) == "40 min | 09:54 | 6 min"
  tab.click("Redo")
  expect card(tab) == "Patching | since 09:12 | web-03 | 8 min gone, of about 6"
  tab.click("Redo")
  expect copied_log(tab) == log and not tab.is_visible("Redo")
  for button in ["Undo", "Failed: web-03"] { tab.click(button) }
  expect not tab.is_visible("Redo")
  for button in ["Undo", "Plan"] { tab.click(button) }
  tab.type("Closes at", "10:05")
  expect tab.is_visible("Redo")
  tab.click("Change")
  expect not tab.is_visible("Redo")
}

test "Redo's offer ends with a change to the batch or with the night, and not if nothing changes" {
  set_time_limit(120s)
  (steps, is_offered) = each(
    ("Plan, Edit mail-01, Remove", false),
    ("End practice, Clear the tally, Practice on a fast clock", false),
    ("Plan, Edit mail-01, Save", true),
    ("Plan, Edit as a list, Save", true),
    ("+5 min, 15×, End practice, Keep it open", true),
  )
  tab = two_undone()
  for step in steps.split_text(", ") { tab.click(step) }
  expect tab.is_visible("Redo") == is_offered
}

test "Redo in a tab that has missed another's change puts back the tap that it offered, or nothing" {
  other_tap = each("Undo", "Redo", "Failed: web-01", "+5 min")
  tab = two_undone()
  before = saved_book(tab)
  tab.click(other_tap)
  elsewhere = saved_book(tab)
  tab.store(:unsent, "book", before)
  tab.store(:unsent, "book", elsewhere, is_heard: false)
  expect undo_bar(tab) == "Undone: web-01 passed at 02:00 | web-01 started at 02:00"
  tab.click("Redo")
  if other_tap == "+5 min" {
    expect text_of(tab, ".clock, .undo-bar p") == "02:05 | web-01 passed at 02:00"
  } else {
    expect saved_book(tab) == elsewhere
  }
}

test "Redo doesn't put back a tap that another tab offers in the middle of her press" {
  other = two_undone()
  tab = open_tab("/")
  tab.finger_down("Redo", 10.0, 10.0)
  other.click("Redo")
  tab.finger_up()
  expect undo_bar(tab) == "Undone: web-02 started at 02:00 | web-01 passed at 02:00"
  wait(1s)
  tab.tap("Redo")
  expect undo_bar(other) == "web-02 started at 02:00"
}

test "a save whose undone taps don't follow from the rest is owned up to" {
  (sound, damaged) = each((`"server":1`, `"server":99`), (`"was":"started"`, `"was":"failed"`))
  tab = two_undone()
  saved_text = saved_book(tab)
  expect saved_text.contains(sound)
  tab.store(:unsent, "book", saved_text.replace(sound, damaged))
  tab.reload()
  expect tab.has_text(css("main"), "couldn’t be read")
}

test "Turn back is undone and redone with its own time, and the way back says which stands" {
  set_time_limit(120s)
  tab = patch_three("10:00")
  tab.click("Way back")
  expect text_of(tab, ".chapter > p") == "If you have to turn back: newest first, one at a time."
  tab.click("Turn back")
  wait(2m)
  tab.click("Undo")
  expect text_of(tab, ".verdict h2, .to-redo") == "One more fits. | Undone: Turned back at 09:18"
  wait(1m)
  tab.click("Redo")
  expect verdict(tab) == "Turning back. | On time, with 30 min to spare."
  expect text_of(tab, ".turn-back > *") == "Back by | 09:30"
  expect text_of(tab, ".chapter > p") == "Newest first, one at a time."
  expect copied_log(tab).ends_with("\n09:18 Turned back")
}

test "adding servers ends Redo's offer, and a name that's refused doesn't" {
  tab = open_until("10:00")
  patch(tab, "web-01", 6m)
  for button in ["Undo", "Plan", "Add servers"] { tab.click(button) }
  tab.type("Names, one to a line", "WEB-02")
  expect text_of(tab, ".problem") == "WEB-02 is already in the batch."
  tab.click("Cancel")
  expect tab.is_visible("Redo")
  tab.click("Add servers")
  tab.type("Names, one to a line", "dns-01, dns-02")
  tab.click("Add 2 servers")
  expect not tab.is_visible("Redo")
  expect card(tab) == "Patching | since 09:00 | web-01 | 6 min gone, of about 6"
  expect text_of(tab, ".totals") == "In all, 2 h 1 min to patch and 1 h to roll back."
}
