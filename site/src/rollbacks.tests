// Whole nights with the sample batch, in which she times her rollbacks.
import test_tabs { css, wait }
import ./helpers {
  card, copied_log, figures, open_until, patch_three, sheet, tap_in_list, text_of, verdict,
}

with test_tabs

test "a rollback takes the card, has no stroke, and is logged with its time" {
  tab = patch_three("10:00")
  tap_in_list(tab, "web-03", "Begin rollback")
  wait(2m)
  tab.reload()
  expect card(tab) == "Rolling back | since 09:18 | web-03 | 2 min gone, of about 3"
  expect text_of(tab, ".tally dt") == "2 passed"
  expect text_of(tab, ".undo-bar p") == "web-03 began rolling back at 09:18"
  tab.click("web-03, rolling back")
  expect tab.is_visible("It is rolling back, and holds 3 min of the reserve.")
  expect text_of(tab, "dialog .begin-rollback, dialog .result") == "Passed | Failed | Rolled back"
  tab.click("Close")
  tab.click("api-01, should fit")
  expect text_of(tab, ".caution")
    == "A rollback is still under way, and this sum counts its whole estimate."
  expect tab.is_enabled("Start api-01")
  tab.click("Close")
  wait(1m)
  tab.click("Rolled back: web-03")
  expect text_of(tab, ".tally dt") == "2 passed | 1 rolled back"
  expect copied_log(tab)
    .ends_with("09:18 web-03 began rolling back\n09:21 web-03 rolled back after 3 min")
}

test "Begin rollback is beside every Rolled back of a touched server, even after closing" {
  (opener, place) =
    each(("Servers", ".failure"), ("Way back", ".way-back"), ("web-03, failed", "dialog"))
  tab = patch_three("09:30", last_result: "Failed")
  wait(12m)
  tab.click(opener)
  tab.click(css("{place} [aria-label='Begin rollback: web-03']"))
  expect verdict(tab) == "The window has closed. | 2 of 12 passed. 1 rolling back."
  expect not tab.is_visible("And so to bed.")
  tab.click(css(".slip .rolled_back"))
  expect tab.is_visible("And so to bed.")
}

test "a server that's waiting or rolled back has no rollback to begin" {
  tab = open_until("10:00")
  tap_in_list(tab, "web-01", "Rolled back")
  tab.click(each("web-01, rolled back", "web-02, should fit"))
  expect tab.count(css(".begin-rollback")) == 0
}

test "a running patch whose rollback begins counts as a failure, and Failed abandons the rollback" {
  tab = open_until("10:05")
  tab.click("Start web-01")
  wait(12m)
  tap_in_list(tab, "web-01", "Begin rollback")
  expect sheet(tab, "web-02").starts_with("12 patching + 3 rollback + 3 reserve = 18 needed")
  wait(10m)
  tab.click("Failed: web-01")
  expect figures(tab) == "43 min | 10:02 | 3 min"
  expect sheet(tab, "web-02").starts_with("12 patching + 3 rollback + 3 reserve = 18 needed")
  expect tab.is_enabled("Begin rollback: web-01")
  expect copied_log(tab)
    .ends_with("09:12 web-01 began rolling back after 12 min of patching\n09:22 web-01 failed")
}
