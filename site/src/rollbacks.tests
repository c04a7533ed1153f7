// Whole nights with the sample batch, in which she times her rollbacks.
import test_tabs { BrowserTab, css, wait }
import ./helpers {
  card, copied_log, figures, open_until, patch, patch_three, sheet, tap_in_list, text_of, verdict,
}
import ./rules/sample

with test_tabs

test "a rollback takes the card, has no stroke, and is logged with its time" {
  tab = patch_three("10:00")
  tap_in_list(tab, "web-03", "Begin rollback")
  wait(2m)
  tab.reload()
  expect card(tab) == "Rolling back | since 09:18 | web-03 | 2 min gone, of about 3"
  expect text_of(tab, ".tally dt") == "2 passed"
  expect text_of(tab, ".undo-bar p") == "web-03 began rolling back at 09:18"
  tab.click("web-03, rolling back")
  expect tab.is_visible("It is rolling back, and holds 3 min of the reserve.")
  expect text_of(tab, "dialog .begin-rollback, dialog .result") == "Passed | Failed | Rolled back"
  tab.click("Close")
  tab.click("api-01, should fit")
  expect text_of(tab, ".caution")
    == "A rollback is still under way, and this sum counts its whole estimate."
  expect tab.is_enabled("Start api-01")
  tab.click("Close")
  wait(1m)
  tab.click("Rolled back: web-03")
  expect text_of(tab, ".tally dt") == "2 passed | 1 rolled back"
  expect copied_log(tab)
    .ends_with("09:18 web-03 began rolling back\n09:21 web-03 rolled back after 3 min")
}

test "Begin rollback is beside every Rolled back of a touched server, even after closing" {
  set_time_limit(120s)
  (opener, place) =
    each(("Servers", ".failure"), ("Way back", ".way-back"), ("web-03, failed", "dialog"))
  tab = patch_three("09:30", last_result: "Failed")
  wait(12m)
  tab.click(opener)
  tab.click(css("{place} [aria-label='Begin rollback: web-03']"))
  expect verdict(tab) == "The window has closed. | 2 of 12 passed. 1 rolling back."
  expect not tab.is_visible("And so to bed.")
  tab.click(css(".slip .rolled_back"))
  expect tab.is_visible("And so to bed.")
}

test "a server that's waiting or rolled back has no rollback to begin" {
  tab = open_until("10:00")
  tap_in_list(tab, "web-01", "Rolled back")
  tab.click(each("web-01, rolled back", "web-02, should fit"))
  expect tab.count(css(".begin-rollback")) == 0
}

test "a running patch whose rollback begins counts as a failure, and Failed abandons the rollback" {
  tab = open_until("10:05")
  tab.click("Start web-01")
  wait(12m)
  tap_in_list(tab, "web-01", "Begin rollback")
  expect sheet(tab, "web-02").starts_with("12 patching + 3 rollback + 3 reserve = 18 needed")
  wait(10m)
  expect figures(tab) == "43 min | 10:05 | 3 min"
  tab.click("Failed: web-01")
  expect figures(tab) == "43 min | 10:02 | 3 min"
  expect sheet(tab, "web-02").starts_with("12 patching + 3 rollback + 3 reserve = 18 needed")
  expect tab.is_enabled("Begin rollback: web-01")
  expect copied_log(tab)
    .ends_with("09:12 web-01 began rolling back after 12 min of patching\n09:22 web-01 failed")
}

fn roll_back(tab: BrowserTab, name: Str, took: Duration) {
  tap_in_list(tab, name, "Begin rollback")
  wait(took)
  tab.click("Rolled back: {name}")
}

fn rollback_estimate(tab: BrowserTab, name: Str) -> Int? {
  sheet(tab, name).words().list()[3].to_int()
}

test "a slow rollback lengthens every share" {
  tab = patch_three("09:45", last_result: "Failed")
  roll_back(tab, "web-03", 9m)
  expect text_of(tab, ".pace")
    == "Tonight’s pace: as planned, from 2 patches. Rollbacks are 200% over plan."
  expect figures(tab) == "18 min | 09:27 | 18 min"
  expect sheet(tab, "api-01")
    == "8 patching + 12 rollback + 18 reserve = 38 needed > 18 min left | Can’t start: 20 min short"
  tab.click("web-02, passed")
  expect tab.is_visible("It has passed, and holds 9 min of the reserve.")
  tab.click("Failed: web-02")
  expect text_of(tab, ".failure p") == "web-02 failed, and still holds 9 min of the reserve."
  tab.click("Way back")
  expect text_of(tab, ".way-back p")
    == "web-02 begin by 09:27, takes 9 min | web-01 begin by 09:36, takes 9 min"
  tab.click("Begin rollback: web-01")
  expect text_of(tab, ".elapsed") == "0 min gone, of about 9"
}

test "a rollback that's untimed, abandoned or still running lengthens none" {
  set_time_limit(120s)
  (first, last, sum) = each(
    ("Servers", "Rolled back", "6 reserve = 18 needed ≤ 18 min left | Start api-01"),
    (
      "Begin rollback: web-03",
      "Failed",
      "9 reserve = 21 needed > 18 min left | Can’t start: 3 min short",
    ),
    (
      "Begin rollback: web-03",
      "Passed",
      "9 reserve = 21 needed > 18 min left | Can’t start: 3 min short",
    ),
  )
  tab = patch_three("09:45", last_result: "Failed")
  tab.click(first)
  wait(9m)
  expect rollback_estimate(tab, "api-01") == 4
  tap_in_list(tab, "web-03", last)
  expect text_of(tab, ".pace") == "Tonight’s pace: as planned, from 2 patches."
  expect sheet(tab, "api-01") == "8 patching + 4 rollback + {sum}"
}

test "a rollback slows the pace only if it overran, and counts only from 30 seconds" {
  set_time_limit(120s)
  (took, minutes) = each((4m, 12), (4m + 1s, 13), (29s, 12), (30s, 10))
  tab = patch_three("11:00")
  roll_back(tab, "web-03", 3m + 30s)
  expect rollback_estimate(tab, "cache-01") == 2 and rollback_estimate(tab, "db-primary") == 12
  tap_in_list(tab, "web-02", "Begin rollback")
  expect text_of(tab, ".elapsed") == "0 min gone, of about 4"
  wait(took)
  tab.click("Rolled back: web-02")
  expect rollback_estimate(tab, "db-primary") == minutes
}

test "the rollback pace goes by the plans as they now stand, and so does the ribbon" {
  tab = open_until("10:00")
  tap_in_list(tab, "web-01", "Failed")
  roll_back(tab, "web-01", 6m)
  expect text_of(tab, ".pace")
    == "Going by the plan until a patch has been timed. Rollbacks are 100% over plan."
  expect tab.attribute(css(".next-rollback"), "width") == "36"
  for button in ["Plan", "Edit web-01"] { tab.click(button) }
  tab.type("Minutes to roll back", "6")
  tab.click("Save")
  expect text_of(tab, ".pace") == "Going by the plan until a patch has been timed."
  expect tab.attribute(css(".next-rollback"), "width") == "18"
}

test "while a rollback runs, a server is forecast that can't start until it ends" {
  tab = patch_three("09:33", last_result: "Failed")
  tab.click("Begin rollback: web-03")
  wait(2m)
  expect figures(tab) == "13 min | 09:26 | 9 min"
  expect text_of(tab, ".verdict h2") == "One more after this."
  expect text_of(tab, ".servers [aria-label$='should fit'] .name") == "bastion"
  expect sheet(tab, "bastion")
    == "4 patching + 2 rollback + 9 reserve = 15 needed > 13 min left | Can’t start: 2 min short"
  wait(1m)
  tab.click("Rolled back: web-03")
  expect sheet(tab, "bastion")
    == "4 patching + 2 rollback + 6 reserve = 12 needed ≤ 12 min left | Start bastion"
  tab.click("Start bastion")
  expect text_of(tab, ".undo-bar p") == "bastion started at 09:21"
}

test "the way back lists a running rollback first, and the ribbon's tip follows it" {
  tab = patch_three("10:00")
  for button in ["Way back", "Begin rollback: web-01"] { tab.click(button) }
  wait(1m)
  expect tab.texts(css(".way-back p")) == [
    "web-01 running since 09:18, takes 3 min",
    "web-03 begin by 09:54, takes 3 min",
    "web-02 begin by 09:57, takes 3 min",
  ]

  expect tab.attribute(css(".ribbon"), "transform") == "translate(312)"
}

test "the shortest server left is the shortest at the rollback pace" {
  tab = open_until("09:10")
  for button in ["Plan", "Edit mail-01"] { tab.click(button) }
  tab.type("Minutes to roll back", "1")
  for button in ["Save", "Servers"] { tab.click(button) }
  tap_in_list(tab, "cache-01", "Failed")
  roll_back(tab, "cache-01", 8m)

  // It needs 7 + 4 minutes, and bastion needs 4 + 8.
  expect card(tab) == "The shortest left | doesn’t fit | mail-01"
}

test "with only a rollback running, no more will fit, and there's no last one to make" {
  tab = patch_three("09:30", last_result: "Failed")
  for button in ["Turn back", "Carry on patching", "Begin rollback: web-03"] { tab.click(button) }
  expect text_of(tab, ".verdict h2") == "No more will fit."
}

test "a patch that runs beside a rollback is still the last one" {
  (closing, passed, patching, rolling_back) = each(
    ("09:13", 1, "Make this the last.", "No more will fit."),
    ("12:00", 11, "This is the last one.", "That’s the batch."),
  )
  tab = open_until(closing)
  for plan in sample.plans[..passed] { tap_in_list(tab, plan.name, "Passed") }
  last = sample.plans[passed].name
  tab.click("Start {last}")
  wait(2m)
  tap_in_list(tab, "web-01", "Begin rollback")
  expect text_of(tab, ".verdict h2") == patching
  tap_in_list(tab, last, "Begin rollback")
  expect text_of(tab, ".verdict h2") == rolling_back
}

test "she's told what a hung rollback would cost before she ends it, and the figures stay" {
  set_time_limit(120s)
  tab = patch_three("10:20", last_result: "Failed")
  tab.click("Begin rollback: web-03")
  wait(3m)
  expect text_of(tab, ".verdict:not(.alarming) h2") == "One more after this."
  wait(1s)
  expect text_of(tab, ".verdict.alarming:not(.late) > *")
    == "A rollback is running long. | If it ended now, you’d have 52 min to spare."
  wait(27m - 1s)
  expect text_of(tab, ".verdict.late > *")
    == "A rollback is running long. | If it ended now, you’d be back 28 min late."
  expect figures(tab) == "32 min | 10:14 | 9 min"
  expect sheet(tab, "api-01")
    == "8 patching + 4 rollback + 9 reserve = 21 needed ≤ 32 min left | Start api-01"
  tab.click("Rolled back: web-03")
  expect verdict(tab) == "Past turning back. | A full rollback from now would end 28 min late."
  expect figures(tab) == "32 min | 09:20 | 1 h"
}

test "a rollback that she says ended earlier is untimed, and doesn't cost her the night" {
  set_time_limit(120s)
  tab = patch_three("11:00", last_result: "Failed")
  tab.click("Begin rollback: web-03")
  wait(3m)
  for name in ["api-01", "api-02"] {
    tab.click("{name}, should fit")
    patch(tab, name, 8m)
  }

  tab.click("It ended earlier: web-03")
  for _ in 0..2 {
    expect text_of(tab, ".verdict h2") == "One more fits."
    expect figures(tab) == "1 h 23 min | 10:46 | 14 min"
    expect text_of(tab, ".pace") == "Tonight’s pace: as planned, from 4 patches."
    expect copied_log(tab).ends_with("\n09:37 web-03 rolled back")
    tab.reload()
  }

  tab.click("Undo")
  expect card(tab) == "Rolling back | since 09:18 | web-03 | 19 min gone, of about 3"
  tab.click("Redo")
  expect figures(tab) == "1 h 23 min | 10:46 | 14 min"
  for button in ["Undo", "Rolled back: web-03"] { tab.click(button) }
  expect figures(tab) == "1 h 23 min | 09:32 | 1 h 28 min"
}

test "an overdue rollback takes the place of the last call, and keeps its sentence after closing" {
  set_time_limit(120s)
  tab = patch_three("09:29", last_result: "Failed")
  tab.click("Begin rollback: web-03")
  wait(3m)
  expect verdict(tab) == "No more will fit. | 2 min left to decide whether to turn back."
  wait(1s)
  expect verdict(tab) == "A rollback is running long. | If it ended now, you’d have 1 min to spare."
  wait(8m - 1s)
  expect verdict(tab) == "The window has closed. | If it ended now, you’d be back 22 min late."
  expect figures(tab) == "0 min | 09:23 | 9 min"
}
