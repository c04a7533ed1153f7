// Whole nights with the sample batch, in which she turns back.
import test_tabs { BrowserTab, css, role, wait }
import ./helpers {
  card, copied_log, figures, open_until, patch, patch_three, saved_book, tap_in_list, text_of,
  two_passed_one_failed, verdict,
}

with test_tabs

fn turn_back_at_the_last_moment() -> BrowserTab {
  tab = patch_three("09:40")
  wait(13m)
  tab.click("Turn back")
  expect card(tab) == "Next to roll back | about 3 min | web-03"
  tab.click("Begin rollback: web-03")
  tab
}

test "the card leads her all the way back, and ending at closing is on time" {
  set_time_limit(120s)
  tab = turn_back_at_the_last_moment()
  wait(2m)
  expect verdict(tab) == "Turning back. | On time, with 0 min to spare."
  expect text_of(tab, ".turn-back dt") == "Back by" and figures(tab) == "7 min | 09:40 | 9 min"
  expect text_of(tab, ".tally dt") == "2 passed"
  wait(1m)
  tab.click("Rolled back: web-03")
  for name in ["web-02", "web-01"] {
    tab.click("Begin rollback: {name}")
    wait(3m)
    expect text_of(tab, ".verdict:not(.late):not(.alarming) p") == "On time, with 0 min to spare."
    tab.click("Rolled back: {name}")
  }

  for _ in 0..2 {
    expect verdict(tab) == "All rolled back. | 0 of 12 passed."
    expect text_of(tab, ".turn-back > *") == "Back at | 09:40"
    expect tab.is_visible("And so to bed.") and tab.count(css(".late")) == 0
    wait(1m)
  }

  expect copied_log(tab).lines().filter(line => line.ends_with("rolled back after 3 min")).size == 3
}

test "once all is rolled back, the page says when she got back, however long ago that was" {
  set_time_limit(120s)
  tab = open_until("10:00")
  patch(tab, "web-01", 6m)
  for button in ["Turn back", "Begin rollback: web-01"] { tab.click(button) }
  wait(3m + 40s)
  tab.click("Rolled back: web-01")
  for (pause, clock) in [(4m + 20s, "09:14:00"), (47m, "10:01:00")] {
    wait(pause)
    expect text_of(tab, ".clock, .verdict h2, .turn-back > *")
      == "{clock} | All rolled back. | Back at | 09:09"
  }

  expect copied_log(tab).ends_with("09:09 web-01 rolled back after 4 min")
  tab.click("Undo")
  expect text_of(tab, ".turn-back > *") == "Back by | 10:01"
}

test "a rollback that runs on makes her late, and she's still led after closing" {
  set_time_limit(120s)
  tab = turn_back_at_the_last_moment()
  wait(3m)
  expect verdict(tab) == "Turning back. | On time, with 0 min to spare."
  wait(1s)
  expect text_of(tab, ".verdict.late p") == "If it ended now, you’d be back 1 min late."
  expect figures(tab) == "5 min | 09:41 | 9 min"
  wait(3m - 1s)
  tab.click("Rolled back: web-03")
  expect verdict(tab) == "Turning back. | You’ll be back 9 min late."
  expect figures(tab) == "3 min | 09:49 | 12 min"
  tab.click("Undo")
  expect card(tab) == "Rolling back | since 09:31 | web-03 | 6 min gone, of about 3"
  expect figures(tab) == "3 min | 09:43 | 9 min"
  tab.click("Rolled back: web-03")
  wait(3m)
  expect verdict(tab) == "The window has closed. | You’ll be back 12 min late."
  expect figures(tab) == "0 min | 09:52 | 12 min"
  expect tab.is_enabled("Begin rollback: web-02") and not tab.is_visible("And so to bed.")
}

test "she isn't told that she's on time while a hung rollback is making her late" {
  set_time_limit(120s)
  tab = patch_three("10:20", last_result: "Failed")
  for button in ["Turn back", "Begin rollback: web-03"] { tab.click(button) }
  wait(30m)
  expect verdict(tab) == "Turning back. | If it ended now, you’d be back 28 min late."
  expect text_of(tab, ".turn-back > *") == "Back by | 09:54"
}

test "turning back outlasts a reload, and ends with a start or with Carry on patching" {
  tab = patch_three("10:00")
  tab.click("Turn back")
  tab.reload()
  expect verdict(tab) == "Turning back. | On time, with 33 min to spare."
  expect figures(tab) == "42 min | 09:27 | 9 min"
  expect not tab.is_visible("Start api-01") and not tab.is_visible(role(:button, "Turn back"))
  for button in ["api-01, should fit", "Start api-01"] { tab.click(button) }
  expect text_of(tab, ".verdict h2, .turn-back dt") == "One more after this. | Turn back by"
  tab.click("Undo")
  expect text_of(tab, ".verdict h2, .undo-bar p") == "Turning back. | Turned back at 09:18"
  tab.click("Carry on patching")
  expect tab.is_enabled("Start api-01")
  expect copied_log(tab).ends_with("09:18 Turned back\n09:18 Carried on patching")
  for button in ["Way back", "Begin rollback: web-01"] { tab.click(button) }
  expect tab.texts(css(".way-back p")) == [
    "web-01 running since 09:18, takes 3 min",
    "web-03 begin by 09:54, takes 3 min",
    "web-02 begin by 09:57, takes 3 min",
  ]

  for _ in 0..2 { tab.click("Undo") }
  expect text_of(tab, ".verdict h2") == "Turning back."
}

test "two rollbacks can run at once, and the time spent on each counts" {
  tab = patch_three("10:00")
  for button in ["Turn back", "Begin rollback: web-03"] { tab.click(button) }
  wait(1m)
  tap_in_list(tab, "web-02", "Begin rollback")
  wait(1m)
  expect text_of(tab, ".slip h3") == "web-02 | web-03"
  expect figures(tab) == "40 min | 09:26 | 9 min"
  lines = copied_log(tab).lines().map(line => Text(line))
  expect lines.has("09:18 Turned back") and lines.has("2 rolling back: web-02, web-03")
}

test "Turn back is offered once there's a reserve, and allows nothing for a running patch" {
  tab = open_until("10:05")
  expect not tab.is_visible(role(:button, "Turn back"))
  for button in ["Start web-01", "Turn back"] { tab.click(button) }
  expect figures(tab) == "1 h 5 min | 09:03 | 3 min"
  expect tab.is_enabled("Passed: web-01") and tab.is_enabled("Begin rollback: web-01")
  tap_in_list(tab, "web-01", "Rolled back")
  expect text_of(tab, ".verdict h2, .slip, .ending p") == "All rolled back. | And so to bed."
  tab.click("Carry on patching")
  expect tab.is_enabled("Start web-02") and not tab.is_visible(role(:button, "Turn back"))
}

test "she can turn back after closing, when the page had already said good night" {
  tab = open_until("09:01")
  tap_in_list(tab, "web-01", "Passed")
  wait(1m)
  expect tab.is_visible("And so to bed.")
  tab.click("Turn back")
  expect verdict(tab) == "The window has closed. | You’ll be back 3 min late."
}

test "a failed server that's next to roll back has one Begin rollback, and any other keeps its own" {
  tab = patch_three("09:30", last_result: "Failed")
  tab.click("Turn back")
  expect text_of(tab, ".slip button") == "Begin rollback"
  expect text_of(tab, ".in-hand [aria-label$='web-03']") == "Begin rollback | Rolled back"
  tap_in_list(tab, "web-01", "Failed")
  expect text_of(tab, ".failure [aria-label$='web-01']") == "Begin rollback | Rolled back"

  // Once another rollback has the card, its own row offers both again.
  tab.click("Begin rollback: web-01")
  expect text_of(tab, ".failure [aria-label$='web-03']") == "Begin rollback | Rolled back"
}

test "rollbacks, Turn back and Carry on patching go by the practice clock" {
  tab = two_passed_one_failed()
  for button in ["Begin rollback: web-03", "+5 min", "Turn back", "Rolled back: web-03"] {
    tab.click(button)
  }

  expect figures(tab) == "1 h 55 min | 02:15 | 10 min"
  for button in ["+5 min", "Carry on patching"] { tab.click(button) }
  expect copied_log(tab).ends_with("""
    02:00 web-03 began rolling back
    02:05 Turned back
    02:05 web-03 rolled back after 5 min
    02:10 Carried on patching
    """)
  for button in ["Turn back", "End practice", "Clear the tally", "Practice on a fast clock"] {
    tab.click(button)
  }

  expect tab.is_enabled("Start web-01")
}

test "a tab that has missed Begin rollback, Turn back or Carry on patching doesn't tap it again" {
  tab = two_passed_one_failed()
  for button in ["Begin rollback: web-03", "Turn back", "Carry on patching"] {
    tab.click(button)
    elsewhere = saved_book(tab)
    tab.click("Undo")
    tab.store(:unsent, "book", elsewhere, is_heard: false)
    tab.click(button)
    expect saved_book(tab) == elsewhere
  }
}
