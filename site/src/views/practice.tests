import test_tabs { open_tab, wait }
import ../helpers { copied_log, figures, patch, paused_practice, text_of }

with test_tabs

test "practice begins at two in the morning, and a second is a minute" {
  tab = open_tab("/")
  tab.click("Practice on a fast clock")
  expect figures(tab) == "2 h | 04:00 | 0 min"
  patch(tab, "web-01", 12s)
  expect text_of(tab, ".clock") == "02:12"
  expect text_of(tab, ".sum") == "12 patching + 3 rollback + 3 reserve = 18 needed ≤ 108 min left"
}

test "the practice clock pauses, skips and slows, and undo doesn't rewind it" {
  tab = open_tab("/")
  tab.type("Or pretend that it’s", "23:50")
  tab.click("Practice on a fast clock")
  tab.click("Start web-01")
  wait(3s)
  tab.click("Pause")
  wait(1m)
  tab.reload()
  expect text_of(tab, ".clock") == "23:53"
  tab.click("+5 min")
  tab.click("15×")
  wait(12s)
  tab.click("Undo")
  expect text_of(tab, ".clock") == "00:01"
  expect figures(tab) == "3 h 59 min | 04:00 | 0 min"
}

test "nothing from a practice is carried into the real night" {
  tab = open_tab("/")
  tab.click("Practice on a fast clock")
  patch(tab, "web-01", 2s)
  tab.click("End practice")
  tab.click("Keep it open")
  expect text_of(tab, ".tally dt") == "1 passed"
  tab.click("End practice")
  tab.click("Clear the tally")
  tab.type("The window closes at", "10:00")
  tab.click("Begin tonight’s tally")
  expect text_of(tab, ".clock") == "09:00:02"
  expect text_of(tab, ".sum") == "6 patching + 3 rollback + 0 reserve = 9 needed ≤ 59 min left"
  expect tab.is_disabled("Undo")
}

test "an old question about a practice can't close the real night" {
  forgotten = open_tab("/")
  forgotten.click("Practice on a fast clock")
  forgotten.click("End practice")
  tab = open_tab("/")
  for button in ["End practice", "Clear the tally", "Begin tonight’s tally"] { tab.click(button) }
  tab.click("Yes, it’s that long")
  tab.click("Start web-01")

  forgotten.click("Clear the tally")
  expect tab.is_visible("Passed: web-01")
}

test "a patch is timed by the paused practice clock, and the copied log says that it's practice" {
  tab = paused_practice()
  for button in ["Start web-01", "+5 min", "Passed: web-01"] { tab.click(button) }
  expect figures(tab) == "1 h 55 min | 03:57 | 3 min"
  log = copied_log(tab)
  heading = log.lines()[0]
  expect heading.starts_with("Practice window,") and heading.ends_with("02:00 to 04:00")
  expect log.ends_with("\n02:05 web-01 passed after 5 min")
}

test "README.md's example runs as shown, however long she takes to pause" {
  tab = open_tab("/")
  tab.click("Practice on a fast clock")
  wait(each(0s, 7s))
  tab.click("Pause")
  expect text_of(tab, ".verdict h2, .slip h3") == "One more fits. | web-01"
  expect text_of(tab, ".sum").starts_with("6 patching + 3 rollback + 0 reserve = 9 needed")
  tab.click("Start web-01")
  expect text_of(tab, ".verdict h2") == "One more after this."
  expect figures(tab).ends_with(" | 03:57 | 3 min")
  for button in ["+5 min", "Passed: web-01"] { tab.click(button) }
  expect text_of(tab, ".slip h3, .tally dt") == "web-02 | 1 passed"
  expect text_of(tab, ".sum").starts_with("6 patching + 3 rollback + 3 reserve = 12 needed")
  for button in ["Start web-02", "Failed: web-02"] { tab.click(button) }
  expect text_of(tab, ".failure p") == "web-02 failed, and still holds 3 min of the reserve."
  expect figures(tab).ends_with(" | 03:54 | 6 min")
  tab.click("Rolled back: web-02")
  expect figures(tab).ends_with(" | 03:57 | 3 min")
}
