import test_tabs { css, wait }
import ../helpers { figures, open_until, patch, patch_three, tap_in_list, text_of, verdict }
import ../rules/sample

with test_tabs

test "the sun comes up only once no server is left under way or failed" {
  tab = open_until("12:00")
  expect verdict(tab) == "One more fits. | At this pace, there’s time for all 12 waiting."
  for plan in sample.plans[..10] { patch(tab, plan.name, 1s) }
  expect verdict(tab) == "One more fits. | At this pace, there’s time for the last two."
  patch(tab, "mail-01", 1s)
  expect verdict(tab) == "One more fits. | There’s time for the one that’s waiting."
  tab.click("Start bastion")
  expect verdict(tab) == "This is the last one. | 11 of 12 passed. 1 under way."
  expect not tab.is_visible("And so to bed.")
  tab.click("Failed: bastion")
  expect not tab.is_visible("And so to bed.")
  tab.click("Rolled back: bastion")
  expect verdict(tab) == "That’s the batch. | 11 of 12 passed."
  expect tab.is_visible("And so to bed.")
}

test "a window that has closed offers to close the book" {
  tab = open_until("09:01")
  wait(1m)
  tab.click(css(".ending button", text: "Close the book"))
  tab.click("Clear the tally")
  expect tab.value("The window closes at") == "09:01"
}

test "the question before closing the book says how the night stands, and a no changes nothing" {
  tab = patch_three("10:00", last_result: "Failed")
  tab.click("Start api-01")
  tap_in_list(tab, "web-01", "Begin rollback")
  tab.click("Close the book")
  expect text_of(tab, "dialog p")
    == "1 of 12 passed. 1 failed, not rolled back. 1 under way. 1 rolling back."
      + " Closing clears the tally and keeps the batch."
  tab.click("Keep it open")
  expect figures(tab) == "42 min | 09:47 | 13 min"
}
