import test_tabs { css, role, wait }
import ../helpers { figures, open_until, patch, text_of, verdict }

with test_tabs

test "the list says how each server stands, and which should still fit" {
  tab = open_until("09:35")
  patch(tab, "web-01", 6m)
  tab.click("Start web-02")
  statuses = tab.texts(css(".servers .aside"))
  expect statuses[..6]
    == ["passed", "started", "should fit", "another night", "another night", "should fit"]
  expect statuses[6..] == List.filled(6, "another night")
}

test "a server that can't start can still have its result recorded" {
  tab = open_until("09:20")
  tab.click("db-primary, another night")
  expect tab.is_disabled("Can’t start: 8 min short")
  tab.click("Passed: db-primary")
  expect not tab.is_visible(role(:dialog))
  expect figures(tab) == "20 min | 09:10 | 10 min"
}

test "a sheet that's left open stops offering Start when the time has gone" {
  tab = open_until("09:29")
  tab.click("db-primary, another night")
  wait(1m)
  expect tab.is_enabled("Start db-primary")
  wait(1s)
  expect tab.is_disabled("Can’t start: 1 min short")
}

test "a pass can turn out to be a failure, be rolled back and be tried again" {
  tab = open_until("10:00")
  patch(tab, "web-01", 6m)
  tab.click("web-01, passed")
  expect tab.is_visible("It has passed, and holds 3 min of the reserve.")
  tab.click("Failed: web-01")
  tab.click("Rolled back: web-01")
  tab.click("web-01, rolled back")
  tab.click("Start web-01")
  expect figures(tab) == "54 min | 09:57 | 3 min"
}

test "a second start goes by the same rule, with a warning" {
  tab = open_until("09:31")
  tab.click("Start web-01")
  tab.click("db-primary, another night")
  expect tab.is_visible(css(".caution"))
  tab.click("Start db-primary")
  expect text_of(tab, ".slip h3") == "web-01 | db-primary"
  expect verdict(tab) == "This may run too long. | It’s likely to end too late to turn back."
  tab.double_click("Passed: web-01")
  expect text_of(tab, ".tally dt") == "1 passed"
}

test "a quick pass that's changed to a failure no longer makes the other servers look quick" {
  tab = open_until("09:20")
  patch(tab, "web-01", 1m)
  tab.click("web-01, passed")
  tab.click("Failed: web-01")
  tab.click("db-primary, another night")
  expect text_of(tab, "dialog .sum")
    == "18 patching + 10 rollback + 3 reserve = 31 needed > 19 min left"
}
