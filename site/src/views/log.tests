import test_tabs { css }
import ../helpers { open_until, patch }

with test_tabs

test "the log shows the taps that stand, newest first, and copies them in order" {
  tab = open_until("10:00")
  tab.click("Log")
  expect tab.is_visible("The log begins with your first tap.")
  patch(tab, "web-01", 100s)
  patch(tab, "web-02", 25s, result: "Failed")
  tab.click("Rolled back: web-02")
  tab.click("Start web-03")
  tab.click("Undo")
  expect tab.texts(css(".log tbody tr")) == [
    "09:02 web-02 rolled back",
    "09:02 web-02 failed after 25 s",
    "09:01 web-02 started",
    "09:01 web-01 passed after 2 min",
    "09:00 web-01 started",
  ]

  tab.click("Copy the log")
  expect tab.copied() == """
    Patching window, Mar 1, 2027, 09:00 to 10:00
    10 waiting: web-03, api-01, api-02, cache-01, queue-01, search-01, db-replica, db-primary, mail-01, bastion
    1 passed: web-01
    1 rolled back: web-02

    09:00 web-01 started
    09:01 web-01 passed after 2 min
    09:01 web-02 started
    09:02 web-02 failed after 25 s
    09:02 web-02 rolled back
    """
}
