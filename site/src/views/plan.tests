import test_tabs
import ../helpers { figures, open_until, patch, text_of }

with test_tabs

test "the closing time moves only once the change is sent" {
  tab = open_until("10:00")
  patch(tab, "web-01", 2m)
  tab.click("Plan")
  tab.type("Closes at", "10:30")
  expect tab.is_visible("That would leave 1 h 28 min from now.")
  expect figures(tab) == "58 min | 09:57 | 3 min"
  tab.click("Change")
  expect figures(tab) == "1 h 28 min | 10:27 | 3 min"
}

test "a closing time that has just gone closes the window, and doesn't mean tomorrow" {
  tab = open_until("10:00")
  patch(tab, "web-01", 2m)
  tab.click("Plan")
  tab.type("Closes at", "09:01")
  tab.click("Change")
  expect text_of(tab, ".verdict h2") == "The window has closed."
}

test "a touched server's figures can be corrected, but it can't be removed" {
  tab = open_until("10:00")
  patch(tab, "web-01", 2m)
  tab.click("Plan")
  expect not tab.is_visible("Clear")
  tab.click("Edit web-01")
  expect not tab.is_visible("Remove")
  tab.type("Minutes to patch", "1")
  tab.type("Minutes to roll back", "20")
  tab.click("Save")
  expect text_of(tab, ".sum") == "12 patching + 3 rollback + 20 reserve = 35 needed ≤ 58 min left"
}
