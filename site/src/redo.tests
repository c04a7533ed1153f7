// Whole nights with the sample batch, in which she undoes too much.
import test_tabs { wait }
import ./helpers { card, copied_log, figures, open_until, patch, patch_three, text_of }

with test_tabs

test "Redo puts a running patch back in the reserve, although it no longer fits" {
  tab = open_until("09:40")
  patch(tab, "web-01", 6m)
  tab.click("db-primary, another night")
  tab.click("Start db-primary")
  expect not tab.is_visible("Redo")
  wait(10m)
  tab.click("Undo")
  expect figures(tab) == "24 min | 09:37 | 3 min"
  wait(1m)
  tab.click("Redo")
  expect card(tab) == "Patching | since 09:06 | db-primary | 11 min gone, of about 18"
  expect text_of(tab, ".clock, .verdict h2") == "09:17:00 | Make this the last."
  expect figures(tab) == "23 min | 09:27 | 13 min"
  expect copied_log(tab).ends_with(
    "\n\n09:00 web-01 started\n09:06 web-01 passed after 6 min\n09:06 db-primary started"
  )
}

test "several Undos are redone in turn after a reload, until she taps or moves the closing time" {
  tab = patch_three("10:00")
  log = copied_log(tab)
  wait(2m)
  for _ in 0..2 { tab.click("Undo") }
  tab.reload()
  expect figures(tab) == "40 min | 09:54 | 6 min"
  tab.click("Redo")
  expect card(tab) == "Patching | since 09:12 | web-03 | 8 min gone, of about 6"
  tab.click("Redo")
  expect copied_log(tab) == log and not tab.is_visible("Redo")
  for button in ["Undo", "Failed: web-03"] { tab.click(button) }
  expect not tab.is_visible("Redo")
  for button in ["Undo", "Plan"] { tab.click(button) }
  tab.type("Closes at", "10:05")
  expect tab.is_visible("Redo")
  tab.click("Change")
  expect not tab.is_visible("Redo")
}
