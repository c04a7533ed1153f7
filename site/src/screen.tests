import test_tabs { open_tab, wait }
import ./helpers { open_until }

with test_tabs, Display = FakeDisplay {}

type FakeDisplay {}

FakeDisplay is Display {
  fn keep_on(self) -> Display.keep_on { :ok }
  fn let_sleep(self) -> Display.let_sleep { :ok }
}

// How often the lock has been asked for, and given back. The title page begins by giving it back.
fn asked_and_released() -> (Int, Int) { (Display.keep_on.calls.size, Display.let_sleep.calls.size) }

test "the screen is kept on from the window's opening until it closes, and again if it's extended" {
  phone = open_tab("/")
  phone.type("The window closes at", "09:01")
  expect asked_and_released() == (0, 1)
  phone.click("Begin tonight’s tally")
  wait(59s)
  expect asked_and_released() == (1, 1)
  wait(1s)
  expect asked_and_released() == (1, 2)
  phone.click("Plan")
  phone.type("Closes at", "09:30")
  phone.click("Change")
  expect asked_and_released() == (2, 2)
  phone.click("Close the book")
  phone.click("Clear the tally")
  expect asked_and_released() == (2, 3)
}

test "the screen is asked for again when she comes back to the page, or reloads it" {
  phone = open_until("10:00")
  phone.hide()
  expect Display.keep_on.calls.size == 1
  phone.show()
  expect Display.keep_on.calls.size == 2
  phone.reload()
  expect Display.keep_on.calls.size == 3
}

test "the screen stays on after closing while she's turning back, until all is rolled back" {
  phone = open_until("09:01")
  for button in ["web-01, another night", "Failed: web-01", "Turn back"] { phone.click(button) }
  wait(1m)
  expect asked_and_released() == (1, 1)
  phone.click("Rolled back: web-01")
  expect asked_and_released() == (1, 2)
}
