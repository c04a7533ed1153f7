// The phone lies beside the laptop, untouched for minutes, and has to stay readable at a glance.
import browser
import tab
import ./book

// This is a port so that a test can see what the page asks of the browser.
pub port Display {
  keep_on() within forever
  let_sleep() within forever
}

// After closing, the page goes on leading her back.
live is_at_work = book.now < book.closes_at or (book.is_turning_back and book.reserve > 0)

// A browser drops the lock whenever the page is hidden, so it's asked for again on each return.
live is_needed = tab.visible and book.tonight is not none and @is_at_work

task follow_the_window {
  restart on @is_needed

  if @is_needed { _ = await Display.keep_on() } else { _ = await Display.let_sleep() }
}

var lock: WakeLockSentinel? = none

pub data BrowserDisplay {}

pub BrowserDisplay is Display {
  // A browser may refuse, as on a low battery, and the page then does without.
  fn keep_on(self) -> Display.keep_on {
    if navigator.supports("wakeLock") {
      screen.lock = await navigator.wake_lock.request() catch _ { none }
    }

    :ok
  }

  fn let_sleep(self) -> Display.let_sleep {
    if screen.lock is some(held) {
      await held.release() catch _ {}
    }

    :ok
  }
}
