import browser
import site
import widgets/dialog
import widgets/toasts
import ./book
import ./views/night_page { NightPage }
import ./views/title_page { TitlePage }

// The page opens offline, since the network may be among the things that she's patching.
const config = site.Config {
  offline: site.Offline { files: ["icon.png"] },
  install: site.Install {
    name: "One More Before Morning",
    short_name: "One More",
    icon: "icon.png",
    theme_color: "#f6eeda",
  },
}

// A night's tally is never cleared without asking.
claim before book.close(_) { dialog.confirm returned true }

live is_open = book.tonight is not none

task begin_each_page_at_its_top {
  restart on @is_open

  Window.scroll("html", 0, 0)
}

// The phone lies beside the laptop, untouched for minutes, and has to stay readable at a glance.
live needs_screen = @is_open and book.outlook.verdict != :closed
var screen_lock: WakeLockSentinel? = none

// A browser drops the lock whenever the page is hidden, and may refuse it, as on a low battery.
task keep_the_screen_on {
  run while @needs_screen

  if not navigator.supports("wakeLock") { return }
  loop {
    @screen_lock = await navigator.wake_lock.request() catch _ { none }
    await Window.wait_for(["visibilitychange"])
  }
}

task let_the_screen_sleep {
  run while not @needs_screen

  lock = @screen_lock else return
  await lock.release() catch _ {}
}

view Page() {
  <main class="book light">
    if book.tonight is some(night) { <NightPage night={night}/> } else { <TitlePage/> }
    <dialog.ConfirmDialog/>
    <toasts.ToastList/>
  </main>
}
