import site
import widgets/dialog
import widgets/toasts
import ./book
import ./rules/book as rules { Book }
import ./screen { BrowserDisplay, Display }
import ./views/night_page { NightPage }
import ./views/title_page { TitlePage }

with Display = BrowserDisplay {}

// The page opens offline, since the network may be among the things that she's patching.
const config = site.Config {
  offline: site.Offline { files: ["icon.png"] },
  install: site.Install {
    name: "One More Before Morning",
    short_name: "One More",
    icon: "icon.png",
    theme_color: "#f6eeda",
  },
}

// A night's tally is never cleared without asking.
claim before book.close(_) { dialog.confirm returned true }

// No window is made longer than 12 hours without her yes.
claim before Book.begin(_, night, _) {
  night.closes_at - night.opened_at <= 12 * 3600 or dialog.confirm returned true
}

claim before Book.accept(_, answer, seen) {
  if answer is :move_closing(closes_at) and seen.night is some(night) {
    closes_at - night.opened_at <= 12 * 3600 or dialog.confirm returned true
  }
}

live is_open = book.tonight is not none

task begin_each_page_at_its_top {
  restart on @is_open

  Window.scroll("html", 0, 0)
}

view Page() {
  <main class="book light">
    if book.tonight is some(night) { <NightPage night={night}/> } else { <TitlePage/> }
    <dialog.ConfirmDialog/>
    <toasts.ToastList/>
  </main>
}
