import widgets/dialog
import widgets/toasts
import ./book
import ./views/night_page { NightPage }
import ./views/title_page { TitlePage }

// A night's tally is never cleared without asking.
claim before book.close(_) { dialog.confirm returned true }

view Page() {
  <main class="book light">
    if book.tonight is some(night) { <NightPage night={night}/> } else { <TitlePage/> }
    <dialog.ConfirmDialog/>
    <toasts.ToastList/>
  </main>
}
