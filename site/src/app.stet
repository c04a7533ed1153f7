import widgets/toasts
import ./book
import ./views/night_page { NightPage }
import ./views/title_page { TitlePage }

view Page() {
  <main class="book light">
    if book.tonight is none { <TitlePage/> } else { <NightPage/> }
    <toasts.ToastList/>
  </main>
}
