import widgets/toasts
import ./book
import ./views/night_page { NightPage }
import ./views/title_page { TitlePage }

view Page() {
  <main class="book light">
    if book.tonight is some(night) { <NightPage night={night}/> } else { <TitlePage/> }
    <toasts.ToastList/>
  </main>
}
