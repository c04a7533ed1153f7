import time { TimeOfDay }
import ../book
import ../local_time
import ../rules/outlook { Outlook }
import ../words
import ./batch { Batch }

pub view TitlePage() {
  <section class="leaf title-page">
    <div class="bookmark"></div>
    <Frontispiece/>
    <h1>"One More " <em>"Before Morning"</em></h1>
    <p class="blurb">
      "A tally for an overnight patching window. It counts your servers, and keeps enough time in hand to roll them all back."
    </p>
    if book.is_unreadable {
      <p class="alert warning" role="alert">
        "What was saved here couldn’t be read, so this is the sample batch."
      </p>
    }
    <OpeningForm/>
  </section>
  <section class="leaf">
    <h2>"Tonight’s batch"</h2>
    <Batch/>
  </section>
}

view OpeningForm() {
  var closing: TimeOfDay? = book.closing
  var pretended = TimeOfDay.of(2, 0, 0)
  live is_ready = @closing is not none and not book.tally.servers.is_empty()

  <form on.submit={book.open_window(@closing else return)}>
    <label class="in-line">
      "The window closes at" <input type="time" required value={edit @closing}/>
    </label>
    <p class="aside prospect">
      if book.tally.servers.is_empty() {
        "Add a server to begin."
      } else if @closing is some(chosen) {
        <Prospect closing={chosen}/>
      } else {
        "Give a closing time to begin."
      }
    </p>
    <button class="primary large" disabled={not @is_ready}>"Begin tonight’s tally"</button>
  </form>
  <form on.submit={book.open_window(@closing else return, pretended: some(@pretended else return))}>
    <label class="in-line">
      "Or pretend that it’s" <input type="time" required value={edit @pretended}/>
    </label>
    <button class="large" disabled={not @is_ready or @pretended is none}>
      "Practice on a fast clock"
    </button>
  </form>
}

view Prospect(closing: TimeOfDay) {
  live closes_at = local_time.next(closing, book.now)
  live fitting = Outlook(book.tally, book.now, @closes_at).fitting.size
  live servers = book.tally.servers.size.with_noun("server", "servers")

  "{words.length((@closes_at - book.now) / 60)} from now: time for {@fitting} of {@servers}."
}

view Frontispiece() {
  <svg class="frontispiece" viewBox="0 0 160 160" aria-hidden="true">
    <circle class="ring" cx="80" cy="80" r="78"/>
    <circle class="sky" cx="80" cy="80" r="73"/>
    <path class="moonlit" d="M84 24a19 19 0 1 0 15 27a16 16 0 0 1-15-27Z"/>
    for i, (x, y) in [(36, 58), (52, 33), (116, 38), (130, 70), (24, 90), (134, 102), (84, 139)]
        key i {
      <circle class="moonlit" cx={x} cy={y} r={if i % 2 == 0 { 1.4 } else { 0.9 }}/>
    }
    <path class="gate" d="M57 79q1 20-1 42M73 77q-1 22 0 45M88 79q2 20 0 42M104 78q-1 21 1 43"/>
    <path class="gate fifth" d="M44 113q36-11 73-27"/>
  </svg>
}
