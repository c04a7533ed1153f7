// The controls that make and take back a tap, wherever they're drawn.
import icons { Icon }
import ../book
import ../local_time { hour_and_minute }
import ../rules/need { Need }
import ../rules/server { Outcome, Server }

// A tap often brings the next server's button under the finger, so a double tap counts only once.
view TapButton(on.tap, children: view(), ...button) {
  <button type="button" on.click={if event.click_count <= 1 { on.tap() }} ...>
    children()
  </button>
}

pub view StartButton(server: Server, on.done) {
  live need = book.tally.need(server.plan)
  live fits = @need.fits(book.now, book.closes_at)

  <TapButton
    class="primary large"
    disabled={not @fits}
    on.tap={
      book.start(server.id)
      on.done()
    }
  >
    <span class="one-line">
      if @fits {
        "Start {server.plan.name}"
      } else {
        "Can’t start: {@need.total() - book.minutes_left} min short"
      }
    </span>
  </TapButton>
}

pub view ResultButton(server: Server, outcome: Outcome, on.done) {
  <TapButton
    class="result {outcome.name}"
    aria-label="{outcome.label}: {server.plan.name}"
    on.tap={
      book.record(server.id, outcome)
      on.done()
    }
  >
    match outcome {
      :passed => <Icon name={icons.check}/>
      :failed => <Icon name={icons.x}/>
      :rolled_back => <Icon name={icons.rotate_ccw}/>
    }
    {outcome.label}
  </TapButton>
}

// The starting rule, written out so that she can check it.
pub view Sum(need: Need) {
  <p class="sum">
    <Term minutes={need.patch} name="patching"/>
    " + "
    <Term minutes={need.rollback} name="rollback"/>
    " + "
    <Term minutes={need.reserve} name="reserve"/>
    " = "
    <Term minutes={need.total()} name="needed"/>
    if need.fits(book.now, book.closes_at) { " ≤ " } else { " > " }
    <Term minutes={book.minutes_left} name="min left"/>
  </p>
}

view Term(minutes: Int, name: Str) {
  <span>"{minutes} " <small>{name}</small></span>
}

pub view UndoBar() {
  live latest = book.tally.taps.last()

  <footer class="undo-bar">
    <p class="aside one-line" role="status">
      if @latest is some(tap) and book.tally.get(tap.server) is some(server) {
        "{server.plan.name} {tap.became.label} at {hour_and_minute(tap.at)}"
      } else {
        "Nothing tapped yet"
      }
    </p>
    <TapButton class="ghost" disabled={@latest is none} on.tap={book.undo(@latest else return)}>
      <Icon name={icons.undo_2}/>
      "Undo"
    </TapButton>
  </footer>
}
