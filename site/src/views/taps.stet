// The controls that make and take back a tap, wherever they're drawn.
import icons { Icon }
import ../book
import ../local_time { hour_and_minute }
import ../rules/need { Need }
import ../rules/server { Outcome, Server }
import ../rules/tap { Tap }
import ../words

pub view StartButton(server: Server, on.done) {
  live need = book.tally.need(server.plan, book.now)
  live fits = @need.fits(book.now, book.closes_at)

  // A change in another tab can put another server on this button in the middle of a press.
  var pressed: Int? = none

  fn start() {
    meant = @pressed.take() else server.id
    if meant == server.id { book.start(server.id) } else { book.refuse_start() }
    on.done()
  }

  <button
    class="primary large"
    disabled={not @fits}
    on.pointerdown={@pressed = server.id}
    on.keydown={if not event.repeat { @pressed = server.id }}
    on.click={start()}
  >
    if @fits {
      <span class="one-line">"Start {server.plan.name}"</span>
    } else {
      "Can’t start: {@need.total() - book.minutes_left} min short"
    }
  </button>
}

pub view ResultButton(server: Server, outcome: Outcome, on.done) {
  <button
    class="result {outcome.name}"
    aria-label="{outcome.label}: {server.plan.name}"
    on.click={
      book.record(server.id, outcome)
      on.done()
    }
  >
    match outcome {
      :passed => <Icon name={icons.check}/>
      :failed => <Icon name={icons.x}/>
      :rolled_back => <Icon name={icons.rotate_ccw}/>
    }
    {outcome.label}
  </button>
}

pub view BeginRollbackButton(server: Server, is_leading: Bool = false, on.done) {
  <button
    class="begin-rollback"
    class.primary={is_leading}
    class.large={is_leading}
    aria-label="Begin rollback: {server.plan.name}"
    on.click={
      book.begin_rollback(server.id)
      on.done()
    }
  >
    <Icon name={icons.timer}/>
    "Begin rollback"
  </button>
}

// Both ways to roll a server back, for its row in a list. The card has its own Begin rollback.
pub view RollbackButtons(server: Server, is_on_card: Bool = false) {
  <div class="rollback-buttons">
    if server.stage.can_begin_rollback() and not is_on_card {
      <BeginRollbackButton server={server}/>
    }
    <ResultButton server={server} outcome={:rolled_back}/>
  </div>
}

// The starting rule, written out so that she can check it.
pub view Sum(need: Need) {
  <p class="sum">
    <Term minutes={need.patch} name="patching"/>
    " + "
    <Term minutes={need.rollback} name="rollback"/>
    " + "
    <Term minutes={need.reserve} name="reserve"/>
    " = "
    <span class="comparison">
      <Term minutes={need.total()} name="needed"/>
      if need.fits(book.now, book.closes_at) { " ≤ " } else { " > " }
      <Term minutes={book.minutes_left} name="min left"/>
    </span>
  </p>
}

view Term(minutes: Int, name: Str) {
  <span>"{minutes} " <small>{name}</small></span>
}

// A double tap undoes or redoes one tap. Redo has a row of its own above Undo, which stays put.
pub view UndoBar() {
  live latest = book.tally.taps.last()

  <footer class="undo-bar" tabindex="-1">
    if book.to_redo is some(tap) { <RedoRow offered={tap}/> }
    <p class="aside" role="status">
      if @latest is some(tap) { {described(tap)} } else { "Nothing tapped yet" }
    </p>
    <button
      class="ghost"
      disabled={@latest is none}
      on.click={if event.click_count <= 1 { book.undo(@latest else return) }}
    >
      <Icon name={icons.undo_2}/>
      "Undo"
    </button>
  </footer>
}

view RedoRow(offered: Tap) {
  // As with Start, another tab can change the offer in the middle of a press.
  var pressed: Tap? = none

  fn redo(click_count: Int) {
    meant = @pressed.take() else offered
    if click_count <= 1 { book.redo(meant) }
  }

  <div class="aside to-redo">"Undone: {described(offered)}"</div>
  <button
    class="ghost"
    on.pointerdown={@pressed = offered}
    on.keydown={if not event.repeat { @pressed = offered }}
    on.click={redo(event.click_count)}
  >
    <Icon name={icons.redo_2}/>
    "Redo"
  </button>
}

fn described(tap: Tap) -> Text {
  deed = "{words.deed(tap)} at {hour_and_minute(tap.at)}"
  server = book.tally.get(tap.server() else return deed) else return deed
  "{words.shortened(server.plan.name)} {deed}"
}
