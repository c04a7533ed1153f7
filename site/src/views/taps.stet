// The controls that make and take back a tap, wherever they're drawn.
import icons { Icon }
import ../book
import ../local_time { hour_and_minute }
import ../rules/need { Need }
import ../rules/server { Outcome, Server }
import ../rules/tap { Tap }
import ../words

// What a button stood for as its press began, and how many clicks in a row that press makes.
data Press<T> { meant: T, click_count: Int }

// Another tab can change what a button stands for in the middle of a press, so this remembers.
view GuardedButton<T: Copy>(stands_for: T, children: view(), on.press: Press<T>, ...button) {
  var pressed: T? = none

  <button
    on.pointerdown={@pressed = stands_for}
    on.keydown={if not event.repeat { @pressed = stands_for }}
    on.click={on.press(Press {
      meant: @pressed.take() else stands_for,
      click_count: event.click_count,
    })}
    ...
  >
    children()
  </button>
}

pub view StartButton(server: Server, on.done) {
  live need = book.need(server)
  live fits = book.has_time_for(@need)

  fn start(meant: Int) {
    if meant == server.id { book.start(server.id) } else { book.refuse_start() }
    on.done()
  }

  <GuardedButton
    class="primary large"
    disabled={not @fits}
    stands_for={server.id}
    on.press={start(value.meant)}
  >
    if @fits {
      <span class="one-line">"Start {server.plan.name}"</span>
    } else {
      "Can’t start: {@need.total() - book.minutes_left} min short"
    }
  </GuardedButton>
}

pub view ResultButton(server: Server, outcome: Outcome, on.done) {
  <button
    class="result {outcome.name}"
    aria-label="{outcome.label}: {server.plan.name}"
    on.click={
      book.record(server.id, outcome)
      on.done()
    }
  >
    match outcome {
      :passed => <Icon name={icons.check}/>
      :failed => <Icon name={icons.x}/>
      :rolled_back => <Icon name={icons.rotate_ccw}/>
    }
    {outcome.label}
  </button>
}

pub view BeginRollbackButton(server: Server, is_leading: Bool = false, on.done) {
  <button
    class="begin-rollback"
    class.primary={is_leading}
    class.large={is_leading}
    aria-label="Begin rollback: {server.plan.name}"
    on.click={
      book.begin_rollback(server.id)
      on.done()
    }
  >
    <Icon name={icons.timer}/>
    "Begin rollback"
  </button>
}

// Both ways to roll a server back, for its row in a list. The card has its own Begin rollback.
pub view RollbackButtons(server: Server, is_on_card: Bool = false) {
  <div class="rollback-buttons">
    if server.stage.can_begin_rollback() and not is_on_card {
      <BeginRollbackButton server={server}/>
    }
    <ResultButton server={server} outcome={:rolled_back}/>
  </div>
}

// The starting rule, written out so that she can check it.
pub view Sum(need: Need) {
  <p class="sum">
    <Term minutes={need.patch} name="patching"/>
    " + "
    <Term minutes={need.rollback} name="rollback"/>
    " + "
    <Term minutes={need.reserve} name="reserve"/>
    " = "
    <span class="comparison">
      <Term minutes={need.total()} name="needed"/>
      if book.has_time_for(need) { " ≤ " } else { " > " }
      <Term minutes={book.minutes_left} name="min left"/>
    </span>
  </p>
}

view Term(minutes: Int, name: Str) {
  <span>"{minutes} " <small>{name}</small></span>
}

// A double tap undoes or redoes one tap. Redo has a row of its own above Undo, which stays put.
pub view UndoBar() {
  live latest = book.tally.taps.last()

  <footer class="undo-bar" tabindex="-1">
    if book.to_redo is some(tap) { <RedoRow offered={tap}/> }
    <p class="aside" role="status">
      if @latest is some(tap) { {described(tap)} } else { "Nothing tapped yet" }
    </p>
    <button
      class="ghost"
      disabled={@latest is none}
      on.click={if event.click_count <= 1 { book.undo(@latest else return) }}
    >
      <Icon name={icons.undo_2}/>
      "Undo"
    </button>
  </footer>
}

view RedoRow(offered: Tap) {
  <div class="aside to-redo">"Undone: {described(offered)}"</div>
  <GuardedButton
    class="ghost"
    stands_for={offered}
    on.press={if value.click_count <= 1 { book.redo(value.meant) }}
  >
    <Icon name={icons.redo_2}/>
    "Redo"
  </GuardedButton>
}

fn described(tap: Tap) -> Text {
  deed = "{words.deed(tap)} at {hour_and_minute(tap.at)}"
  server = book.tally.get(tap.server() else return deed) else return deed
  "{words.shortened(server.plan.name)} {deed}"
}
