// The card for the server that she's working on, or should take next, and what goes below it.
import ../book
import ../local_time { hour_and_minute }
import ../rules/pace { Pace }
import ../rules/server { Server }
import ../rules/way_back { Rollback, timetable }
import ../words
import ./chapters
import ./closing { Ending }
import ./taps { BeginRollbackButton, ResultButton, RollbackButtons, StartButton, Sum }

live may_offer_start = not book.is_busy and not book.is_turning_back
live first_fitting: Server? = if @may_offer_start { book.outlook.fitting.first() } else { none }
live has_next = @first_fitting is not none

live next_back: Rollback? = if book.is_turning_back and not book.is_rolling_back {
  timetable(book.tally, book.closes_at).first()
} else {
  none
}

live is_settled = not book.is_busy and book.tally.count(:failed) == 0

live is_over = if book.is_turning_back {
  book.reserve == 0
} else {
  @is_settled and book.outlook.verdict is :none_waiting | :closed
}

pub view InHand() {
  // She may read Start, look away, and then tap it. So the card keeps its server as time passes.
  var chosen = @first_fitting

  task choose_afresh {
    restart on book.tally, book.closes_at, @has_next

    @chosen = @first_fitting
  }

  <div class="in-hand" tabindex="-1">
    <Cards chosen={@chosen}/>
    <Failures/>
    <CourseButtons/>
    // These come and go with the clock, so they're below the other buttons, which stay put.
    <MoveOnButton chosen={edit @chosen}/>
    if @is_over { <Ending/> }
  </div>
}

// One for each patch or rollback that's running, and then one for what comes next, if it can.
view Cards(chosen: Server?) {
  for server in book.tally.at(:started) { <UnderWay server={server}/> }
  for server in book.tally.at(:rolling_back) { <RollingBack server={server}/> }
  if @next_back is some(step) { <NextBack key={step.server.id} step={step}/> }
  if @may_offer_start {
    if chosen is some(server) {
      <Next server={server}/>
    } else if book.outlook.verdict == :full {
      <NearestMiss/>
    }
  }
}

view Failures() {
  for server in book.tally.at(:failed) {
    <div class="failure">
      <p>
        "{server.plan.name} failed, and still holds {server.reserved(book.rollback_pace)} min of the reserve."
      </p>
      <RollbackButtons server={server} is_on_card={@next_back?.server.id == server.id}/>
    </div>
  }
}

view CourseButtons() {
  if book.is_turning_back or book.reserve > 0 {
    <div class="course">
      if not book.is_turning_back {
        <button class="homeward" on.click={book.turn_back()}>"Turn back"</button>
      }
      if not @is_over and (book.is_turning_back or book.outlook.fitting.is_empty()) {
        <button on.click={chapters.turn_to(:way_back)}>"See the way back"</button>
      }
      // This never takes the place of Turn back, so a stray second tap can't cancel the first.
      if book.is_turning_back {
        <button class="onward" on.click={book.carry_on()}>"Carry on patching"</button>
      }
    </div>
  }
}

// It's offered once the card's server has stopped fitting, if another still fits.
view MoveOnButton(edit chosen: Server?) {
  if @first_fitting is some(next)
      and @chosen is some(kept)
      and not book.has_time_for(book.need(kept)) {
    <button class="move-on" on.click={@chosen = next}>"Move on to {next.plan.name}"</button>
  }
}

view Next(server: Server) {
  live need = book.need(server)
  live fits = book.has_time_for(@need)
  live is_in_turn = book.tally.at(:waiting).first() == server
  live start_by = hour_and_minute(@need.latest_start(book.closes_at))

  <Slip
    server={server}
    caption={if not @fits { "Was next" } else if @is_in_turn { "Next" } else { "Next that fits" }}
    note={if @fits { "start by {@start_by}" } else { "no longer fits" }}
  >
    <Sum need={@need}/>
    <StartButton server={server}/>
  </Slip>
}

view NearestMiss() {
  live shortest = book.tally.at(:waiting).min_by(
    server => book.rollback_pace.expected(server.plan.rollback)
      + book.pace.expected(server.plan.patch)
  )

  if @shortest is some(server) {
    <Slip server={server} caption="The shortest left" note="doesn’t fit">
      <Sum need={book.need(server)}/>
      <StartButton server={server}/>
    </Slip>
  }
}

view NextBack(step: Rollback) {
  <Slip server={step.server} caption="Next to roll back" note="about {step.minutes} min">
    <p class="aside">{words.share(step.server.stage, step.minutes)}</p>
    <BeginRollbackButton server={step.server} is_leading/>
  </Slip>
}

// The results take the place of the sum, and not of Start, so a stray second tap lands on nothing.
view UnderWay(server: Server) {
  live started_at = book.tally.started_at(server.id) else book.now
  live expected = Pace(book.tally).expected(server.plan.patch)

  <Slip server={server} caption="Patching" note="since {hour_and_minute(@started_at)}">
    <div class="results">
      <ResultButton server={server} outcome={:passed}/>
      <ResultButton server={server} outcome={:failed}/>
    </div>
    <Elapsed since={@started_at} expected={@expected}/>
  </Slip>
}

// Passed is left to the list, since here it could be taken to mean that the rollback had worked.
view RollingBack(server: Server) {
  live began_at = book.tally.rolling_back_since(server.id) else book.now

  <Slip server={server} caption="Rolling back" note="since {hour_and_minute(@began_at)}">
    <div class="results">
      <ResultButton server={server} outcome={:rolled_back}/>
      <ResultButton server={server} outcome={:failed}/>
    </div>
    <Elapsed since={@began_at} expected={server.reserved(book.rollback_pace)}/>
    <button
      class="ended-earlier"
      aria-label="It ended earlier: {server.plan.name}"
      on.click={book.record_ended_earlier(server.id)}
    >
      "It ended earlier"
    </button>
  </Slip>
}

view Elapsed(since: Int, expected: Int) {
  live seconds = max(0, book.now - since)

  <div class="elapsed" class.over={@seconds > 60 * expected}>
    <div class="track">
      <div style.width="{min(100, 100 * @seconds / (60 * expected))}%"></div>
    </div>
    <p class="aside">"{@seconds / 60} min gone, of about {expected}"</p>
  </div>
}

view Slip(server: Server, caption: Str, note: Str, children: view()) {
  <article class="slip">
    <header>
      <span class="caption">{caption}</span>
      <span class="aside">{note}</span>
      <h3>{server.plan.name}</h3>
    </header>
    children()
  </article>
}
