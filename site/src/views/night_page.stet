import ../book
import ../local_time { hour_and_minute }
import ../rules/night { Night }
import ../words
import ./chapters { Chapters }
import ./in_hand { InHand }
import ./practice { PracticeControls }
import ./ribbon { Timeline }
import ./strokes { Strokes }
import ./taps { UndoBar }

pub view NightPage(night: Night) {
  <section class="leaf">
    <RunningHead/>
    if night.practice is some(clock) { <PracticeControls clock={clock}/> }
    <Verdict/>
    <Figures/>
    <Timeline night={night}/>
    <InHand/>
    <Strokes/>
  </section>
  <UndoBar/>
  <Chapters night={night}/>
}

view RunningHead() {
  <header class="running-head">
    <h1 class="caption">"One More Before Morning"</h1>
    <p class="clock" role="timer">
      {hour_and_minute(book.now)}
      if not book.is_practice { <small>":{(book.now % 60).zero_pad(2)}"</small> }
    </p>
  </header>
}

view Verdict() {
  live is_alarming = book.outlook.is_last_call
    or book.outlook.if_ended_now is not none
    or book.outlook.verdict is :overrunning | :too_late

  // The band goes by the margin that the sentence gives.
  live is_late =
    book.outlook.if_ended_now.map(margin => margin is :late(_)) else book.outlook.is_late()

  <div class="verdict" class.alarming={@is_alarming} class.late={@is_late}>
    <h2 aria-live="polite">
      {words.headline(book.outlook.verdict, book.is_patching, book.is_rolling_back)}
    </h2>
    <p class="aside">{words.explanation(book.outlook, book.tally, book.now)}</p>
  </div>
}

view Figures() {
  <dl class="figures">
    <div><dt class="caption">"Time left"</dt><dd>{words.length(book.minutes_left)}</dd></div>
    <div class="turn-back" class.calm={book.is_turning_back and not book.outlook.is_late()}>
      if book.outlook.got_back_at is some(moment) {
        <dt class="caption">"Back at"</dt>
        <dd>{hour_and_minute(moment)}</dd>
      } else if book.is_turning_back {
        <dt class="caption">"Back by"</dt>
        <dd>{hour_and_minute(book.outlook.back_by)}</dd>
      } else {
        <dt class="caption">"Turn back by"</dt>
        <dd>{hour_and_minute(book.outlook.turn_back_at)}</dd>
      }
    </div>
    <div><dt class="caption">"Reserve"</dt><dd>{words.length(book.reserve)}</dd></div>
  </dl>
}
