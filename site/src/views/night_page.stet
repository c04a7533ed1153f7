import ../book
import ../local_time { hour_and_minute }
import ../rules/night { Night }
import ../words
import ./chapters { Chapters }
import ./in_hand { InHand }
import ./practice { PracticeControls }
import ./ribbon { Timeline }
import ./strokes { Strokes }
import ./taps { UndoBar }

pub view NightPage(night: Night) {
  <section class="leaf">
    <RunningHead/>
    if night.practice is some(clock) { <PracticeControls clock={clock}/> }
    <Headline/>
    <Figures/>
    <Timeline night={night}/>
    <InHand/>
    <Strokes/>
  </section>
  <UndoBar/>
  <Chapters night={night}/>
}

view RunningHead() {
  <header class="running-head">
    <h1 class="caption">"One More Before Morning"</h1>
    <p class="clock" role="timer">
      {hour_and_minute(book.now)}
      if not book.is_practice { <small>":{(book.now % 60).zero_pad(2)}"</small> }
    </p>
  </header>
}

view Headline() {
  live sentence = book.outlook.sentence

  <div class="verdict" class.alarming={@sentence.is_alarming()} class.late={@sentence.needs_band()}>
    <h2 aria-live="polite">
      {words.headline(book.outlook.verdict, book.is_patching, book.is_rolling_back)}
    </h2>
    <p class="aside">{words.explanation(@sentence, book.tally)}</p>
  </div>
}

view Figures() {
  <dl class="figures">
    <div><dt class="caption">"Time left"</dt><dd>{words.length(book.minutes_left)}</dd></div>
    <div class="turn-back" class.calm={book.is_turning_back and not book.outlook.is_back_by_late()}>
      if book.outlook.got_back_at is some(moment) {
        <dt class="caption">"Back at"</dt>
        <dd>{hour_and_minute(moment)}</dd>
      } else if book.is_turning_back {
        <dt class="caption">"Back by"</dt>
        <dd>{hour_and_minute(book.outlook.back_by)}</dd>
      } else {
        <dt class="caption">"Turn back by"</dt>
        <dd>{hour_and_minute(book.outlook.turn_back_at)}</dd>
      }
    </div>
    <div><dt class="caption">"Reserve"</dt><dd>{words.length(book.reserve)}</dd></div>
  </dl>
}
