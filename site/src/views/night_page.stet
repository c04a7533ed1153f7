import ../book
import ../local_time { hour_and_minute }
import ../rules/night { Night }
import ../rules/outlook { Outlook }
import ../words

pub view NightPage(night: Night) {
  live now = night.time_at(book.device_time)
  live outlook = Outlook(book.tally, @now, night.closes_at)
  live minutes_left = max(0, night.closes_at - @now) / 60

  <section class="leaf">
    <header class="running-head">
      <h1 class="caption">"One More Before Morning"</h1>
      <p class="clock" role="timer">
        {hour_and_minute(@now)}
        <small>":{(@now % 60).zero_pad(2)}"</small>
      </p>
    </header>
    <div class="verdict" class.alarming={@outlook.verdict is :overrunning | :too_late}>
      <h2 aria-live="polite">{words.headline(@outlook.verdict, book.tally.count(:started) > 0)}</h2>
      <p class="aside">{words.explanation(@outlook, book.tally, @now)}</p>
    </div>
    <dl class="figures">
      <div><dt class="caption">"Time left"</dt><dd>{words.length(@minutes_left)}</dd></div>
      <div class="turn-back">
        <dt class="caption">"Turn back by"</dt>
        <dd>{hour_and_minute(@outlook.turn_back_at)}</dd>
      </div>
      <div><dt class="caption">"Reserve"</dt><dd>{words.length(book.tally.reserve())}</dd></div>
    </dl>
  </section>
}
