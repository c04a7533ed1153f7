import ../book
import ../rules/clock { PracticeClock, Speed }

const skipped_minutes = 5

pub view PracticeControls(clock: PracticeClock) {
  <div class="practice" role="group" aria-label="Practice clock">
    <span class="aside">"Practice"</span>
    for speed in Speed.all {
      <button class="ghost" aria-pressed={speed == clock.speed} on.click={book.set_speed(speed)}>
        {speed.label}
      </button>
    }
    <button class="ghost" on.click={book.skip_ahead(skipped_minutes)}>
      "+{skipped_minutes} min"
    </button>
  </div>
}
