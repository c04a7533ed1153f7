// The window from opening to closing. The moon moves forward along it, the ribbon creeps backward,
// and where they meet is the last moment to turn back.
import ../book
import ../local_time { hour_and_minute }
import ../rules/night { Night }
import ../words

const width = 360.0

// The ribbon has its name on it once it's this long.
const room_for_name = 64.0

fn place(night: Night, at: Int) -> F64 {
  (width * F64(at - night.opened_at) / F64(night.closes_at - night.opened_at)).clamp(0.0, width)
}

// Stars are scattered over the 13 heights from 32 to 44, which are well inside the window's band.
// Stepping by 5 visits them all, so results that come close together don't hide each other, and
// each star is in the same place every time that it's drawn.
fn star_y(tap_number: Int) -> Int { 32 + tap_number * 5 % 13 }

pub view Timeline(night: Night) {
  live free_at = book.now + book.outlook.busy_seconds
  live turn_back_at = book.outlook.turn_back_at

  <svg
    class="timeline"
    viewBox="0 0 {width} 74"
    role="img"
    aria-label="A reserve of {words.length(book.reserve)} reaches back from {hour_and_minute(night.closes_at)} to {hour_and_minute(@turn_back_at)}"
  >
    <Span night={night} from={night.opened_at} to={night.closes_at} class="window"/>
    <Span night={night} from={night.opened_at} to={book.now} class="gone"/>
    <Span night={night} from={book.now} to={@free_at} class="busy"/>
    for i, tap in book.tally.taps key i {
      if tap.became() is some(stage) and stage is :passed | :failed {
        <circle class="star {stage.name}" cx={place(night, tap.at)} cy={star_y(i)} r="1.7"/>
      }
    }
    if book.outlook.fitting.first() is some(next) {
      patched_at = @free_at + 60 * book.pace.expected(next.plan.patch)
      <Span night={night} from={@free_at} to={patched_at} class="next-patch"/>
      <Span
        night={night}
        from={@turn_back_at - 60 * book.rollback_pace.expected(next.plan.rollback)}
        to={@turn_back_at}
        class="next-rollback"
      />
      <text class="legend" x={width / 2.0} y="70" text-anchor="middle">
        "dashes: one more server"
      </text>
    }
    <Ribbon night={night}/>
    <g class="now" transform="translate({place(night, book.now)})">
      <path class="moon" d="M1 1a7.5 7.5 0 1 0 6 10.5a6.3 6.3 0 0 1-6-10.5Z"/>
      <line y1="19" y2="57"/>
    </g>
    <text y="70">{hour_and_minute(night.opened_at)}</text>
    <text x={width} y="70" text-anchor="end">"closes {hour_and_minute(night.closes_at)}"</text>
  </svg>
}

view Span(night: Night, from: Int, to: Int, ...rect) {
  <rect
    x={place(night, from)}
    y="27"
    width={place(night, to) - place(night, from)}
    height="22"
    ...
  />
}

// It's always full length, and slides out from behind the closing time.
view Ribbon(night: Night) {
  live tip = place(night, book.outlook.turn_back_at)

  <svg class="slot" width={width} height="74">
    <g class="ribbon" transform="translate({@tip})">
      <path class="silk" d="M0 23H{width}V53H0L7 38Z"/>
      <path class="stitch" d="M6 26.5H{width}M6 49.5H{width}"/>
      if width - @tip >= room_for_name { <text x="16" y="42">"reserve"</text> }
    </g>
  </svg>
  <line class="closing" x1={width} x2={width} y1="19" y2="57"/>
}
