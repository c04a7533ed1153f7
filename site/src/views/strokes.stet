// The tally itself, with a pen stroke for each finished server.
import ../book
import ../rules/server { Stage }
import ../words

pub view Strokes() {
  <div>
    <dl class="tally">
      for stage in [Stage.passed, Stage.failed, Stage.rolled_back] {
        count = book.tally.count(stage)
        if count == 0 and stage != :passed { continue }
        <div class="tally-{stage.name}">
          <dt><b>"{count}"</b> " {stage.label}"</dt>
          <dd>
            for gate in 0..count.ceil_div(5) {
              <Gate first={5 * gate} strokes={min(5, count - 5 * gate)}/>
            }
            if count == 0 { <span class="aside">"Each one earns a stroke."</span> }
          </dd>
        </div>
      }
    </dl>
    <p class="aside pace">{words.pace_note(book.pace, book.rollback_pace)}</p>
  </div>
}

// Up to four uprights, and a fifth stroke across them.
view Gate(first: Int, strokes: Int) {
  <svg viewBox="0 0 52 40" aria-hidden="true">
    for i in 0..strokes {
      (lean, drop) = (wobble(first + i), wobble(3 * (first + i) + 2))
      if i < 4 {
        <path pathLength="1" d="M{10 + 10 * i} {5.0 + drop}q{lean} 15 {drop - lean} 30"/>
      } else {
        <path pathLength="1" d="M2 {29.0 + drop}q22 {lean - 11.0} 47 -18"/>
      }
    }
  </svg>
}

// No two neighbors are drawn alike, but each stroke is the same every time that it's drawn.
fn wobble(stroke: Int) -> F64 { F64(stroke * 5 % 7 - 3) * 0.45 }
