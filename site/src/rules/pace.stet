// Tonight's pace, which is how long the patches really took beside how long they were planned to.
import ./server { Minutes }

// A result that comes sooner than this after its start is someone catching up on her taps. Taking
// it for a real patch would make every other server look as if it took no time.
const shortest_patch_seconds = 30

// One or two quick passes may be luck, or a slip of the thumb.
const passes_to_trust = 3

pub data Pace { patches: Int = 0, passes: Int = 0, took_seconds: Int = 0, planned_minutes: Int = 0 }
  where if patches == 0 {
    took_seconds == 0 and planned_minutes == 0
  } else {
    patches > 0 and took_seconds > 0 and planned_minutes > 0
  }

// Whether it's quicker than the plan, and too few patches have passed for that to be trusted.
pub fn Pace.is_held_back(self) -> Bool {
  @passes < passes_to_trust and @took_seconds < 60 * @planned_minutes
}

// How many minutes a patch should take tonight.
pub fn Pace.expected(self, planned: Minutes) -> Int {
  claim result >= 1 and result == estimate(self, planned)
  claim if @patches == 0 { result == planned }

  // Until three have passed, a quick pace gives the plan. Otherwise it's the plan scaled by the
  // pace, and rounded up to the next whole minute.
  claim if @passes < 3 and @took_seconds < 60 * @planned_minutes {
    result == planned
  } else if @patches > 0 {
    (result - 1) * 60 * @planned_minutes < planned * @took_seconds <= result * 60 * @planned_minutes
  }

  if @patches == 0 or @is_held_back() { return planned }
  (planned * @took_seconds).ceil_div(60 * @planned_minutes)
}

// The same, for claims that add up estimates, since this one can't overflow.
pub spec fn estimate(pace: Pace, planned: Minutes) -> Int {
  claim result >= 1

  if pace.patches == 0 { return planned }
  scaled = (planned * pace.took_seconds).ceil_div(60 * pace.planned_minutes)
  if pace.passes < 3 { max(planned, scaled) } else { scaled }
}

// Counts a patch's time, without counting it as a pass.
pub fn Pace.with_patch(self, planned: Minutes, seconds: Int) -> Pace {
  Pace {
    patches: @patches + 1,
    passes: @passes,
    took_seconds: @took_seconds + seconds,
    planned_minutes: @planned_minutes + planned,
  }
}

pub fn Pace.after_pass(self, planned: Minutes, seconds: Int) -> Pace {
  claim if seconds < 30 {
    result == self
  } else {
    result.patches == @patches + 1
      and result.passes == @passes + 1
      and result.took_seconds == @took_seconds + seconds
      and result.planned_minutes == @planned_minutes + planned
  }

  if seconds < shortest_patch_seconds { return self }
  Pace { ..@with_patch(planned, seconds), passes: @passes + 1 }
}

// A patch that was given up may have stopped halfway, so it only counts if it had already overrun.
pub fn Pace.after_failure(self, planned: Minutes, seconds: Int) -> Pace {
  claim if seconds <= 60 * @expected(planned) {
    result == self
  } else {
    result.patches == @patches + 1
      and result.passes == @passes
      and result.took_seconds == @took_seconds + seconds
      and result.planned_minutes == @planned_minutes + planned
  }

  // A failure never makes another server look quicker than it did.
  claim every other: Minutes {
    if result.expected(other) returns now {
      if @expected(other) returns was { now >= was }
    }
  }

  if seconds > 60 * @expected(planned) { @with_patch(planned, seconds) } else { self }
}

// Whether a patch that has run this long would slow the pace, even if it passed this second.
pub fn Pace.is_slowed_by(self, planned: Minutes, seconds: Int) -> Bool {
  claim result
    == (seconds >= 30
      and if @patches == 0 {
        seconds > 60 * planned
      } else {
        (@took_seconds + seconds) * @planned_minutes > @took_seconds * (@planned_minutes + planned)
      })

  if @patches == 0 { return seconds > 60 * planned }
  seconds >= shortest_patch_seconds and seconds * @planned_minutes > planned * @took_seconds
}

// The time that was taken, as a percentage of the plan, to the nearest one.
pub fn Pace.percent(self) -> Int {
  if @patches == 0 { return 100 }
  (100 * @took_seconds + 30 * @planned_minutes) / (60 * @planned_minutes)
}
