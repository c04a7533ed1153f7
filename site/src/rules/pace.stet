// Tonight's pace, which is how long the patches really took beside how long they were planned to.
import ./server { Minutes }

// A result that comes sooner than this after its start is someone catching up on her taps. Taking
// it for a real patch would make every other server look as if it took no time.
const shortest_patch_seconds = 30

// One or two quick passes may be luck, or a slip of the thumb.
const passes_to_trust = 3

pub data Pace { patches: Int = 0, passes: Int = 0, took_seconds: Int = 0, planned_minutes: Int = 0 }
  where if patches == 0 {
    took_seconds == 0 and planned_minutes == 0
  } else {
    patches > 0 and took_seconds > 0 and planned_minutes > 0
  }

// Whether it's quicker than the plan, and too few patches have passed for that to be trusted.
pub fn Pace.is_held_back(self) -> Bool {
  @passes < passes_to_trust and @took_seconds < 60 * @planned_minutes
}

// How many minutes a patch should take tonight.
pub fn Pace.expected(self, planned: Minutes) -> Int {
  claim result >= 1 and result == estimate(self, planned)
  claim if @patches == 0 { result == planned }

  // Until three have passed, a quick pace gives the plan. Otherwise it's the plan scaled by the
  // pace, and rounded up to the next whole minute.
  claim if @passes < 3 and @took_seconds < 60 * @planned_minutes {
    result == planned
  } else if @patches > 0 {
    (result - 1) * 60 * @planned_minutes < planned * @took_seconds <= result * 60 * @planned_minutes
  }

  if @patches == 0 or @is_held_back() { return planned }
  (planned * @took_seconds).ceil_div(60 * @planned_minutes)
}

// The same, for claims that add up estimates, since this one can't overflow.
pub spec fn estimate(pace: Pace, planned: Minutes) -> Int {
  claim result >= 1

  if pace.patches == 0 { return planned }
  scaled = (planned * pace.took_seconds).ceil_div(60 * pace.planned_minutes)
  if pace.passes < 3 { max(planned, scaled) } else { scaled }
}

// Counts a patch's time, without counting it as a pass.
pub fn Pace.with_patch(self, planned: Minutes, seconds: Int) -> Pace {
  Pace {
    patches: @patches + 1,
    passes: @passes,
    took_seconds: @took_seconds + seconds,
    planned_minutes: @planned_minutes + planned,
  }
}

pub fn Pace.after_pass(self, planned: Minutes, seconds: Int) -> Pace {
  claim if seconds < 30 {
    result == self
  } else {
    result.patches == @patches + 1
      and result.passes == @passes + 1
      and result.took_seconds == @took_seconds + seconds
      and result.planned_minutes == @planned_minutes + planned
  }

  if seconds < shortest_patch_seconds { return self }
  Pace { ..@with_patch(planned, seconds), passes: @passes + 1 }
}

// A patch that was given up may have stopped halfway, so it only counts if it had already overrun.
pub fn Pace.after_failure(self, planned: Minutes, seconds: Int) -> Pace {
  claim if seconds <= 60 * @expected(planned) {
    result == self
  } else {
    result.patches == @patches + 1
      and result.passes == @passes
      and result.took_seconds == @took_seconds + seconds
      and result.planned_minutes == @planned_minutes + planned
  }

  // A failure never makes another server look quicker than it did.
  claim every other: Minutes {
    if result.expected(other) returns now {
      if @expected(other) returns was { now >= was }
    }
  }

  if seconds > 60 * @expected(planned) { @with_patch(planned, seconds) } else { self }
}

// Whether a patch that has run this long would slow the pace, even if it passed this second.
pub fn Pace.is_slowed_by(self, planned: Minutes, seconds: Int) -> Bool {
  claim result
    == (seconds >= 30
      and if @patches == 0 {
        seconds > 60 * planned
      } else {
        (@took_seconds + seconds) * @planned_minutes > @took_seconds * (@planned_minutes + planned)
      })

  if @patches == 0 { return seconds > 60 * planned }
  seconds >= shortest_patch_seconds and seconds * @planned_minutes > planned * @took_seconds
}

// A patch that's under way.
pub data Run { planned: Minutes, seconds: Int }

// Of the running patches that would slow the pace, counts those that together slow it most. One
// that's quicker than the pace so far only waters it down, so each round leaves those out, and the
// pace gets slower until a round changes nothing.
pub fn Pace.slowest_with(self, runs: [Run]) -> Pace {
  claim is_slowest(self, runs, result)

  var pace = self
  loop {
    next = @with_slow_runs(runs, pace)
    if next == pace { return pace }
    pace = next
  }
}

fn Pace.with_slow_runs(self, runs: [Run], least: Pace) -> Pace {
  claim adds_up(self, runs.filter(run => counts(self, run, least)), result)

  var pace = self
  for done, run in runs {
    invariant adds_up(self, runs[..done].filter(earlier => counts(self, earlier, least)), pace)

    if @is_slowed_by(run.planned, run.seconds)
        and run.seconds * least.planned_minutes >= run.planned * least.took_seconds {
      pace = pace.with_patch(run.planned, run.seconds)
    }
  }

  pace
}

// It counts just the patches that are at least as slow as itself, so no other choice is slower.
pub spec fn is_slowest(ended: Pace, runs: [Run], pace: Pace) -> Bool {
  adds_up(ended, runs.filter(run => counts(ended, run, pace)), pace)
}

spec fn counts(ended: Pace, run: Run, pace: Pace) -> Bool {
  is_slow = if ended.patches == 0 { run.seconds > 60 * run.planned } else { lag(run, ended) > 0 }
  run.seconds >= 30 and is_slow and lag(run, pace) >= 0
}

// How far a patch is behind a pace, in seconds times that pace's planned minutes.
spec fn lag(run: Run, pace: Pace) -> Int {
  run.seconds * pace.planned_minutes - run.planned * pace.took_seconds
}

spec fn adds_up(ended: Pace, runs: [Run], pace: Pace) -> Bool {
  pace.patches == ended.patches + runs.size
    and pace.passes == ended.passes
    and pace.took_seconds == ended.took_seconds + runs.sum(run => run.seconds)
    and pace.planned_minutes == ended.planned_minutes + runs.sum(run => run.planned)
}

pub proof fn longer_runs_shorten_nothing(
  ended: Pace,
  were: [Run],
  was: Pace,
  runs: [Run],
  pace: Pace,
  planned: Minutes,
) {
  require is_slowest(ended, were, was) and is_slowest(ended, runs, pace) and have_run_on(were, runs)

  claim estimate(was, planned) <= estimate(pace, planned)

  // The patches that counted before lag the new pace no more than those that make it up.
  before = were.filter(run => counts(ended, run, was))
  now = runs.filter(run => counts(ended, run, pace))
  no_choice_lags_more(ended, were, was, runs, pace)
  lags_add_up(before, pace)
  lags_add_up(now, pace)
  prove was.took_seconds * pace.planned_minutes <= pace.took_seconds * was.planned_minutes

  if was.patches == 0 {
    prove now.sum(run => run.seconds) >= 60 * now.sum(run => run.planned)
  } else {
    prove pace.patches > 0
    minutes = (planned * pace.took_seconds).ceil_div(60 * pace.planned_minutes)
    prove planned * was.took_seconds <= 60 * minutes * was.planned_minutes
  }
}

spec fn have_run_on(were: [Run], runs: [Run]) -> Bool {
  were.size == runs.size and every i, run in runs {
    were[i].planned == run.planned and were[i].seconds <= run.seconds
  }
}

proof fn no_choice_lags_more(ended: Pace, were: [Run], was: Pace, runs: [Run], pace: Pace) {
  require have_run_on(were, runs)

  claim were.filter(run => counts(ended, run, was)).sum(run => lag(run, pace))
    <= runs.filter(run => counts(ended, run, pace)).sum(run => lag(run, pace))

  if runs.size > 0 {
    last = runs.size - 1
    no_choice_lags_more(ended, were[..last], was, runs[..last], pace)
    prove lag(were[last], pace) <= lag(runs[last], pace)
    prove lag(were[last], ended) <= lag(runs[last], ended)
  }
}

proof fn lags_add_up(runs: [Run], pace: Pace) {
  claim runs.sum(run => lag(run, pace))
    == runs.sum(run => run.seconds) * pace.planned_minutes
      - runs.sum(run => run.planned) * pace.took_seconds

  if runs.size > 0 { lags_add_up(runs[..runs.size - 1], pace) }
}

// The time that was taken, as a percentage of the plan, to the nearest one.
pub fn Pace.percent(self) -> Int {
  if @patches == 0 { return 100 }
  (100 * @took_seconds + 30 * @planned_minutes) / (60 * @planned_minutes)
}
