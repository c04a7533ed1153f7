// Tonight's pace, which is how long the patches really took beside how long they were planned to.
import ./clock { Instant }
import ./server { Minutes }
import ./tally { Tally }
import ./tap { Mark, Tap }

// A result that comes sooner than this after its start is someone catching up on her taps. Taking
// it for a real patch would make every other server look as if it took no time.
const shortest_patch_seconds = 30

// One or two quick passes may be luck, or a slip of the thumb.
const passes_to_trust = 3

pub data Pace { patches: Int = 0, passes: Int = 0, took_seconds: Int = 0, planned_minutes: Int = 0 }
  where if patches == 0 {
    took_seconds == 0 and planned_minutes == 0
  } else {
    patches > 0 and took_seconds > 0 and planned_minutes > 0
  }

// Whether it's quicker than the plan, and too few patches have passed for that to be trusted.
pub fn Pace.is_held_back(self) -> Bool {
  @passes < passes_to_trust and @took_seconds < 60 * @planned_minutes
}

// How many minutes a patch should take tonight.
pub fn Pace.expected(self, planned: Minutes) -> Int {
  claim result >= 1 and result == estimate(self, planned)
  claim if @patches == 0 { result == planned }

  // Until three have passed, a quick pace gives the plan. Otherwise it's the plan scaled by the
  // pace, and rounded up to the next whole minute.
  claim if @passes < 3 and @took_seconds < 60 * @planned_minutes {
    result == planned
  } else if @patches > 0 {
    (result - 1) * 60 * @planned_minutes < planned * @took_seconds <= result * 60 * @planned_minutes
  }

  if @patches == 0 or @is_held_back() { return planned }
  (planned * @took_seconds).ceil_div(60 * @planned_minutes)
}

// The same, for claims that add up estimates, since this one can't overflow.
pub spec fn estimate(pace: Pace, planned: Minutes) -> Int {
  claim result >= 1

  if pace.patches == 0 { return planned }
  scaled = (planned * pace.took_seconds).ceil_div(60 * pace.planned_minutes)
  if pace.passes < 3 { max(planned, scaled) } else { scaled }
}

// The time that was taken, as a percentage of the plan, to the nearest one.
pub fn Pace.percent(self) -> Int {
  if @patches == 0 { return 100 }
  (100 * @took_seconds + 30 * @planned_minutes) / (60 * @planned_minutes)
}

// Counts a patch's time, without counting it as a pass.
fn Pace.with_patch(self, planned: Minutes, seconds: Int) -> Pace {
  Pace {
    patches: @patches + 1,
    passes: @passes,
    took_seconds: @took_seconds + seconds,
    planned_minutes: @planned_minutes + planned,
  }
}

fn Pace.after_pass(self, planned: Minutes, seconds: Int) -> Pace {
  claim if seconds < 30 {
    result == self
  } else {
    result.patches == @patches + 1
      and result.passes == @passes + 1
      and result.took_seconds == @took_seconds + seconds
      and result.planned_minutes == @planned_minutes + planned
  }

  if seconds < shortest_patch_seconds { return self }
  Pace { ..@with_patch(planned, seconds), passes: @passes + 1 }
}

// A patch that was given up may have stopped halfway, so it only counts if it had already overrun.
fn Pace.after_failure(self, planned: Minutes, seconds: Int) -> Pace {
  claim if seconds <= 60 * @expected(planned) {
    result == self
  } else {
    result.patches == @patches + 1
      and result.passes == @passes
      and result.took_seconds == @took_seconds + seconds
      and result.planned_minutes == @planned_minutes + planned
  }

  // A failure never makes another server look quicker than it did.
  claim every other: Minutes {
    if result.expected(other) returns now {
      if @expected(other) returns was { now >= was }
    }
  }

  if seconds > 60 * @expected(planned) { @with_patch(planned, seconds) } else { self }
}

// The pace of the patches that have ended. One that's under way is measured against this.
pub fn Pace.new(tally: Tally) -> Pace {
  claim result.patches == timings(tally, tally.taps).patches
  claim result.passes == standing_passes(tally.taps, tally.taps.size)
  claim result.took_seconds == timings(tally, tally.taps).took_seconds
  claim result.planned_minutes == timings(tally, tally.taps).planned_minutes

  // She's never promised a quicker night than she planned, unless a patch passed early, and
  // she hasn't changed that to a failure.
  claim result.took_seconds >= 60 * result.planned_minutes or any i, tap in tally.taps {
    tap.deed is :mark(mark)
      and passed_early(tally, mark)
      and not failed_later(tally.taps[i + 1..], mark.server)
  }

  // Nor is she before three have passed.
  claim standing_passes(tally.taps, tally.taps.size) >= 3 or shortens_no_plan(result)

  var pace = Pace {}
  for done, tap in tally.taps {
    invariant pace.passes == standing_passes(tally.taps, done)
    invariant timings(tally, tally.taps[..done]) == Timings {
      patches: pace.patches,
      took_seconds: pace.took_seconds,
      planned_minutes: pace.planned_minutes,
    }

    mark = tap.as_mark() else continue
    if mark.was != :started { continue }
    seconds = mark.took_seconds else panic("a tap that ends a patch is timed")
    prove tally.get(mark.server) is not none  // So the panic below is never reached.
    plan = tally.get(mark.server)?.plan else panic("every tap's server is in the batch")
    pace = if mark.became == :rolled_back {
      // With no Failed tap, the time includes the rollback.
      pace.after_failure(plan.patch, seconds - 60 * plan.rollback)
    } else if mark.became != :passed or failed_later(tally.taps[done + 1..], mark.server) {
      pace.after_failure(plan.patch, seconds)
    } else {
      pace.after_pass(plan.patch, seconds)
    }
  }

  pace
}

// She changed this server's pass to a failure before it was rolled back. A Failed that
// abandons a rollback isn't such a change.
fn failed_later(later: [Tap], id: Int) -> Bool {
  claim result == any i, next in later {
    next.server() == id
      and next.was() == :passed
      and next.became() == :failed
      and every between in 0..i {
        later[between].server() != id or later[between].became() != :rolled_back
      }
  }

  last_word = later.first_where(
    other => other.server() == id
      and (other.became() == :rolled_back or (other.was() == :passed and other.became() == :failed))
  )
  last_word?.became() == :failed
}

spec data Timings { patches: Int = 0, took_seconds: Int = 0, planned_minutes: Int = 0 }

// The patches that count toward the pace, added up. Each runs from a start to its server's next
// tap, less its planned rollback if that tap was Rolled back.
spec fn timings(tally: Tally, taps: [Tap]) -> Timings {
  last = taps.last() else return Timings {}
  earlier = taps[..taps.size - 1]
  so_far = timings(tally, earlier)
  end = last.as_mark() else return so_far
  start = earlier.last_where(tap => tap.server() == end.server) else return so_far
  plan = tally.get(end.server)?.plan else return so_far
  planned = plan.patch
  took = last.at - start.at - (if end.became == :rolled_back { 60 * plan.rollback } else { 0 })
  scaled = if so_far.planned_minutes <= 0 {
    planned
  } else {
    (planned * so_far.took_seconds).ceil_div(60 * so_far.planned_minutes)
  }

  is_trusted = standing_passes(tally.taps, earlier.size) >= 3
  expected = if is_trusted { scaled } else { max(planned, scaled) }
  later = tally.taps[min(taps.size, tally.taps.size)..]
  counts = match end.became {
    :passed if not failed_later(later, end.server) => took >= 30
    :passed | :failed | :rolling_back | :rolled_back => took > 60 * expected
    else => false
  }

  if start.became() != :started or not counts { return so_far }
  Timings {
    patches: so_far.patches + 1,
    took_seconds: so_far.took_seconds + took,
    planned_minutes: so_far.planned_minutes + planned,
  }
}

// How many of the first `size` taps are timed passes that she hasn't changed to failures.
pub spec fn standing_passes(taps: [Tap], size: Int) -> Int {
  if not (0 < size <= taps.size) { return 0 }
  stands = taps[size - 1].deed is :mark(mark)
    and mark.became == :passed
    and mark.took_seconds is some(took)
    and took >= 30
    and not failed_later(taps[size..], mark.server)
  standing_passes(taps, size - 1) + (if stands { 1 } else { 0 })
}

spec fn shortens_no_plan(pace: Pace) -> Bool {
  every planned: Minutes { estimate(pace, planned) >= planned }
}

spec fn passed_early(tally: Tally, mark: Mark) -> Bool {
  mark.became == :passed
    and mark.took_seconds is some(took)
    and tally.get(mark.server) is some(server)
    and took < 60 * server.plan.patch
}

// The pace for a server that's yet to start. A patch that's running slow counts before it ends, or
// its result would take back what the page had promised.
pub fn Pace.at(tally: Tally, now: Instant) -> Pace {
  claim if Pace(tally) returns so_far { is_slowest(so_far, runs_at(tally, now), result) }
  claim standing_passes(tally.taps, tally.taps.size) >= 3 or shortens_no_plan(result)

  Pace(tally).slowest_with(runs_at(tally, now))
}

// A patch that's under way.
data Run { planned: Minutes, seconds: Int }

// How long each server's patch has been under way, which is 0 if it isn't.
fn runs_at(tally: Tally, now: Instant) -> List<Run> {
  claim result.size == tally.servers.size and every i, server in tally.servers {
    result[i].planned == server.plan.patch
      and if tally.started_at(server.id) is some(start) {
        start + result[i].seconds == now
      } else {
        result[i].seconds == 0
      }
  }

  tally.servers.map(server => Run {
    planned: server.plan.patch,
    seconds: if server.stage == :started {
      now - (tally.started_at(server.id) else now)
    } else {
      0
    },
  })
}

// Of the running patches that would slow the pace, counts those that together slow it most. One
// that's quicker than the pace so far only waters it down, so each round leaves those out, and the
// pace gets slower until a round changes nothing.
fn Pace.slowest_with(self, runs: [Run]) -> Pace {
  claim is_slowest(self, runs, result)

  var pace = self
  loop {
    next = @with_slow_runs(runs, pace)
    if next == pace { return pace }
    pace = next
  }
}

fn Pace.with_slow_runs(self, runs: [Run], least: Pace) -> Pace {
  claim adds_up(self, runs.filter(run => counts(self, run, least)), result)

  var pace = self
  for done, run in runs {
    invariant adds_up(self, runs[..done].filter(earlier => counts(self, earlier, least)), pace)

    if @is_slowed_by(run.planned, run.seconds)
        and run.seconds * least.planned_minutes >= run.planned * least.took_seconds {
      pace = pace.with_patch(run.planned, run.seconds)
    }
  }

  pace
}

// Whether a patch that has run this long would slow the pace, even if it passed this second.
fn Pace.is_slowed_by(self, planned: Minutes, seconds: Int) -> Bool {
  claim result
    == (seconds >= 30
      and if @patches == 0 {
        seconds > 60 * planned
      } else {
        (@took_seconds + seconds) * @planned_minutes > @took_seconds * (@planned_minutes + planned)
      })

  if @patches == 0 { return seconds > 60 * planned }
  seconds >= shortest_patch_seconds and seconds * @planned_minutes > planned * @took_seconds
}

// It counts just the patches that are at least as slow as itself, so no other choice is slower.
spec fn is_slowest(ended: Pace, runs: [Run], pace: Pace) -> Bool {
  adds_up(ended, runs.filter(run => counts(ended, run, pace)), pace)
}

spec fn counts(ended: Pace, run: Run, pace: Pace) -> Bool {
  is_slow = if ended.patches == 0 { run.seconds > 60 * run.planned } else { lag(run, ended) > 0 }
  run.seconds >= 30 and is_slow and lag(run, pace) >= 0
}

// How far a patch is behind a pace, in seconds times that pace's planned minutes.
spec fn lag(run: Run, pace: Pace) -> Int {
  run.seconds * pace.planned_minutes - run.planned * pace.took_seconds
}

spec fn adds_up(ended: Pace, runs: [Run], pace: Pace) -> Bool {
  pace.patches == ended.patches + runs.size
    and pace.passes == ended.passes
    and pace.took_seconds == ended.took_seconds + runs.sum(run => run.seconds)
    and pace.planned_minutes == ended.planned_minutes + runs.sum(run => run.planned)
}

// While nothing is tapped or edited, time passing never shortens an estimate.
pub proof fn waiting_shortens_nothing(
  tally: Tally,
  planned: Minutes,
  earlier: Instant,
  later: Instant,
) {
  require earlier <= later

  claim estimate(Pace.at(tally, earlier), planned) <= estimate(Pace.at(tally, later), planned)

  longer_runs_shorten_nothing(
    Pace(tally),
    runs_at(tally, earlier),
    Pace.at(tally, earlier),
    runs_at(tally, later),
    Pace.at(tally, later),
    planned,
  )
}

proof fn longer_runs_shorten_nothing(
  ended: Pace,
  were: [Run],
  was: Pace,
  runs: [Run],
  pace: Pace,
  planned: Minutes,
) {
  require is_slowest(ended, were, was) and is_slowest(ended, runs, pace) and have_run_on(were, runs)

  claim estimate(was, planned) <= estimate(pace, planned)

  // The patches that counted before lag the new pace no more than those that make it up.
  before = were.filter(run => counts(ended, run, was))
  now = runs.filter(run => counts(ended, run, pace))
  no_choice_lags_more(ended, were, was, runs, pace)
  lags_add_up(before, pace)
  lags_add_up(now, pace)
  prove was.took_seconds * pace.planned_minutes <= pace.took_seconds * was.planned_minutes

  if was.patches == 0 {
    prove now.sum(run => run.seconds) >= 60 * now.sum(run => run.planned)
  } else {
    prove pace.patches > 0
    minutes = (planned * pace.took_seconds).ceil_div(60 * pace.planned_minutes)
    prove planned * was.took_seconds <= 60 * minutes * was.planned_minutes
  }
}

spec fn have_run_on(were: [Run], runs: [Run]) -> Bool {
  were.size == runs.size and every i, run in runs {
    were[i].planned == run.planned and were[i].seconds <= run.seconds
  }
}

proof fn no_choice_lags_more(ended: Pace, were: [Run], was: Pace, runs: [Run], pace: Pace) {
  require have_run_on(were, runs)

  claim were.filter(run => counts(ended, run, was)).sum(run => lag(run, pace))
    <= runs.filter(run => counts(ended, run, pace)).sum(run => lag(run, pace))

  if runs.size > 0 {
    last = runs.size - 1
    no_choice_lags_more(ended, were[..last], was, runs[..last], pace)
    prove lag(were[last], pace) <= lag(runs[last], pace)
    prove lag(were[last], ended) <= lag(runs[last], ended)
  }
}

proof fn lags_add_up(runs: [Run], pace: Pace) {
  claim runs.sum(run => lag(run, pace))
    == runs.sum(run => run.seconds) * pace.planned_minutes
      - runs.sum(run => run.planned) * pace.took_seconds

  if runs.size > 0 { lags_add_up(runs[..runs.size - 1], pace) }
}
