// How long tonight's timed rollbacks really took, beside how long they were planned to.
import ./server { Minutes }
import ./tally { Tally }
import ./tap { Tap }

// Anything quicker is someone catching up on her taps.
const shortest_rollback_seconds = 30

// The pace is `took_seconds` for every `planned_minutes`. The totals are kept apart from it, since
// a rollback that kept within its estimate adds to them even when it leaves the pace alone.
pub data RollbackPace {
  took_seconds: Int = 60,
  planned_minutes: Int = 1,
  total_seconds: Int = 0,
  total_minutes: Int = 0,
} where took_seconds > 0 and planned_minutes > 0 and total_seconds >= 0 and total_minutes >= 0

// How many minutes a rollback should take tonight.
pub fn RollbackPace.expected(self, planned: Minutes) -> Int {
  claim result >= planned and result == rollback_estimate(self, planned)

  // A quick pace gives the plan. Otherwise it's the nearest minute, and a half goes up.
  claim if @took_seconds <= 60 * @planned_minutes {
    result == planned
  } else {
    (60 * result - 30) * @planned_minutes
      <= planned * @took_seconds
      < (60 * result + 30) * @planned_minutes
  }

  max(planned, (planned * @took_seconds + 30 * @planned_minutes) / (60 * @planned_minutes))
}

// The same, for claims that add up estimates, since this one can't overflow.
pub spec fn rollback_estimate(pace: RollbackPace, planned: Minutes) -> Int {
  claim result >= planned

  scaled_plan(planned, pace.took_seconds, pace.planned_minutes)
}

pub spec fn scaled_plan(planned: Minutes, seconds: Int, for_minutes: Int) -> Int {
  claim result >= planned

  if for_minutes <= 0 { return planned }
  max(planned, (planned * seconds + 30 * for_minutes) / (60 * for_minutes))
}

// The pace as a percentage of the plan, to the nearest one.
pub fn RollbackPace.percent(self) -> Int {
  (100 * @took_seconds + 30 * @planned_minutes) / (60 * @planned_minutes)
}

fn RollbackPace.after_rollback(self, planned: Minutes, seconds: Int) -> RollbackPace {
  // One that kept within its estimate lengthens no other.
  claim if seconds <= 60 * rollback_estimate(self, planned) {
    every other: Minutes {
      rollback_estimate(result, other) <= rollback_estimate(self, other)
    }
  }

  if seconds < shortest_rollback_seconds { return self }
  total_seconds = @total_seconds + seconds
  total_minutes = @total_minutes + planned
  is_slower = total_seconds * @planned_minutes > @took_seconds * total_minutes
  if is_slower and seconds <= 60 * @expected(planned) {
    return RollbackPace { ..self, total_seconds, total_minutes }
  }

  prove every other: Minutes {
    is_slower or scaled_plan(other, total_seconds, total_minutes) <= rollback_estimate(self, other)
  } by {
    no_slower_no_longer(other, total_seconds, total_minutes, @took_seconds, @planned_minutes)
  }

  RollbackPace {
    took_seconds: total_seconds,
    planned_minutes: total_minutes,
    total_seconds,
    total_minutes,
  }
}

// The pace of the rollbacks that were timed to their end.
pub fn RollbackPace.new(tally: Tally) -> RollbackPace {
  claim timings_of(result) == rollback_timings(tally, tally.taps)

  var pace = RollbackPace {}
  for done, tap in tally.taps {
    invariant timings_of(pace) == rollback_timings(tally, tally.taps[..done])

    mark = tap.as_mark() else continue
    if mark.was != :rolling_back { continue }
    seconds = mark.took_seconds else continue
    prove tally.get(mark.server) is not none  // So the panic below is never reached.
    plan = tally.get(mark.server)?.plan else panic("every tap's server is in the batch")
    pace = pace.after_rollback(plan.rollback, seconds)
  }

  pace
}

pub spec data RollbackTimings {
  took_seconds: Int = 60,
  planned_minutes: Int = 1,
  total_seconds: Int = 0,
  total_minutes: Int = 0,
}

spec fn timings_of(pace: RollbackPace) -> RollbackTimings {
  RollbackTimings {
    took_seconds: pace.took_seconds,
    planned_minutes: pace.planned_minutes,
    total_seconds: pace.total_seconds,
    total_minutes: pace.total_minutes,
  }
}

// The rollbacks that count toward their pace, added up, and the pace that they leave.
pub spec fn rollback_timings(tally: Tally, taps: [Tap]) -> RollbackTimings {
  claim result.took_seconds > 0 and result.planned_minutes > 0
  claim result.total_seconds >= 0 and result.total_minutes >= 0

  last = taps.last() else return RollbackTimings {}
  so_far = rollback_timings(tally, taps[..taps.size - 1])
  end = last.as_mark() else return so_far
  took = end.took_seconds else return so_far
  if end.was != :rolling_back or end.became != :rolled_back or took < 30 { return so_far }
  plan = tally.get(end.server)?.plan else return so_far
  total_seconds = so_far.total_seconds + took
  total_minutes = so_far.total_minutes + plan.rollback
  overran = took > 60 * scaled_plan(plan.rollback, so_far.took_seconds, so_far.planned_minutes)
  if overran or total_seconds * so_far.planned_minutes <= so_far.took_seconds * total_minutes {
    RollbackTimings {
      took_seconds: total_seconds,
      planned_minutes: total_minutes,
      total_seconds,
      total_minutes,
    }
  } else {
    RollbackTimings { ..so_far, total_seconds, total_minutes }
  }
}

pub proof fn same_plans_same_timings(one: Tally, other: Tally, taps: [Tap]) {
  require every tap in taps {
    if tap.deed is :mark(mark) { one.get(mark.server)?.plan == other.get(mark.server)?.plan }
  }

  claim rollback_timings(one, taps) == rollback_timings(other, taps)

  if taps.size > 0 { same_plans_same_timings(one, other, taps[..taps.size - 1]) }
}

pub proof fn no_slower_no_longer(
  planned: Minutes,
  seconds: Int,
  minutes: Int,
  was_seconds: Int,
  was_minutes: Int,
) {
  require seconds > 0 and minutes > 0 and was_seconds > 0 and was_minutes > 0

  claim if seconds * was_minutes <= was_seconds * minutes {
    scaled_plan(planned, seconds, minutes) <= scaled_plan(planned, was_seconds, was_minutes)
  }

  if seconds * was_minutes <= was_seconds * minutes {
    limit = 60 * scaled_plan(planned, was_seconds, was_minutes) + 30
    prove planned * seconds < limit * minutes
  }
}
