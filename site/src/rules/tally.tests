const closing = 3600

fn three_servers() -> Tally {
  Tally([
    Plan { name: "ash", patch: 10, rollback: 4 },
    Plan { name: "birch", patch: 20, rollback: 7 },
    Plan { name: "cedar", patch: 5, rollback: 2 },
  ])
}

test "a start that fits to the second is allowed, and one a second later isn't" {
  var tally = three_servers()
  expect tally.start(0, 0, closing)
  tally.record(0, :passed, 15 * 60)

  // Birch needs 30 minutes at this pace, 7 to roll back, and ash's 4.
  expect not tally.start(1, closing - 41 * 60 + 1, closing)
  expect tally.start(1, closing - 41 * 60, closing)
  expect tally.reserve() == 11
}

test "a failed server stays in the reserve until it's rolled back, and can then be tried again" {
  var tally = three_servers()
  expect tally.start(1, 0, closing)
  tally.record(1, :failed, 60)
  expect tally.reserve() == 7
  expect not tally.start(1, 60, closing)
  tally.record(1, :rolled_back, 120)
  expect tally.reserve() == 0
  expect tally.start(1, 120, closing)
}

test "a result is taken after closing, for a server that was never started" {
  var tally = three_servers()
  tally.record(2, :passed, closing + 1)
  expect tally.reserve() == 2
  expect Pace(tally).patches == 0
}

test "the same result twice is one tap" {
  var tally = three_servers()
  tally.record(0, :passed, 0)
  tally.record(0, :passed, 1)
  tally.undo()
  expect tally == three_servers()
}

test "a result that's undone leaves the patch running from its first start" {
  var tally = three_servers()
  expect tally.start(0, 0, closing)
  tally.record(0, :passed, 60)
  tally.undo()
  tally.record(0, :passed, 12 * 60)
  expect Pace(tally) == Pace { patches: 1, passes: 1, took_seconds: 720, planned_minutes: 10 }
}

test "only a patch's own failure takes its pass out of the pace, and a late pass doesn't restore it" {
  var tally = three_servers()
  expect tally.start(0, 0, closing)
  tally.record(0, :passed, 5 * 60)
  tally.record(0, :rolled_back, 9 * 60)
  expect tally.start(0, 9 * 60, closing)
  tally.record(0, :passed, 10 * 60)

  // If she mends it by hand, that first minute still wasn't the whole patch.
  for outcome in [Outcome.failed, Outcome.passed] {
    tally.record(0, outcome, 30 * 60)
    expect Pace(tally) == Pace { patches: 1, passes: 1, took_seconds: 300, planned_minutes: 10 }
  }
}

test "abandoning a rollback leaves a pass in the pace, and changing that pass to a failure doesn't" {
  var tally = three_servers()
  expect tally.start(0, 0, closing)
  tally.record(0, :passed, 5 * 60)
  for outcome in [Outcome.failed, Outcome.passed] {
    tally.begin_rollback(0, 5 * 60)
    tally.record(0, outcome, 30 * 60)
    expect Pace(tally) == Pace { patches: 1, passes: 1, took_seconds: 300, planned_minutes: 10 }
  }

  tally.record(0, :failed, 30 * 60)
  expect Pace(tally) == Pace {}
}

test "It ended earlier is just Rolled back, from a tab that missed the end of the rollback" {
  var tally = three_servers()
  expect tally.start(0, 0, closing)
  tally.begin_rollback(0, 60)
  if each(true, false) { tally.undo() } else { tally.record(0, Outcome.all[each(0..3)], 120) }
  var plain = copy tally
  plain.record(0, :rolled_back, 900)
  tally.record_ended_earlier(0, 900)
  expect tally == plain
}
