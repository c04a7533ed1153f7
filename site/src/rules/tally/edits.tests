fn names(tally: Tally) -> Text { tally.servers.map(server => server.plan.name).join(" ") }

test "a server that has been tapped can't be removed" {
  var tally = three_servers()
  tally.record(0, :failed, 0)
  tally.record(1, :rolled_back, 0)
  for id in 0..3 { tally.remove(id) }
  expect names(tally) == "ash birch"
}

test "no two servers share a name" {
  var tally = three_servers()
  tally.add(Plan { name: "ASH", patch: 1, rollback: 1 })
  tally.revise(1, Plan { name: "cedar", patch: 1, rollback: 1 })
  expect tally == three_servers()
}

test "undo finds its server after the batch has been edited, and leaves the edits" {
  var tally = three_servers()
  tally.record(1, :passed, 0)
  tally.revise(1, Plan { name: "beech", patch: 20, rollback: 9 })
  tally.add(Plan { name: "damson", patch: 1, rollback: 1 })
  tally.move(1, none)
  tally.move(3, 2)
  tally.remove(0)
  expect tally.reserve() == 9
  tally.undo()
  expect tally.reserve() == 0
  expect names(tally) == "damson cedar beech"
}

test "a list respells, moves, adds and drops servers, and undo still finds the one that was tapped" {
  var tally = three_servers()
  tally.record(1, :passed, 0)
  plans: List<Plan> = [
    Plan { name: "damson", patch: 1, rollback: 1 },
    Plan { name: "BIRCH", patch: 20, rollback: 9 },
    Plan { name: "ash", patch: 10, rollback: 4 },
  ]
  revised = tally.revision(plans)
  expect (revised.added, revised.changed, revised.dropped.size) == (1, 1, 1)
  expect tally.relist(plans)
  expect names(tally) == "damson BIRCH ash" and tally.reserve() == 9
  tally.undo()
  expect names(tally) == "damson BIRCH ash" and tally.reserve() == 0
}

test "a list can't drop a server that has been tapped, even if it's rolled back" {
  var tally = three_servers()
  tally.record(1, each(Outcome.passed, Outcome.failed, Outcome.rolled_back), 0)
  was = tally
  expect not tally.relist([Plan { name: "ash", patch: 1, rollback: 1 }])
  expect tally == was
}

test "of two names with one key in an early save, a list keeps the one that it spells" {
  twins: List<Plan> = [
    Plan { name: "zürich", patch: 10, rollback: 5 },
    Plan { name: "ZÜRICH", patch: 10, rollback: 5 },
  ]
  tapped = each(0, 1)
  var tally = Tally(twins)
  tally.record(tapped, :passed, 0)
  expect not tally.relist([twins[1 - tapped]])
  expect tally.relist([twins[tapped]])
  expect tally.servers == [Server { id: tapped, plan: twins[tapped], stage: :passed }]
}
