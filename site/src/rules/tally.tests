const closing = 3600

fn three_servers() -> Tally {
  Tally([
    Plan { name: "ash", patch: 10, rollback: 4 },
    Plan { name: "birch", patch: 20, rollback: 7 },
    Plan { name: "cedar", patch: 5, rollback: 2 },
  ])
}

test "a start that fits to the second is allowed, and one a second later isn't" {
  var tally = three_servers()
  expect tally.start(0, 0, closing)
  tally.record(0, :passed, 15 * 60)

  // Birch needs 30 minutes at this pace, 7 to roll back, and ash's 4.
  expect not tally.start(1, closing - 41 * 60 + 1, closing)
  expect tally.start(1, closing - 41 * 60, closing)
  expect tally.reserve() == 11
}

test "a failed server stays in the reserve until it's rolled back, and can then be tried again" {
  var tally = three_servers()
  expect tally.start(1, 0, closing)
  tally.record(1, :failed, 60)
  expect tally.reserve() == 7
  expect not tally.start(1, 60, closing)
  tally.record(1, :rolled_back, 120)
  expect tally.reserve() == 0
  expect tally.start(1, 120, closing)
}

test "a result is taken after closing, for a server that was never started" {
  var tally = three_servers()
  tally.record(2, :passed, closing + 1)
  expect tally.reserve() == 2
  expect tally.pace().patches == 0
}

test "the same result twice is one tap" {
  var tally = three_servers()
  tally.record(0, :passed, 0)
  tally.record(0, :passed, 1)
  tally.undo()
  expect tally == three_servers()
}

test "a result that's undone leaves the patch running from its first start" {
  var tally = three_servers()
  expect tally.start(0, 0, closing)
  tally.record(0, :passed, 60)
  tally.undo()
  tally.record(0, :passed, 12 * 60)
  expect tally.pace() == Pace { patches: 1, took_seconds: 720, planned_minutes: 10 }
}

fn names(tally: Tally) -> Text { tally.servers.map(server => server.plan.name).join(" ") }

test "a server that has been tapped can't be removed" {
  var tally = three_servers()
  tally.record(0, :failed, 0)
  tally.record(1, :rolled_back, 0)
  for id in 0..3 { tally.remove(id) }
  expect names(tally) == "ash birch"
}

test "no two servers share a name" {
  var tally = three_servers()
  tally.add(Plan { name: "ASH", patch: 1, rollback: 1 })
  tally.revise(1, Plan { name: "cedar", patch: 1, rollback: 1 })
  expect tally == three_servers()
}

test "undo finds its server after the batch has been edited, and leaves the edits" {
  var tally = three_servers()
  tally.record(1, :passed, 0)
  tally.revise(1, Plan { name: "beech", patch: 20, rollback: 9 })
  tally.add(Plan { name: "damson", patch: 1, rollback: 1 })
  tally.move(1, none)
  tally.move(3, 2)
  tally.remove(0)
  expect tally.reserve() == 9
  tally.undo()
  expect tally.reserve() == 0
  expect names(tally) == "damson cedar beech"
}

type Which = Int where 0 <= it <= 2
type Pause = Int where 0 <= it <= 1500
type Step = start(Which) | record(Which, Outcome) | undo | wait(Pause)

// The model keeps running totals, and undoes a tap by going back to a copy of itself.
data Model {
  stages: List<Stage> = [:waiting, :waiting, :waiting],
  since: List<Int> = [0, 0, 0],
  took: Int = 0,
  planned: Int = 0,
}

const patch_minutes = [10, 20, 5]
const rollback_minutes = [4, 7, 2]

fn Model.is_touched(self, i: Int) -> Bool { @stages[i] is :started | :passed | :failed }

fn Model.reserve(self) -> Int {
  [0, 1, 2].filter(i => @is_touched(i)).sum(i => rollback_minutes[i])
}

fn Model.estimate(self, i: Int) -> Int {
  if @planned == 0 { return patch_minutes[i] }
  var minutes = 1
  while minutes * @planned < patch_minutes[i] * @took { minutes += 1 }
  minutes
}

fn Model.record(edit self, i: Int, outcome: Outcome, now: Int) {
  took = now - @since[i]
  counts = (outcome == :passed and took >= 30) or (outcome == :failed and took > 60 * @estimate(i))
  if @stages[i] == :started and counts {
    @took += took
    @planned += 60 * patch_minutes[i]
  }

  @stages[i] = outcome.stage
}

test "any night agrees with a plain model" (steps: List<Step>) {
  var tally = three_servers(), model = Model {}, earlier = List<Model>(), now = 0
  for step in steps {
    before = copy model
    match step {
      :start(i) => {
        needed = model.estimate(i) + rollback_minutes[i] + model.reserve()
        fits = not model.is_touched(i) and now + 60 * needed <= closing
        expect tally.start(i, now, closing) == fits
        if fits { (model.stages[i], model.since[i]) = (:started, now) }
      }
      :record(i, outcome) => {
        tally.record(i, outcome, now)
        model.record(i, outcome, now)
      }
      :undo => {
        tally.undo()
        model = earlier.pop() else Model {}
      }
      :wait(seconds) => now += seconds
    }

    if step != :undo and model != before { earlier.push(before) }
    expect tally.servers.map(server => server.stage) == model.stages
    expect tally.reserve() == model.reserve()
    expect tally.pace().expected(20) == model.estimate(1)
  }
}
