import ./server { Plan }

const closing = 3600

fn four_servers() -> Tally {
  Tally([
    Plan { name: "ash", patch: 10, rollback: 4 },
    Plan { name: "birch", patch: 20, rollback: 7 },
    Plan { name: "cedar", patch: 15, rollback: 5 },
    Plan { name: "damson", patch: 5, rollback: 2 },
  ])
}

fn fitting_at(minute: u8, tally: Tally) -> Text {
  Outlook(tally, 60 * Int(minute), closing).fitting.map(server => server.plan.name).join(" ")
}

test "the forecast passes over a server that's too long, and goes on to a shorter one" {
  expect fitting_at(0, four_servers()) == "ash birch damson"
  expect fitting_at(20, four_servers()) == "ash cedar"
  expect fitting_at(53, four_servers()) == "damson"
  expect Outlook(four_servers(), 53 * 60 + 1, closing).verdict == :full
}

test "the forecast waits for the patch that's under way" {
  var tally = four_servers()
  expect tally.start(1, 0, closing)
  expect fitting_at(0, tally) == "ash damson"
  expect fitting_at(20, tally) == "ash damson"
  expect fitting_at(32, tally) == "ash"

  // Birch is now 65% over its plan, so ash would need 17 + 4 minutes, and there are 20.
  expect fitting_at(33, tally) == "damson"
}

test "the last moment to turn back is still in time, and the next second isn't" {
  var tally = four_servers()
  tally.record(1, :failed, 0)
  expect Outlook(tally, 53 * 60, closing).verdict == :full
  expect Outlook(tally, 53 * 60 + 1, closing).verdict == :too_late
  expect Outlook(tally, closing, closing).verdict == :closed
}

test "two patches that are under way are counted one after the other" {
  var tally = four_servers()
  expect tally.start(1, 20 * 60, closing) and tally.start(2, 20 * 60, closing)
  expect Outlook(tally, 20 * 60, closing).busy_seconds == 35 * 60
  expect Outlook(tally, 20 * 60, closing).verdict == :overrunning
}

test "a patch may run too long from the second that it's due to end after turning back" {
  var tally = four_servers()
  expect tally.start(1, 0, closing)
  expect Outlook(tally, 60, 27 * 60).verdict == :full
  expect Outlook(tally, 60, 27 * 60 - 1).verdict == :overrunning
}

test "a running rollback moves the moment to turn back no further than closing, and never earlier" {
  var tally = four_servers()
  tally.record(1, :failed, 0)
  tally.begin_rollback(1, 600)
  expect Outlook(tally, 0, closing).turn_back_at == 53 * 60
  at_closing = Outlook(tally, closing, closing)
  expect at_closing.turn_back_at == closing and not at_closing.is_last_call
}

expect Outlook(Tally([]), 0, closing).verdict == :none_waiting

test "rollbacks that are overdue together end oldest first, and one that isn't goes on" {
  var tally = four_servers()
  for id in 0..4 { tally.record(id, :failed, 0) }
  tally.begin_rollback(3, 0)
  tally.begin_rollback(0, 4 * 60)
  tally.begin_rollback(2, 9 * 60)

  // Damson takes 5 times its plan, and ash is within that, so the pace is 16 minutes for 6. Birch
  // then holds 19 minutes, and cedar 13, of which one is spent.
  expect Outlook(tally, 10 * 60, closing).if_ended_now == :to_spare(19)
}

test "an overdue rollback that's all of the reserve is late only once the window has closed" {
  var tally = four_servers()
  tally.record(0, :failed, 0)
  tally.begin_rollback(0, 0)
  expect Outlook(tally, closing, closing).if_ended_now == :to_spare(0)
  expect Outlook(tally, closing + 1, closing).if_ended_now == :late(1)
}
