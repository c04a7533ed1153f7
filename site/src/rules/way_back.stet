// The timetable for rolling everything back at the last possible moment.
import ./clock { Instant }
import ./rollback_pace { RollbackPace, rollback_estimate }
import ./server { Server }
import ./tally { Tally }

// Once a rollback has begun, she's shown when it did, and not when it had to.
pub data Rollback { server: Server, minutes: Int, begin_by: Int, began_at: Instant? }

pub fn Rollback.is_late(self, now: Instant) -> Bool { @began_at is none and now > @begin_by }

pub fn timetable(tally: Tally, closes_at: Instant) -> List<Rollback> {
  claim is_permutation(
    result.map(step => step.server),
    tally.servers.filter(server => server.stage.is_held),
  )

  spec rollbacks = RollbackPace(tally)
  claim every step in result {
    step.minutes == rollback_estimate(rollbacks, step.server.plan.rollback)
      and step.began_at == tally.rolling_back_since(step.server.id)
  }

  // Together they take up the reserve, and each ends as the next begins or the window closes.
  claim if result.first() is some(first) { first.begin_by == closes_at - 60 * tally.reserve() }
  claim every i, step in result {
    step.begin_by + 60 * step.minutes == (result.get(i + 1)?.begin_by else closes_at)
  }

  claim every i in 1..result.size { is_ahead(tally, result[i - 1].server, result[i].server) }

  var steps = List<Rollback>(), begin_by = closes_at - 60 * tally.reserve()
  pace = RollbackPace(tally)
  held = in_order(tally)
  for done, server in held {
    invariant steps.map(step => step.server) == held[..done]
    invariant begin_by
      == closes_at - 60 * held[done..].sum(later => rollback_estimate(pace, later.plan.rollback))
    invariant every i, step in steps {
      step.begin_by + 60 * step.minutes == (steps.get(i + 1)?.begin_by else begin_by)
    }

    minutes = server.reserved(pace)
    steps.push(Rollback {
      server,
      minutes,
      begin_by,
      began_at: tally.rolling_back_since(server.id),
    })

    begin_by += 60 * minutes
  }

  steps
}

// Changes come off in the opposite order to that in which they went on.
fn in_order(tally: Tally) -> List<Server> {
  claim is_permutation(result, tally.servers.filter(server => server.stage.is_held))
  claim every i in 1..result.size { is_ahead(tally, result[i - 1], result[i]) }

  tally.servers.filter(server => server.stage.is_held).sorted_by(server => {
    joined = tally.taps.find_last_where(
      tap => tap.server() == server.id and tap.was()?.is_held == false
    ) else panic("only a tap brings a server into the reserve")
    (server.stage != :rolling_back, -joined)
  })
}

// Running rollbacks come first. Otherwise it's the server that joined the reserve last.
spec fn is_ahead(tally: Tally, first: Server, second: Server) -> Bool {
  if (first.stage == :rolling_back) != (second.stage == :rolling_back) {
    first.stage == :rolling_back
  } else {
    joined_at(tally, first) >= joined_at(tally, second)
  }
}

// The place in the log of the tap that last brought a server into the reserve.
spec fn joined_at(tally: Tally, server: Server) -> Int {
  tally.taps.find_last_where(
    tap => tap.server() == server.id and tap.was() is some(:waiting | :rolled_back)
  ) else 0
}
