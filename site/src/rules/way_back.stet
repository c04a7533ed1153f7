// The timetable for rolling everything back at the last possible moment.
import ./clock { Instant }
import ./rollback_pace { rollback_estimate }
import ./server { Server }
import ./tally { Tally }

pub data Rollback { server: Server, minutes: Int, begin_by: Int }

pub fn timetable(tally: Tally, closes_at: Instant) -> List<Rollback> {
  claim is_permutation(
    result.map(step => step.server),
    tally.servers.filter(server => server.stage.is_held),
  )

  spec rollbacks = tally.rollback_pace()
  claim every step in result { step.minutes == rollback_estimate(rollbacks, step.server.plan.rollback) }

  // The first begins at the moment to turn back, and each ends as the next begins or the window
  // closes.
  claim if result.first() is some(first) { first.begin_by == closes_at - 60 * tally.reserve() }
  claim every i, step in result {
    step.begin_by + 60 * step.minutes == (result.get(i + 1)?.begin_by else closes_at)
  }

  // The server that joined the reserve last is rolled back first.
  claim every i in 1..result.size {
    joined_at(tally, result[i - 1].server) >= joined_at(tally, result[i].server)
  }

  var steps = List<Rollback>(), begin_by = closes_at - 60 * tally.reserve()
  pace = tally.rollback_pace()
  held = newest_first(tally)
  for done, server in held {
    invariant steps.map(step => step.server) == held[..done]
    invariant begin_by == closes_at - 60 * held[done..].sum(later => rollback_estimate(pace, later.plan.rollback))
    invariant every i, step in steps {
      step.begin_by + 60 * step.minutes == (steps.get(i + 1)?.begin_by else begin_by)
    }

    minutes = server.reserved(pace)
    steps.push(Rollback { server, minutes, begin_by })
    begin_by += 60 * minutes
  }

  steps
}

// Changes come off in the opposite order to that in which they went on.
fn newest_first(tally: Tally) -> List<Server> {
  spec pace = tally.rollback_pace()
  claim result.sum(server => rollback_estimate(pace, server.plan.rollback)) == tally.reserve()
  claim every i in 1..result.size {
    joined_at(tally, result[i - 1]) >= joined_at(tally, result[i])
  }

  tally.servers.filter(server => server.stage.is_held).sorted_by(server => {
    joined = tally.taps.find_last_where(tap => tap.server == server.id and not tap.was.is_held)
      else panic("only a tap brings a server into the reserve")
    -joined
  })
}

// The place in the log of the tap that last brought a server into the reserve.
spec fn joined_at(tally: Tally, server: Server) -> Int {
  tally.taps.find_last_where(tap => tap.server == server.id and tap.was is :waiting | :rolled_back)
    else 0
}
