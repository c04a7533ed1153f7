// The timetable for rolling everything back at the last possible moment.
import ./clock { Instant }
import ./rollback_pace { RollbackPace, rollback_estimate }
import ./server { Server }
import ./tally { Tally }

// Once a rollback has begun, she's shown when it did, and not when it had to.
pub data Rollback { server: Server, minutes: Int, begin_by: Int, began_at: Instant? }

pub fn Rollback.is_late(self, now: Instant) -> Bool { @began_at is none and now > @begin_by }

pub fn timetable(tally: Tally, closes_at: Instant) -> List<Rollback> {
  claim is_permutation(
    result.map(step => step.server),
    tally.servers.filter(server => server.stage.is_held),
  )

  spec rollbacks = RollbackPace(tally)
  claim every step in result {
    step.minutes == rollback_estimate(rollbacks, step.server.plan.rollback)
      and step.began_at == tally.rolling_back_since(step.server.id)
  }

  // Together they take up the reserve, and each ends as the next begins or the window closes.
  claim if result.first() is some(first) { first.begin_by == closes_at - 60 * tally.reserve() }
  claim every i, step in result {
    step.begin_by + 60 * step.minutes == (result.get(i + 1)?.begin_by else closes_at)
  }

  claim every i in 1..result.size { is_ahead(tally, result[i - 1].server, result[i].server) }

  var steps = List<Rollback>(), begin_by = closes_at - 60 * tally.reserve()
  pace = RollbackPace(tally)
  held = in_order(tally)
  for done, server in held {
    invariant steps.map(step => step.server) == held[..done]
    invariant begin_by
      == closes_at - 60 * held[done..].sum(later => rollback_estimate(pace, later.plan.rollback))
    invariant every i, step in steps {
      step.begin_by + 60 * step.minutes == (steps.get(i + 1)?.begin_by else begin_by)
    }

    minutes = server.reserved(pace)
    steps.push(Rollback {
      server,
      minutes,
      begin_by,
      began_at: tally.rolling_back_since(server.id),
    })

    begin_by += 60 * minutes
  }

  steps
}

// Changes come off in the opposite order to that in which they went on.
fn in_order(tally: Tally) -> List<Server> {
  claim is_permutation(result, tally.servers.filter(server => server.stage.is_held))
  claim every i in 1..result.size { is_ahead(tally, result[i - 1], result[i]) }

  tally.servers.filter(server => server.stage.is_held).sorted_by(server => {
    joined = tally.taps.find_last_where(
      tap => tap.server() == server.id and tap.was()?.is_held == false
    ) else panic("only a tap brings a server into the reserve")
    (server.stage != :rolling_back, -joined)
  })
}

// How much of the reserve the running rollbacks have already got through.
pub fn seconds_spent(tally: Tally, now: Instant) -> Int {
  claim result == all_spent(tally, RollbackPace(tally), now)
  claim 0 <= result <= 60 * tally.reserve()
  claim result == 0 or any server in tally.servers { server.stage == :rolling_back }
  spec tonight = RollbackPace(tally)
  claim every server in tally.servers { spent(tally, server, tonight, now) <= result }

  pace = RollbackPace(tally)
  var seconds = 0
  for server in tally.servers {
    if server.stage != :rolling_back { continue }
    since = tally.rolling_back_since(server.id) else panic("a running rollback has a tap for it")
    seconds += (now - since).clamp(0, 60 * pace.expected(server.plan.rollback))
  }

  seconds
}

// The servers whose rollbacks have run longer than their estimates, oldest first.
pub fn overdue(tally: Tally, now: Instant) -> List<Server> {
  claim result.is_empty() == not any_overdue(tally, RollbackPace(tally), now)

  pace = RollbackPace(tally)
  tally.at(:rolling_back)
    .filter(
      server => tally.rolling_back_since(server.id) is some(since)
        and now - since > 60 * pace.expected(server.plan.rollback)
    )
    .sorted_by(server => {
      tally.taps.find_last_where(tap => tap.server() == server.id)
        else panic("a running rollback has a tap for it")
    })
}

// A rollback is running, and has run longer than its estimate.
pub spec fn any_overdue(tally: Tally, pace: RollbackPace, now: Instant) -> Bool {
  any server in tally.servers {
    tally.rolling_back_since(server.id) is some(since)
      and now > since + 60 * rollback_estimate(pace, server.plan.rollback)
  }
}

// The time that has been spent on a server's running rollback, up to its estimate.
spec fn spent(tally: Tally, server: Server, pace: RollbackPace, now: Instant) -> Int {
  since = tally.rolling_back_since(server.id) else return 0
  min(max(now, since), since + 60 * rollback_estimate(pace, server.plan.rollback)) - since
}

pub spec fn all_spent(tally: Tally, pace: RollbackPace, now: Instant) -> Int {
  tally.servers.sum(server => spent(tally, server, pace, now))
}

// Running rollbacks come first. Otherwise it's the server that joined the reserve last.
spec fn is_ahead(tally: Tally, first: Server, second: Server) -> Bool {
  if (first.stage == :rolling_back) != (second.stage == :rolling_back) {
    first.stage == :rolling_back
  } else {
    joined_at(tally, first) >= joined_at(tally, second)
  }
}

// The place in the log of the tap that last brought a server into the reserve.
spec fn joined_at(tally: Tally, server: Server) -> Int {
  tally.taps.find_last_where(
    tap => tap.server() == server.id and tap.was() is some(:waiting | :rolled_back)
  ) else 0
}
