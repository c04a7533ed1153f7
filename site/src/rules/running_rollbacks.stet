// How far the running rollbacks have got, and which of them are overdue.
import ./clock { Instant }
import ./rollback_pace { RollbackPace, rollback_estimate }
import ./server { Server }
import ./tally { Tally }

// How much of the reserve the running rollbacks have already got through.
pub fn seconds_spent(tally: Tally, now: Instant) -> Int {
  claim result == all_spent(tally, RollbackPace(tally), now)
  claim 0 <= result <= 60 * tally.reserve()
  claim result == 0 or any server in tally.servers { server.stage == :rolling_back }
  spec tonight = RollbackPace(tally)
  claim every server in tally.servers { spent(tally, server, tonight, now) <= result }

  pace = RollbackPace(tally)
  var seconds = 0
  for server in tally.servers {
    if server.stage != :rolling_back { continue }
    since = tally.rolling_back_since(server.id) else panic("a running rollback has a tap for it")
    seconds += (now - since).clamp(0, 60 * pace.expected(server.plan.rollback))
  }

  seconds
}

// The time that has been spent on a server's running rollback, up to its estimate.
spec fn spent(tally: Tally, server: Server, pace: RollbackPace, now: Instant) -> Int {
  since = tally.rolling_back_since(server.id) else return 0
  min(max(now, since), since + 60 * rollback_estimate(pace, server.plan.rollback)) - since
}

pub spec fn all_spent(tally: Tally, pace: RollbackPace, now: Instant) -> Int {
  tally.servers.sum(server => spent(tally, server, pace, now))
}

// The servers whose rollbacks have run longer than their estimates, oldest first.
pub fn overdue(tally: Tally, now: Instant) -> List<Server> {
  claim result.is_empty() == not any_overdue(tally, RollbackPace(tally), now)

  pace = RollbackPace(tally)
  tally.at(:rolling_back)
    .filter(
      server => tally.rolling_back_since(server.id) is some(since)
        and now - since > 60 * pace.expected(server.plan.rollback)
    )
    .sorted_by(server => {
      tally.taps.find_last_where(tap => tap.server() == server.id)
        else panic("a running rollback has a tap for it")
    })
}

// A rollback is running, and has run longer than its estimate.
pub spec fn any_overdue(tally: Tally, pace: RollbackPace, now: Instant) -> Bool {
  any server in tally.servers {
    tally.rolling_back_since(server.id) is some(since)
      and now > since + 60 * rollback_estimate(pace, server.plan.rollback)
  }
}
