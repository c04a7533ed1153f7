// What the rest of the night looks like, if the servers are patched one at a time.
import ./clock { Instant }
import ./pace { Pace }
import ./server { Server }
import ./tally { Tally }

const last_call_seconds = 5 * 60

pub type Verdict =
  | fits  // At least one more server fits, after whatever is under way.
  | full  // Some are waiting, and none of them fits.
  | none_waiting
  | overrunning  // What's under way should end after the last moment to turn back.
  | too_late     // That moment has gone.
  | closed

pub data Outlook {
  verdict: Verdict,
  turn_back_at: Int,
  is_last_call: Bool,  // There's something to roll back, and that moment is nearly here.
  busy_seconds: Int,
  fitting: List<Server>,  // The waiting servers that should still get their turn, in order.
}

pub fn Outlook.new(tally: Tally, now: Instant, closes_at: Instant) -> Outlook {
  claim result.turn_back_at + 60 * tally.reserve() == closes_at
  claim (result.verdict == :closed) == (now >= closes_at)
  claim (result.verdict == :too_late) == (result.turn_back_at < now < closes_at)
  claim (result.verdict == :fits) == any server in tally.servers {
    server.stage == :waiting
      and now
          + seconds_to_finish(tally, now)
          + 60 * (tally.pace().expected(server.plan.patch) + server.plan.rollback)
        <= result.turn_back_at
  }

  // The page never says that a server fits while it would refuse to start it.
  claim every server in result.fitting {
    server.stage == :waiting
      and now
          + 60 * (tally.pace().expected(server.plan.patch) + server.plan.rollback + tally.reserve())
        <= closes_at
  }

  turn_back_at = closes_at - 60 * tally.reserve()
  busy_seconds = seconds_to_finish(tally, now)
  spare_seconds = turn_back_at - now - busy_seconds
  fitting = fit_in(spare_seconds, tally.servers, tally.pace())
  verdict: Verdict = if now >= closes_at {
    :closed
  } else if now > turn_back_at {
    :too_late
  } else if spare_seconds < 0 {
    :overrunning
  } else if not fitting.is_empty() {
    :fits
  } else if tally.count(:waiting) > 0 {
    :full
  } else {
    :none_waiting
  }

  is_last_call = tally.reserve() > 0 and 0 <= turn_back_at - now <= last_call_seconds
  Outlook { verdict, turn_back_at, is_last_call, busy_seconds, fitting }
}

// How much longer the patches that are under way should take. One that has overrun could end at any
// moment, so it adds nothing.
fn seconds_to_finish(tally: Tally, now: Instant) -> Int {
  claim result >= 0

  pace = tally.pace()
  tally.servers.filter(server => server.stage == :started).sum(server => {
    elapsed = now - (tally.started_at(server.id) else now)
    max(0, 60 * pace.expected(server.plan.patch) - elapsed)
  })
}

// A server uses up time at both ends of the night: its patch now, and its rollback before closing.
fn cost(server: Server, pace: Pace) -> Int {
  60 * (pace.expected(server.plan.patch) + server.plan.rollback)
}

// Goes down the batch, and passes over any server that's too long for the time that remains.
fn fit_in(seconds: Int, servers: [Server], pace: Pace) -> List<Server> {
  claim result.is_empty() or result.sum(server => cost(server, pace)) <= seconds
  claim result.is_empty()
    == every server in servers { server.stage != :waiting or cost(server, pace) > seconds }
  claim every server in result { server.stage == :waiting and cost(server, pace) <= seconds }

  var fitting = List<Server>(), left = seconds
  for server in servers {
    invariant left + fitting.sum(chosen => cost(chosen, pace)) == seconds

    if server.stage == :waiting and cost(server, pace) <= left {
      left -= cost(server, pace)
      fitting.push(server)
    }
  }

  fitting
}
