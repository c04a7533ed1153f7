// The time that's kept for rolling back, and what one more server needs on top of it.
part of tally

// The minutes that it would take to roll back every server that has been touched.
pub fn Tally.reserve(self) -> Int {
  claim result == all_shares(@servers, rollback_timings(self, @taps))

  claim if RollbackPace(self) returns tonight {
    result == @servers
      .filter(server => server.stage.is_held)
      .sum(server => rollback_estimate(tonight, server.plan.rollback))
  }

  // However quick the rollbacks have been, it never holds less than she planned.
  claim result >= @servers.sum(server => if server.stage is :waiting | :rolled_back {
    0
  } else {
    server.plan.rollback
  })

  pace = RollbackPace(self)
  @servers.sum(server => server.reserved(pace))
}

pub fn Tally.need(self, plan: Plan, now: Instant) -> Need {
  claim result.patch == Pace.at(self, now).expected(plan.patch)
  claim result.rollback == RollbackPace(self).expected(plan.rollback)
  claim result.reserve == @reserve()

  Need {
    patch: Pace.at(self, now).expected(plan.patch),
    rollback: RollbackPace(self).expected(plan.rollback),
    reserve: @reserve(),
  }
}

spec fn share(server: Server, timed: RollbackTimings) -> Int {
  if server.stage is :waiting | :rolled_back { return 0 }
  scaled_plan(server.plan.rollback, timed.took_seconds, timed.planned_minutes)
}

spec fn all_shares(servers: [Server], timed: RollbackTimings) -> Int {
  servers.sum(server => share(server, timed))
}

proof fn no_slower_no_larger(servers: [Server], now: RollbackTimings, was: RollbackTimings) {
  require now.took_seconds > 0
    and now.planned_minutes > 0
    and was.took_seconds > 0
    and was.planned_minutes > 0

  claim if now.took_seconds * was.planned_minutes <= was.took_seconds * now.planned_minutes {
    all_shares(servers, now) <= all_shares(servers, was)
  }

  if now.took_seconds * was.planned_minutes <= was.took_seconds * now.planned_minutes {
    prove every server in servers { share(server, now) <= share(server, was) } by {
      no_slower_no_longer(
        server.plan.rollback, now.took_seconds, now.planned_minutes, was.took_seconds,
        was.planned_minutes,
      )
    }
  }
}
