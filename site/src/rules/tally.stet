// The batch, and every tap that has been made on it. A Tally has no clock of its own. It's told the
// time, so nothing that's done to it can rewind one.
import json { Json }
import unicode
import ./clock { Instant }
import ./need { Need }
import ./pace { Pace, standing_passes }
import ./revision { Revision, has_no_repeats, is_listed, namesake }
import ./rollback_pace {
  RollbackPace, RollbackTimings, no_slower_no_longer, rollback_estimate, rollback_timings,
  same_plans_same_timings, scaled_plan,
}
import ./server { Outcome, Plan, Server, Stage }
import ./tap { Mark, Tap }

part tally/edits, tally/reserve, tally/undo

pub type Tally { pub readonly servers: List<Server>, pub readonly taps: List<Tap>, next_id: Int }
  // A tap can only ever mean one server.
  claim every server in @servers { server.id < @next_id }
  // allow(slow-guard): A batch is what one person patches by hand in a night.
  claim every later in 0..@servers.size {
    every earlier in 0..later { @servers[earlier].id != @servers[later].id }
  }
  // The reserve goes by the stages, while Undo, the pace and the log go by the taps, so the two
  // have to tell one story. A save in which they don't can't be read.
  // allow(slow-guard): As above.
  claim every server in @servers { server.stage == stage_after(@taps, server.id) }
  // allow(slow-guard): As above.
  claim every tap in @taps {
    tap.deed is not :mark(_) or any server in @servers { server.id == tap.server() }
  }
  // allow(slow-guard): As above.
  claim every i, tap in @taps { can_follow(@taps[..i], tap) }
  // Only a result, an undo, a redo or a new night can take a server out of the reserve.
  claim every method except [
    record,
    record_ended_earlier,
    begin_rollback,
    set_stage,
    undo,
    redo,
    clear,
  ] {
    every was in old @servers {
      not was.stage.is_held or any now in @servers { now.id == was.id and now.stage == was.stage }
    }
  }
  // Only an undo or a new night can lose a tap.
  claim every method except [undo, clear] { @taps.starts_with(old @taps) }

pub Tally is Json

// Where these taps leave a server.
fn stage_after(taps: [Tap], id: Int) -> Stage {
  taps.last_where(tap => tap.server() == id)?.became() else :waiting
}

// A mark takes its server on from where the earlier ones left it, and is timed if it ends a patch
// or finishes a rollback, unless she said that the rollback had ended earlier.
fn can_follow(earlier: [Tap], tap: Tap) -> Bool {
  mark = tap.as_mark() else return true
  since = earlier.last_where(other => other.server() == mark.server)?.at else tap.at
  is_finishing = mark.was == :rolling_back and mark.became == :rolled_back
  is_timed = mark.was == :started or (is_finishing and mark.took_seconds is not none)
  mark.was == stage_after(earlier, mark.server)
    and mark.became != mark.was
    and mark.became != :waiting
    and not (mark.became == :started and mark.was.is_held)
    and (mark.became != :rolling_back or mark.was.can_begin_rollback())
    and mark.took_seconds == if is_timed { some(tap.at - since) } else { none }
}

pub fn Tally.new(plans: [Plan]) -> Tally {
  claim result.taps.is_empty() and result.servers.map(server => server.plan) == plans

  Tally {
    servers: List.filled_by(plans.size, id => Server { id, plan: plans[id] }),
    taps: [],
    next_id: plans.size,
  }
}

fn Tally.place_of(self, id: Int) -> Size? { @servers.find_where(server => server.id == id) }

pub fn Tally.get(self, id: Int) -> Server? {
  claim every server in @servers { (result == server) == (server.id == id) }
  claim if result is some(found) { @servers.has(found) }

  @servers[try @place_of(id)]
}

pub fn Tally.count(self, stage: Stage) -> Int { @servers.count(server => server.stage == stage) }

pub fn Tally.at(self, stage: Stage) -> List<Server> {
  @servers.filter(server => server.stage == stage)
}

// When this server's patch began, if it's still under way.
pub fn Tally.started_at(self, id: Int) -> Instant? {
  claim (result is not none) == (@get(id)?.stage == :started)
  claim result is none
    or result == @taps.last_where(tap => tap.server() == id and tap.became() == :started)?.at

  tap = try @taps.last_where(tap => tap.server() == id)
  if tap.became() == :started { tap.at } else { none }
}

// When this server's rollback began, if it's still running.
pub fn Tally.rolling_back_since(self, id: Int) -> Instant? {
  claim (result is not none) == (@get(id)?.stage == :rolling_back)
  claim result is none
    or result == @taps.last_where(tap => tap.server() == id and tap.became() == :rolling_back)?.at

  tap = try @taps.last_where(tap => tap.server() == id)
  if tap.became() == :rolling_back { tap.at } else { none }
}

// Returns false if the server doesn't fit, or is already in the reserve.
pub fn Tally.start(edit self, id: Int, now: Instant, closes_at: Instant) -> Bool {
  claim result
    == (old @get(id) is some(server)
      and server.stage is :waiting | :rolled_back
      and 60 * (
        Pace.at(old self, now).expected(server.plan.patch)
          + RollbackPace(old self).expected(server.plan.rollback) + old @reserve()
      ) <= closes_at - now)
  claim if result { sets_stage(old self, self, id, :started) } else { identical(self, old self) }
  claim if result { after_undo(self) == old self and @taps.last()?.at == now }
  claim if result { not @is_turning_back() }

  // If the patch takes as long as expected, there's then still time to roll everything back.
  claim if result and @get(id) is some(server) {
    now + 60 * Pace.at(old self, now).expected(server.plan.patch) + 60 * @reserve() <= closes_at
  }

  // Until three passes count, there's also time for that if it takes as long as she planned.
  claim if result and standing_passes(old @taps, old @taps.size) < 3 and @get(id) is some(server) {
    now + 60 * server.plan.patch + 60 * @reserve() <= closes_at
  }

  place = @place_of(id) else return false
  server = @servers[place]
  if server.stage.is_held or not @need(server.plan, now).fits(now, closes_at) { return false }
  @set_stage(place, :started, now, none)
  true
}

// A result is a fact, so it's taken at any hour and from any stage, even if Start was never tapped.
pub fn Tally.record(edit self, id: Int, outcome: Outcome, now: Instant) {
  claim if old @get(id) is not none { sets_stage(old self, self, id, outcome.stage) }
  claim self == old self or (after_undo(self) == old self and @taps.last()?.at == now)

  // Only a rollback gives time back, and unless it was timed, only that server's share.
  claim if outcome != :rolled_back { @reserve() >= old @reserve() }
  claim if old @get(id) is some(server)
      and (server.stage != :rolling_back or outcome != :rolled_back) {
    pace = RollbackPace(old self)
    RollbackPace(self) == pace
      and @reserve()
        == old @reserve()
          - server.reserved(pace)
          + (if outcome == :rolled_back {
            0
          } else {
            rollback_estimate(pace, server.plan.rollback)
          })
  }

  // A running rollback is logged with its whole length.
  claim if outcome == :rolled_back and old @rolling_back_since(id) is some(since) {
    @taps.last()?.as_mark() is some(mark) and mark.took_seconds == now - since
  }

  // A timed rollback that kept within its estimate gives back at least that much.
  claim if outcome == :rolled_back
      and old @get(id) is some(server)
      and old @rolling_back_since(id) is some(since) {
    minutes = rollback_estimate(RollbackPace(old self), server.plan.rollback)
    if now - since <= 60 * minutes { @reserve() <= old @reserve() - minutes }
  }

  place = @place_of(id) else return
  if @servers[place].stage == outcome.stage { return }
  is_timed_rollback = @servers[place].stage == :rolling_back and outcome == :rolled_back
  began_at = if is_timed_rollback { @rolling_back_since(id) } else { @started_at(id) }
  @set_stage(place, outcome.stage, now, began_at.map(start => now - start))

  // The reserve changes by this server's share at the old pace, and then by any change of pace.
  spec was = rollback_timings(old self, old @taps)
  proof same_plans_same_timings(old self, self, old @taps)
  prove all_shares(@servers, was)
    == all_shares(old @servers, was) - share(old @servers[place], was) + share(@servers[place], was)
  spec timed = rollback_timings(self, @taps)
  proof no_slower_no_larger(@servers, timed, was)
  prove if is_timed_rollback
      and began_at is some(since)
      and now - since <= 60 * share(old @servers[place], was) {
    timed.took_seconds * was.planned_minutes <= was.took_seconds * timed.planned_minutes
      and all_shares(@servers, timed)
        <= all_shares(old @servers, was) - share(old @servers[place], was)
  }
}

// Rolled back, for a tap that she knows is late, so the rollback isn't timed.
pub fn Tally.record_ended_earlier(edit self, id: Int, now: Instant) {
  claim if old @get(id) is not none { sets_stage(old self, self, id, :rolled_back) }
  claim self == old self or (after_undo(self) == old self and @taps.last()?.at == now)

  // It gives back just this server's share, and leaves the rollback pace alone.
  claim if old @get(id) is some(server) {
    pace = RollbackPace(old self)
    RollbackPace(self) == pace and @reserve() == old @reserve() - server.reserved(pace)
  }

  claim if old @rolling_back_since(id) is not none {
    @taps.last()?.as_mark() is some(mark) and mark.took_seconds is none
  }

  place = @place_of(id) else return
  if @servers[place].stage == :rolling_back {
    @set_stage(place, :rolled_back, now, none)
    proof same_plans_same_timings(old self, self, old @taps)
  } else {
    // Another tab has ended the rollback meanwhile.
    @record(id, :rolled_back, now)
  }
}

// Like a result, this is taken at any hour.
pub fn Tally.begin_rollback(edit self, id: Int, now: Instant) {
  claim if old @get(id) is some(server) and server.stage is :started | :passed | :failed {
    sets_stage(old self, self, id, :rolling_back)
      and @rolling_back_since(id) == now
      and after_undo(self) == old self
  } else {
    identical(self, old self)
  }

  claim @reserve() == old @reserve() and RollbackPace(self) == RollbackPace(old self)

  place = @place_of(id) else return
  if not @servers[place].stage.can_begin_rollback() { return }
  @set_stage(place, :rolling_back, now, @started_at(id).map(start => now - start))
  proof same_plans_same_timings(old self, self, old @taps)
}

// Logs the tap as well, so that the two agree.
fn Tally.set_stage(edit self, place: Size, stage: Stage, now: Instant, took_seconds: Int?) {
  proved require @servers.get(place) is some(tapped) and can_follow(@taps, Tap {
    at: now,
    deed: :mark(Mark { server: tapped.id, was: tapped.stage, became: stage, took_seconds }),
  })

  edit server = @servers[place]
  mark = Mark { server: server.id, was: server.stage, became: stage, took_seconds }
  @taps.push(Tap { at: now, deed: :mark(mark) })
  server.stage = stage
}

// This server is now at this stage, and nothing else about the batch has changed.
spec fn sets_stage(was: Tally, now: Tally, id: Int, stage: Stage) -> Bool {
  place = was.place_of(id) else return false
  now.servers.size == was.servers.size and every i, server in was.servers {
    now.servers[i] == if i == place { Server { ..server, stage } } else { server }
  }
}

pub fn Tally.is_turning_back(self) -> Bool {
  claim result == any i, tap in @taps {
    tap.deed == :turn_back and every later in i + 1..@taps.size {
      @taps[later].deed != :carry_on and @taps[later].became() != :started
    }
  }

  @taps.last_where(tap => tap.deed is :turn_back | :carry_on or tap.became() == :started)?.deed
    == :turn_back
}

pub fn Tally.turn_back(edit self, now: Instant) {
  claim @servers == old @servers
  claim if old @is_turning_back() or old @reserve() == 0 {
    identical(self, old self)
  } else {
    @is_turning_back() and after_undo(self) == old self and @taps.last()?.at == now
  }

  claim @reserve() == old @reserve()

  if @reserve() > 0 and not @is_turning_back() { @taps.push(Tap { at: now, deed: :turn_back }) }
}

pub fn Tally.carry_on(edit self, now: Instant) {
  claim @servers == old @servers and not @is_turning_back()
  claim if old @is_turning_back() {
    after_undo(self) == old self and @taps.last()?.at == now
  } else {
    identical(self, old self)
  }

  if @is_turning_back() { @taps.push(Tap { at: now, deed: :carry_on }) }
}

// Readies the same batch for another night.
pub fn Tally.clear(edit self) {
  claim @reserve() == 0 and @taps.is_empty()
  claim @servers.map(server => server.plan) == old @servers.map(server => server.plan)

  @taps.clear()
  @servers = @servers.map(server => Server { ..server, stage: :waiting })
}
