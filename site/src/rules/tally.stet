// The batch, and every tap that has been made on it. A Tally has no clock of its own. It's told the
// time, so nothing that's done to it can rewind one.
import json { Json }
import unicode
import ./clock { Instant }
import ./need { Need }
import ./pace { Pace, standing_passes }
import ./revision { Revision, has_no_repeats, is_listed, namesake }
import ./rollback_pace {
  RollbackPace, RollbackTimings, no_slower_no_longer, rollback_estimate, rollback_timings,
  same_plans_same_timings, scaled_plan,
}
import ./server { Minutes, Outcome, Plan, Server, Stage }
import ./tap { Mark, Tap }

pub type Tally { pub readonly servers: List<Server>, pub readonly taps: List<Tap>, next_id: Int }
  // A tap can only ever mean one server.
  claim every server in @servers { server.id < @next_id }
  // allow(slow-guard): A batch is what one person patches by hand in a night.
  claim every later in 0..@servers.size {
    every earlier in 0..later { @servers[earlier].id != @servers[later].id }
  }
  // The reserve goes by the stages, while Undo, the pace and the log go by the taps, so the two
  // have to tell one story. A save in which they don't can't be read.
  // allow(slow-guard): As above.
  claim every server in @servers { server.stage == stage_after(@taps, server.id) }
  // allow(slow-guard): As above.
  claim every tap in @taps {
    tap.deed is not :mark(_) or any server in @servers { server.id == tap.server() }
  }
  // allow(slow-guard): As above.
  claim every i, tap in @taps { can_follow(@taps[..i], tap) }
  // Only a result, an undo, a redo or a new night can take a server out of the reserve.
  claim every method except [record, begin_rollback, mark, undo, redo, clear] {
    every was in old @servers {
      not was.stage.is_held or any now in @servers { now.id == was.id and now.stage == was.stage }
    }
  }
  // Only an undo or a new night can lose a tap.
  claim every method except [undo, clear] { @taps.starts_with(old @taps) }

pub Tally is Json

// Where these taps leave a server.
fn stage_after(taps: [Tap], id: Int) -> Stage {
  taps.last_where(tap => tap.server() == id)?.became() else :waiting
}

// A mark takes its server on from where the earlier ones left it, and is timed if it ends a patch
// or finishes a rollback, unless she said that the rollback had ended earlier.
fn can_follow(earlier: [Tap], tap: Tap) -> Bool {
  mark = tap.mark() else return true
  since = earlier.last_where(other => other.server() == mark.server)?.at else tap.at
  is_finishing = mark.was == :rolling_back and mark.became == :rolled_back
  is_timed = mark.was == :started or (is_finishing and mark.took_seconds is not none)
  mark.was == stage_after(earlier, mark.server)
    and mark.became != mark.was
    and mark.became != :waiting
    and not (mark.became == :started and mark.was.is_held)
    and (mark.became != :rolling_back or mark.was.can_begin_rollback())
    and mark.took_seconds == if is_timed { some(tap.at - since) } else { none }
}

pub fn Tally.new(plans: [Plan]) -> Tally {
  claim result.taps.is_empty() and result.servers.map(server => server.plan) == plans

  Tally {
    servers: List.filled_by(plans.size, id => Server { id, plan: plans[id] }),
    taps: [],
    next_id: plans.size,
  }
}

fn Tally.place_of(self, id: Int) -> Size? { @servers.find_where(server => server.id == id) }

pub fn Tally.get(self, id: Int) -> Server? {
  claim every server in @servers { (result == server) == (server.id == id) }
  claim if result is some(found) { @servers.has(found) }

  @servers[try @place_of(id)]
}

// The minutes that it would take to roll back every server that has been touched.
pub fn Tally.reserve(self) -> Int {
  claim result == all_shares(@servers, rollback_timings(self, @taps))

  claim if RollbackPace(self) returns tonight {
    result == @servers
      .filter(server => server.stage.is_held)
      .sum(server => rollback_estimate(tonight, server.plan.rollback))
  }

  // However quick the rollbacks have been, it never holds less than she planned.
  claim result >= @servers.sum(server => if server.stage is :waiting | :rolled_back {
    0
  } else {
    server.plan.rollback
  })

  pace = RollbackPace(self)
  @servers.sum(server => server.reserved(pace))
}

pub fn Tally.count(self, stage: Stage) -> Int { @servers.count(server => server.stage == stage) }

pub fn Tally.at(self, stage: Stage) -> List<Server> {
  @servers.filter(server => server.stage == stage)
}

pub fn Tally.need(self, plan: Plan, now: Instant) -> Need {
  claim result.patch == Pace.at(self, now).expected(plan.patch)
  claim result.rollback == RollbackPace(self).expected(plan.rollback)
  claim result.reserve == @reserve()

  Need {
    patch: Pace.at(self, now).expected(plan.patch),
    rollback: RollbackPace(self).expected(plan.rollback),
    reserve: @reserve(),
  }
}

// Returns false if the server doesn't fit, or is already in the reserve.
pub fn Tally.start(edit self, id: Int, now: Instant, closes_at: Instant) -> Bool {
  claim result
    == (old @get(id) is some(server)
      and server.stage is :waiting | :rolled_back
      and 60 * (
        Pace.at(old self, now).expected(server.plan.patch)
          + RollbackPace(old self).expected(server.plan.rollback) + old @reserve()
      ) <= closes_at - now)
  claim if result { is_marked(old self, self, id, :started) } else { identical(self, old self) }
  claim if result { undone(self) == old self and @taps.last()?.at == now }
  claim if result { not @is_turning_back() }

  // If the patch takes as long as expected, there's then still time to roll everything back.
  claim if result and @get(id) is some(server) {
    now + 60 * Pace.at(old self, now).expected(server.plan.patch) + 60 * @reserve() <= closes_at
  }

  // Until three passes count, there's also time for that if it takes as long as she planned.
  claim if result and standing_passes(old @taps, old @taps.size) < 3 and @get(id) is some(server) {
    now + 60 * server.plan.patch + 60 * @reserve() <= closes_at
  }

  place = @place_of(id) else return false
  server = @servers[place]
  if server.stage.is_held or not @need(server.plan, now).fits(now, closes_at) { return false }
  @mark(place, :started, now, none)
  true
}

// A result is a fact, so it's taken at any hour and from any stage, even if Start was never tapped.
// A rollback that `ended_earlier` than this tap isn't timed.
pub fn Tally.record(
  edit self,
  id: Int,
  outcome: Outcome,
  now: Instant,
  ended_earlier: Bool = false,
) {
  claim if old @get(id) is not none { is_marked(old self, self, id, outcome.stage) }
  claim self == old self or (undone(self) == old self and @taps.last()?.at == now)

  // Only a rollback gives time back, and unless it was timed, only that server's share.
  claim if outcome != :rolled_back { @reserve() >= old @reserve() }
  claim if old @get(id) is some(server)
      and (server.stage != :rolling_back or outcome != :rolled_back or ended_earlier) {
    pace = RollbackPace(old self)
    RollbackPace(self) == pace
      and @reserve()
        == old @reserve()
          - server.reserved(pace)
          + (if outcome == :rolled_back {
            0
          } else {
            rollback_estimate(pace, server.plan.rollback)
          })
  }

  // A running rollback's length is logged exactly when she doesn't say that it ended earlier.
  claim if outcome == :rolled_back and old @rolling_back_since(id) is some(since) {
    @taps.last()?.mark() is some(mark)
      and if ended_earlier { mark.took_seconds is none } else { mark.took_seconds == now - since }
  }

  // A timed rollback that kept within its estimate gives back at least that much.
  claim if outcome == :rolled_back
      and old @get(id) is some(server)
      and old @rolling_back_since(id) is some(since) {
    minutes = rollback_estimate(RollbackPace(old self), server.plan.rollback)
    if now - since <= 60 * minutes { @reserve() <= old @reserve() - minutes }
  }

  place = @place_of(id) else return
  if @servers[place].stage == outcome.stage { return }
  is_timed_rollback =
    @servers[place].stage == :rolling_back and outcome == :rolled_back and not ended_earlier
  began_at = if is_timed_rollback { @rolling_back_since(id) } else { @started_at(id) }
  @mark(place, outcome.stage, now, began_at.map(start => now - start))

  // The reserve changes by this server's share at the old pace, and then by any change of pace.
  spec was = rollback_timings(old self, old @taps)
  proof same_plans_same_timings(old self, self, old @taps)
  prove all_shares(@servers, was)
    == all_shares(old @servers, was) - share(old @servers[place], was) + share(@servers[place], was)
  spec timed = rollback_timings(self, @taps)
  proof no_slower_no_larger(@servers, timed, was)
  prove if is_timed_rollback
      and began_at is some(since)
      and now - since <= 60 * share(old @servers[place], was) {
    timed.took_seconds * was.planned_minutes <= was.took_seconds * timed.planned_minutes
      and all_shares(@servers, timed)
        <= all_shares(old @servers, was) - share(old @servers[place], was)
  }
}

// Like a result, this is taken at any hour.
pub fn Tally.begin_rollback(edit self, id: Int, now: Instant) {
  claim if old @get(id) is some(server) and server.stage is :started | :passed | :failed {
    is_marked(old self, self, id, :rolling_back)
      and @rolling_back_since(id) == now
      and undone(self) == old self
  } else {
    identical(self, old self)
  }

  claim @reserve() == old @reserve() and RollbackPace(self) == RollbackPace(old self)

  place = @place_of(id) else return
  if not @servers[place].stage.can_begin_rollback() { return }
  @mark(place, :rolling_back, now, @started_at(id).map(start => now - start))
  proof same_plans_same_timings(old self, self, old @taps)
}

// When this server's patch began, if it's still under way.
pub fn Tally.started_at(self, id: Int) -> Instant? {
  claim (result is not none) == (@get(id)?.stage == :started)
  claim result is none
    or result == @taps.last_where(tap => tap.server() == id and tap.became() == :started)?.at

  tap = try @taps.last_where(tap => tap.server() == id)
  if tap.became() == :started { tap.at } else { none }
}

// When this server's rollback began, if it's still running.
pub fn Tally.rolling_back_since(self, id: Int) -> Instant? {
  claim (result is not none) == (@get(id)?.stage == :rolling_back)
  claim result is none
    or result == @taps.last_where(tap => tap.server() == id and tap.became() == :rolling_back)?.at

  tap = try @taps.last_where(tap => tap.server() == id)
  if tap.became() == :rolling_back { tap.at } else { none }
}

fn Tally.mark(edit self, place: Size, stage: Stage, now: Instant, took_seconds: Int?) {
  proved require @servers.get(place) is some(marked) and can_follow(@taps, Tap {
    at: now,
    deed: :mark(Mark { server: marked.id, was: marked.stage, became: stage, took_seconds }),
  })

  edit server = @servers[place]
  mark = Mark { server: server.id, was: server.stage, became: stage, took_seconds }
  @taps.push(Tap { at: now, deed: :mark(mark) })
  server.stage = stage
}

pub fn Tally.is_turning_back(self) -> Bool {
  claim result == any i, tap in @taps {
    tap.deed == :turn_back and every later in i + 1..@taps.size {
      @taps[later].deed != :carry_on and @taps[later].became() != :started
    }
  }

  @taps.last_where(tap => tap.deed is :turn_back | :carry_on or tap.became() == :started)?.deed
    == :turn_back
}

pub fn Tally.turn_back(edit self, now: Instant) {
  claim @servers == old @servers
  claim if old @is_turning_back() or old @reserve() == 0 {
    identical(self, old self)
  } else {
    @is_turning_back() and undone(self) == old self and @taps.last()?.at == now
  }

  claim @reserve() == old @reserve()

  if @reserve() > 0 and not @is_turning_back() { @taps.push(Tap { at: now, deed: :turn_back }) }
}

pub fn Tally.carry_on(edit self, now: Instant) {
  claim @servers == old @servers and not @is_turning_back()
  claim if old @is_turning_back() {
    undone(self) == old self and @taps.last()?.at == now
  } else {
    identical(self, old self)
  }

  if @is_turning_back() { @taps.push(Tap { at: now, deed: :carry_on }) }
}

// Takes back the latest tap, if there is one.
pub fn Tally.undo(edit self) {
  claim never panics
  claim if old @taps.last() is some(last) {
    @taps + [last] == old @taps
      and if last.deed is :mark(mark) {
        is_marked(old self, self, mark.server, mark.was)
      } else {
        @servers == old @servers
      }
  } else {
    identical(self, old self)
  }

  tap = @taps.last() else return
  if tap.deed is :mark(mark) {
    place = @place_of(mark.server) else panic("every tap's server is in the batch")
    @servers[place].stage = mark.was
  }

  _ = @taps.pop()
}

// Whether the log could go on with these taps, as it could with any that were undone from it.
pub fn Tally.can_replay(self, later: [Tap]) -> Bool {
  log = @taps + later
  for i, tap in later {
    if tap.server() is some(id) and @get(id) is none { return false }
    if not can_follow(log[..@taps.size + i], tap) { return false }
  }

  true
}

// Puts back a tap that was undone, with its own time. It isn't a new start, so it needn't fit.
pub fn Tally.redo(edit self, tap: Tap) {
  proved require @can_replay([tap])

  claim @taps == old @taps + [tap] and undone(self) == old self

  if tap.deed is :mark(mark) {
    place = @place_of(mark.server) else panic("every tap's server is in the batch")
    @servers[place].stage = mark.became
  }

  @taps.push(tap)
}

// Two servers with one name would be tapped in mistake for each other.
pub fn Tally.is_name_taken(self, name: Str, except_by: Int? = none) -> Bool {
  claim result == any server in @servers {
    server.id != except_by and unicode.name_key(server.plan.name) == unicode.name_key(name)
  }

  wanted = unicode.name_key(name)
  @servers.any(server => server.id != except_by and unicode.name_key(server.plan.name) == wanted)
}

pub fn Tally.add(edit self, plan: Plan) {
  claim if old @is_name_taken(plan.name) {
    identical(self, old self)
  } else {
    @servers == old @servers + [Server { id: old @next_id, plan, stage: :waiting }]
  }

  claim @taps == old @taps
  claim @reserve() == old @reserve()

  if @is_name_taken(plan.name) { return }
  @servers.push(Server { id: @next_id, plan })
  @next_id += 1
}

pub fn Tally.revise(edit self, id: Int, plan: Plan) {
  claim @servers.map(server => server.stage) == old @servers.map(server => server.stage)
  spec is_refused = old @is_name_taken(plan.name, except_by: id)
  claim every i, server in old @servers {
    @servers[i]
      == if server.id == id and not is_refused { Server { ..server, plan } } else { server }
  }

  claim @taps == old @taps

  if @is_name_taken(plan.name, except_by: id) { return }
  place = @place_of(id) else return
  @servers[place].plan = plan
}

// Once a server has been tapped it stays, or the reserve could be shrunk by deleting it.
pub fn Tally.remove(edit self, id: Int) {
  claim @servers == (old @servers).filter(server => server.id != id or server.stage != :waiting)
  claim (@get(id) is not none) == any tap in @taps { tap.server() == id }
  claim @taps == old @taps
  claim @reserve() == old @reserve()

  place = @place_of(id) else return
  if @servers[place].stage == :waiting { _ = @servers.remove(place) }
  proof same_plans_same_timings(old self, self, @taps)
}

// Puts a server just ahead of another, or at the end.
pub fn Tally.move(edit self, id: Int, ahead_of: Int?) {
  claim is_permutation(@servers, old @servers)
  claim @servers.filter(server => server.id != id)
    == (old @servers).filter(server => server.id != id)
  claim every i, server in @servers {
    if server.id == id and ahead_of != id {
      @servers.get(i + 1) == (old @servers).first_where(other => other.id == ahead_of)
    }
  }

  claim @taps == old @taps
  claim @reserve() == old @reserve()

  place = @place_of(id) else return
  moved = @servers.remove(place)
  spec others = @servers.filter(server => server.id != id)
  prove others == (old @servers).filter(server => server.id != id)
  new_place = @servers.find_where(server => server.id == ahead_of) else @servers.size
  @servers.insert(new_place, moved)
  prove others == @servers.filter(server => server.id != id)
  proof same_plans_same_timings(old self, self, @taps)
}

pub fn Tally.revision(self, plans: [Plan]) -> Revision {
  proved require has_no_repeats(plans)

  Revision(@servers, plans, @next_id)
}

// Makes the batch this list. Returns false if that would drop a server that has been tapped.
pub fn Tally.relist(edit self, plans: [Plan]) -> Bool {
  proved require has_no_repeats(plans)

  claim result == every server in old @servers {
    server.stage == :waiting or is_listed(old @servers, server, plans)
  }

  claim if result {
    @servers.map(server => server.plan) == plans
  } else {
    identical(self, old self)
  }

  claim if result {
    every now in @servers {
      if namesake(old @servers, now.plan.name) is some(was) {
        now.id == was.id and now.stage == was.stage
      } else {
        old @get(now.id) is none and now.stage == :waiting
      }
    }
  }

  claim @taps == old @taps

  // No server's taps pass to a host of another name.
  claim every was in old @servers {
    if was.stage != :waiting and unicode.name_key(was.plan.name) returns name {
      any now in @servers { now.id == was.id and unicode.name_key(now.plan.name) == name }
    }
  }

  claim if plans == old @servers.map(server => server.plan) { result and self == old self }

  prove if plans == @servers.map(server => server.plan) {
    every i, server in @servers { namesake(@servers, plans[i].name) == server }
  }

  revised = @revision(plans)
  if revised.tapped_but_dropped() is not none { return false }
  @servers = revised.servers
  @next_id += revised.added
  true
}

// Readies the same batch for another night.
pub fn Tally.clear(edit self) {
  claim @reserve() == 0 and @taps.is_empty()
  claim @servers.map(server => server.plan) == old @servers.map(server => server.plan)

  @taps.clear()
  @servers = @servers.map(server => Server { ..server, stage: :waiting })
}

// This server is now at this stage, and nothing else about the batch has changed.
spec fn is_marked(was: Tally, now: Tally, id: Int, stage: Stage) -> Bool {
  place = was.place_of(id) else return false
  now.servers.size == was.servers.size and every i, server in was.servers {
    now.servers[i] == if i == place { Server { ..server, stage } } else { server }
  }
}

spec fn share(server: Server, timed: RollbackTimings) -> Int {
  if server.stage is :waiting | :rolled_back { return 0 }
  scaled_plan(server.plan.rollback, timed.took_seconds, timed.planned_minutes)
}

spec fn all_shares(servers: [Server], timed: RollbackTimings) -> Int {
  servers.sum(server => share(server, timed))
}

proof fn no_slower_no_larger(servers: [Server], now: RollbackTimings, was: RollbackTimings) {
  require now.took_seconds > 0
    and now.planned_minutes > 0
    and was.took_seconds > 0
    and was.planned_minutes > 0

  claim if now.took_seconds * was.planned_minutes <= was.took_seconds * now.planned_minutes {
    all_shares(servers, now) <= all_shares(servers, was)
  }

  if now.took_seconds * was.planned_minutes <= was.took_seconds * now.planned_minutes {
    prove every server in servers { share(server, now) <= share(server, was) } by {
      no_slower_no_longer(
        server.plan.rollback, now.took_seconds, now.planned_minutes, was.took_seconds,
        was.planned_minutes,
      )
    }
  }
}

spec fn undone(tally: Tally) -> Tally {
  var earlier = tally
  earlier.undo()
  earlier
}

// The page never calls this. It's here for its claims, which are about undoing any number of taps,
// whatever edits came between or after them.
pub fn undo_back_to(earlier: Tally, later: Tally) -> Tally {
  // Tally claims that this is so after any taps and edits.
  proved require later.taps.starts_with(earlier.taps)

  claim result.taps == earlier.taps

  // The edits stay, and each server is back where it stood, or waiting if it's new.
  claim result.servers.size == later.servers.size and every i, server in later.servers {
    result.servers[i] == Server { ..server, stage: earlier.get(server.id)?.stage else :waiting }
  }

  // No server that had been touched by then is missing.
  claim every server in earlier.servers {
    server.stage == :waiting or result.get(server.id)?.stage == server.stage
  }

  var tally = later
  for _ in earlier.taps.size..later.taps.size { tally.undo() }
  tally
}
