// What the rest of the night looks like, if the servers are patched one at a time. What the
// top of the page says is all decided here.
import ./clock { Instant }
import ./pace { Pace, estimate }
import ./rollback_pace { RollbackPace, rollback_estimate }
import ./running_rollbacks { all_spent, any_overdue, overdue, seconds_spent }
import ./server { Server }
import ./tally { Tally }

const last_call_seconds = 5 * 60

pub type Verdict =
  | fits  // At least one more server fits, after whatever is under way.
  | full  // Some are waiting, and none of them fits.
  | none_waiting
  | running_long  // It would be one of those three, but a rollback is overdue.
  | overrunning   // What's under way should end after the last moment to turn back.
  | too_late      // That moment has gone.
  | closed
  | turning_back
  | all_rolled_back  // She has turned back, and the reserve is empty.

pub type Margin = to_spare(minutes: Int) | late(minutes: Int)

// What's said below the verdict. words.stet has the wording.
pub type Sentence =
  | time_for(fitting: Int, waiting: Int)
  | left_over(waiting: Int)
  | standing  // How many have passed, failed and so on.
  | ending_too_late
  | full_rollback_late(minutes: Int)
  | against_closing(Margin)
  | last_call(minutes: Int)
  | if_ended_now(Margin)

// The verdict and its sentence are then in red.
pub fn Sentence.is_alarming(self) -> Bool {
  self is :ending_too_late | :full_rollback_late(_) | :last_call(_) | :if_ended_now(_)
}

// They're then on a red band.
pub fn Sentence.needs_band(self) -> Bool {
  self is :against_closing(:late(_)) | :if_ended_now(:late(_))
}

pub data Outlook {
  verdict: Verdict,
  sentence: Sentence,
  turn_back_at: Int,
  is_last_call: Bool,  // There's something to roll back, and that moment is nearly here.
  busy_seconds: Int,
  fitting: List<Server>,  // The waiting servers that should still get their turn, in order.
  // The minute by which everything should be rolled back, if she goes straight there.
  back_by: Int,
  margin: Margin?,        // How that compares with closing, while she's on her way.
  if_ended_now: Margin?,  // What that would be if the overdue rollbacks ended now, if any are.
  got_back_at: Instant?,  // The time of the last Rolled back tap, once all is rolled back.
}

pub fn Outlook.new(tally: Tally, now: Instant, closes_at: Instant) -> Outlook {
  spec ended = Pace(tally)
  spec tonight = Pace.at(tally, now)
  spec rollbacks = RollbackPace(tally)
  spec is_turning_back = tally.is_turning_back()
  spec is_going_on = now < closes_at and not is_turning_back
  spec is_overdue = any_overdue(tally, rollbacks, now)
  claim result.turn_back_at + 60 * tally.reserve() == closes_at + all_spent(tally, rollbacks, now)
  claim closes_at - 60 * tally.reserve() <= result.turn_back_at <= closes_at
  claim result.is_last_call
    == (tally.reserve() > 0 and is_going_on and now <= result.turn_back_at <= now + 300)

  // One server at a time: the next can't begin until those under way have had their time.
  claim result.busy_seconds == all_still_due(tally, ended, now)
  claim result.fitting
    == picked(result.turn_back_at - now - result.busy_seconds, tally.servers, tonight, rollbacks)

  // Exactly when each verdict is given.
  claim (result.verdict == :all_rolled_back) == (is_turning_back and tally.reserve() == 0)
  claim (result.verdict == :turning_back)
    == (is_turning_back and tally.reserve() > 0 and now < closes_at)
  claim (result.verdict == :closed) == (now >= closes_at and result.verdict != :all_rolled_back)
  claim (result.verdict == :too_late) == (is_going_on and result.turn_back_at < now)
  claim (result.verdict == :overrunning)
    == (is_going_on and now <= result.turn_back_at < now + result.busy_seconds)
  claim (result.verdict == :running_long)
    == (is_going_on and is_overdue and now + result.busy_seconds <= result.turn_back_at)
  claim (result.verdict == :fits)
    == (is_going_on and not is_overdue and any server in tally.servers {
      server.stage == :waiting
        and now + result.busy_seconds + 60 * (
          estimate(tonight, server.plan.patch) + rollback_estimate(rollbacks, server.plan.rollback)
        ) <= result.turn_back_at
    })

  claim (result.verdict == :full)
    == (is_going_on
      and not is_overdue
      and now + result.busy_seconds <= result.turn_back_at
      and result.verdict != :fits
      and any server in tally.servers { server.stage == :waiting })
  claim (result.verdict == :none_waiting)
    == (is_going_on
      and not is_overdue
      and now + result.busy_seconds <= result.turn_back_at
      and every server in tally.servers { server.stage != :waiting })

  // No rounding is in her favor, but ending exactly at closing is on time.
  spec back_at = now + 60 * tally.reserve() - all_spent(tally, rollbacks, now)
  claim result.back_by % 60 == 0 and back_at <= result.back_by < back_at + 60
  claim (result.margin is not none) == (is_turning_back and tally.reserve() > 0)
  claim match result.margin {
    some(:to_spare(minutes)) => 0 <= 60 * minutes <= closes_at - back_at < 60 * (minutes + 1)
    some(:late(minutes)) => 0 <= 60 * (minutes - 1) < back_at - closes_at <= 60 * minutes
    none => true
  }

  // The page never says that a server fits while it would refuse to start it, but for the time
  // that has been spent on running rollbacks.
  claim every server in result.fitting {
    server.stage == :waiting
      and now + 60 * (
        tonight.expected(server.plan.patch) + rollback_estimate(rollbacks, server.plan.rollback)
          + tally.reserve()
      ) <= closes_at + all_spent(tally, rollbacks, now)
  }

  // If she patches all that it says should fit, one after another, she can still roll back those
  // and the rest before closing.
  claim result.fitting.is_empty()
    or now
        + result.busy_seconds
        + all_both_ways(result.fitting, tonight, rollbacks)
        + 60 * tally.reserve()
      <= closes_at + all_spent(tally, rollbacks, now)

  // It's never calm about a patch that's due to end too late to turn back.
  claim every server in tally.servers {
    if tally.started_at(server.id) is some(start)
        and result.verdict is :fits | :full | :none_waiting | :running_long {
      start + 60 * (estimate(ended, server.plan.patch) + tally.reserve())
        <= closes_at + all_spent(tally, rollbacks, now)
    }
  }

  // Nor is it calm about a rollback that's overdue, and it never offers one more meanwhile.
  claim if is_overdue { result.verdict is not :fits | :full | :none_waiting }
  claim (result.if_ended_now is not none) == is_overdue

  reserve = tally.reserve()
  has_turned = tally.is_turning_back()
  turn_back_at = moment_to_turn_back(tally, now, closes_at)
  seconds_to_turn_back = turn_back_at - now
  busy_seconds = seconds_to_finish(tally, Pace(tally), now)
  spare_seconds = seconds_to_turn_back - busy_seconds
  fitting = fit_in(spare_seconds, tally.servers, Pace.at(tally, now), RollbackPace(tally))
  waiting = tally.count(:waiting)
  margin = margin_of(seconds_to_turn_back)
  usual: (Verdict, Sentence) = if has_turned and reserve == 0 {
    (:all_rolled_back, :standing)
  } else if now >= closes_at {
    (:closed, if has_turned { :against_closing(margin) } else { :standing })
  } else if has_turned {
    (:turning_back, :against_closing(margin))
  } else if seconds_to_turn_back < 0 {
    (:too_late, :full_rollback_late((-seconds_to_turn_back).ceil_div(60)))
  } else if spare_seconds < 0 {
    (:overrunning, :ending_too_late)
  } else if not fitting.is_empty() {
    (:fits, :time_for(fitting.size, waiting))
  } else if waiting > 0 {
    (:full, :left_over(waiting))
  } else {
    (:none_waiting, :standing)
  }

  Outlook {
    verdict: usual.0,
    sentence: usual.1,
    turn_back_at,
    is_last_call: reserve > 0
      and not has_turned
      and now < closes_at
      and 0 <= seconds_to_turn_back <= last_call_seconds,
    busy_seconds,
    fitting,
    back_by: 60 * (closes_at - seconds_to_turn_back).ceil_div(60),
    margin: if has_turned and reserve > 0 { margin } else { none },
    if_ended_now: margin_if_ended(tally, now, closes_at),
    got_back_at: if usual.0 == :all_rolled_back {
      tally.taps.last_where(tap => tap.became() == :rolled_back)?.at
    } else {
      none
    },
  }.with_warning(now)
}

// An overdue rollback takes the place of any sentence, even the last call, and of a verdict on
// whether more will fit. The last call takes the place of the sentence alone.
fn Outlook.with_warning(take self, now: Instant) -> Outlook {
  if @if_ended_now is some(margin) {
    if @verdict is :fits | :full | :none_waiting { @verdict = :running_long }
    @sentence = :if_ended_now(margin)
  } else if @is_last_call {
    @sentence = :last_call((@turn_back_at - now) / 60)
  }

  self
}

// The figure's color goes by the time that it shows, which takes no notice of an overdue rollback.
// The band goes by the sentence, which does, so the band can be red above a green figure.
pub fn Outlook.is_back_by_late(self) -> Bool { @margin is some(:late(_)) }

fn moment_to_turn_back(tally: Tally, now: Instant, closes_at: Instant) -> Int {
  closes_at - 60 * tally.reserve() + seconds_spent(tally, now)
}

// An overdue rollback changes no estimate until it ends, so this tries Rolled back on a copy.
fn margin_if_ended(tally: Tally, now: Instant, closes_at: Instant) -> Margin? {
  claim (result is not none) == any_overdue(tally, RollbackPace(tally), now)

  servers = overdue(tally, now)
  if servers.is_empty() { return none }
  var ended = copy tally
  for server in servers { ended.record(server.id, :rolled_back, now) }
  margin_of(moment_to_turn_back(ended, now, closes_at) - now)
}

fn margin_of(seconds: Int) -> Margin {
  if seconds >= 0 { :to_spare(seconds / 60) } else { :late((-seconds).ceil_div(60)) }
}

// How much longer the patches that are under way should take. One that has overrun could end at any
// moment, so it adds nothing.
fn seconds_to_finish(tally: Tally, pace: Pace, now: Instant) -> Int {
  claim result >= 0
  claim result == all_still_due(tally, pace, now)
  claim every server in tally.servers { still_due(tally, server, pace, now) <= result }

  var seconds = 0
  for server in tally.servers {
    if server.stage != :started { continue }
    start = tally.started_at(server.id) else panic("a server that has started has a tap for it")
    seconds += max(0, 60 * pace.expected(server.plan.patch) - (now - start))
  }

  seconds
}

// A server uses up time at both ends of the night: its patch now, and its rollback before closing.
fn cost(server: Server, pace: Pace, rollbacks: RollbackPace) -> Int {
  60 * (pace.expected(server.plan.patch) + rollbacks.expected(server.plan.rollback))
}

// Goes down the batch, and passes over any server that's too long for the time that remains.
fn fit_in(seconds: Int, servers: [Server], pace: Pace, rollbacks: RollbackPace) -> List<Server> {
  claim result == picked(seconds, servers, pace, rollbacks)
  claim result.is_empty() or all_both_ways(result, pace, rollbacks) <= seconds
  claim result.is_empty() == every server in servers {
    server.stage != :waiting or both_ways(server, pace, rollbacks) > seconds
  }

  claim every server in result {
    server.stage == :waiting and both_ways(server, pace, rollbacks) <= seconds
  }

  var fitting = List<Server>(), left = seconds
  for server in servers {
    invariant left + all_both_ways(fitting, pace, rollbacks) == seconds

    if server.stage == :waiting and cost(server, pace, rollbacks) <= left {
      left -= cost(server, pace, rollbacks)
      fitting.push(server)
    }
  }

  fitting
}

// The seconds until a server's patch is due to end, if it's under way.
spec fn still_due(tally: Tally, server: Server, pace: Pace, now: Instant) -> Int {
  start = tally.started_at(server.id) else return 0
  max(now, start + 60 * estimate(pace, server.plan.patch)) - now
}

spec fn all_still_due(tally: Tally, pace: Pace, now: Instant) -> Int {
  tally.servers.sum(server => still_due(tally, server, pace, now))
}

// The seconds that it should take to patch a server and to roll it back.
spec fn both_ways(server: Server, pace: Pace, rollbacks: RollbackPace) -> Int {
  60 * estimate(pace, server.plan.patch) + 60 * rollback_estimate(rollbacks, server.plan.rollback)
}

spec fn all_both_ways(servers: [Server], pace: Pace, rollbacks: RollbackPace) -> Int {
  servers.sum(server => both_ways(server, pace, rollbacks))
}

// A waiting server is picked if there's time for it as well as those picked ahead of it.
spec fn picked(seconds: Int, servers: [Server], pace: Pace, rollbacks: RollbackPace) -> [Server] {
  last = servers.last() else return []
  ahead = picked(seconds, servers[..servers.size - 1], pace, rollbacks)
  has_time = all_both_ways(ahead, pace, rollbacks) + both_ways(last, pace, rollbacks) <= seconds
  if last.stage == :waiting and has_time { ahead + [last] } else { ahead }
}

// The page never calls this. It's here for its claims, which are about one rollback on the way
// back. It leaves her as it requires to find her, so they hold for any number in a row.
pub fn roll_back_at_once(
  tally: Tally,
  id: Int,
  began_at: Instant,
  now: Instant,
  closes_at: Instant,
) -> (Outlook, Tally, Outlook) {
  // There's time for the whole reserve, and this rollback has kept within its estimate until now.
  proved require is_in_time(tally, tally.reserve(), began_at, closes_at)
  proved require tally.get(id) is some(server)
    and server.stage.is_held
    and began_at
      <= now
      <= began_at + 60 * rollback_estimate(RollbackPace(tally), server.plan.rollback)

  // She isn't told that she's late while it runs, or if she ends it now.
  claim says_nothing_late(result.0) and says_nothing_late(result.2)
  claim is_in_time(result.1, result.1.reserve(), now, closes_at)

  reserve = tally.reserve()
  pace = RollbackPace(tally)
  chosen = tally.get(id) else panic("it's in the batch")
  minutes = pace.expected(chosen.plan.rollback)
  prove now - began_at <= 60 * minutes and began_at + 60 * reserve <= closes_at

  var after = tally
  after.begin_rollback(id, began_at)
  (running_reserve, running_pace) = (after.reserve(), RollbackPace(after))
  prove running_reserve == reserve and running_pace == pace
  prove after.get(id) == Server { ..chosen, stage: :rolling_back }
  prove after.rolling_back_since(id) == began_at
  spent = seconds_spent(after, now)
  prove spent >= now - began_at
  running = Outlook(after, now, closes_at)

  after.record(id, :rolled_back, now)
  left = after.reserve()
  prove left <= reserve - minutes
  ended = Outlook(after, now, closes_at)
  (running, after, ended)
}

spec fn is_in_time(tally: Tally, reserve: Int, now: Instant, closes_at: Instant) -> Bool {
  now + 60 * reserve <= closes_at
    and every server in tally.servers { server.stage != :rolling_back }
}

spec fn says_nothing_late(outlook: Outlook) -> Bool {
  outlook.margin is not some(:late(_))
    and outlook.verdict != :too_late
    and outlook.if_ended_now is none
}
