import ../words
import ./book { Book, opened }
import ./listing { line_of }
import ./model { Entry, Host, Model, Pause, Step, Turn, is_proper_list, steps_of }
import ./outlook { Outlook }
import ./pace { Pace }
import ./rollback_pace { RollbackPace }
import ./running_rollbacks { seconds_spent }
import ./server { Outcome }
import ./way_back { timetable }

// A stale tab can name a server that has gone, so that's tried too.
fn id_of(plain: Model, host: Host) -> Int { plain.row(host)?.id else -1 }

fn take_step(edit book: Book, plain: Model, step: Step) {
  tapped = Moment.from_seconds(plain.now)
  seen = book
  match step {
    :start(host) => {
      is_allowed = plain.row(host) is some(row) and plain.can_start(row)
      expect book.start(id_of(plain, host), tapped) == is_allowed
    }
    :record(host, outcome) => book.record(id_of(plain, host), outcome, tapped)
    :begin_rollback(host) => book.begin_rollback(id_of(plain, host), tapped)
    :ended_earlier(host) => if plain.row(host) is some(row) and plain.stage(row) == :rolling_back {
      book.record_ended_earlier(row.id, tapped)
    }
    :turn_back => book.turn_back(tapped)
    :carry_on => book.carry_on(tapped)
    :undo => book.undo(seen.tally.taps.last() else return)
    :redo => book.redo(seen.undone.first() else return)
    :add(entry) => book.add(entry.plan())
    :revise(host, entry) => expect book.accept(:revise(id_of(plain, host), entry.plan()), seen)
    :remove(host) => expect book.accept(:remove(id_of(plain, host)), seen)
    :move(host, ahead_of) => book.move(id_of(plain, host), ahead_of.map(next => id_of(plain, next)))
    :relist(entries) => if is_proper_list(entries) {
      plans = entries.map(entry => entry.plan())
      revised = book.tally.revision(plans)
      expect (revised.added, revised.changed, revised.dropped.size) == plain.counts(entries)
      typed = plans.map(line_of).join("\n")
      expect book.accept(:relist(typed), seen) == plain.can_relist(entries)
    }
    :move_closing(minutes) => expect book.accept(:move_closing(60 * minutes), seen)
    :wait(_) | :move_on => {}
  }
}

// Takes each step in the book and in the plain model, and returns both as they end up.
fn replay(batch: [Entry], steps: [Step], after_each: fn(Book, Model)) -> (Book, Model) {
  var plain = Model(batch)
  var book = opened(plain.rows.map(row => row.entry.plan()), plain.closes_at)
  for step in steps {
    take_step(edit book, plain, step)
    plain.take_step(step)
    after_each(book, plain)
  }

  (book, plain)
}

fn played(batch: [Entry], steps: [Step]) -> (Book, Model) {
  replay(batch, steps, (_, _) => {})
}

test "any night agrees with a plain model, and can be read back from its save" (
  batch: List<Entry>,
  turns: List<Turn>,
) {
  _ = replay(batch, steps_of(turns), (book, plain) => {
    tally = book.tally
    expect tally.servers.map(server => (server.plan, server.stage))
      == plain.rows.map(row => (row.entry.plan(), plain.stage(row)))
    expect tally.is_turning_back() == plain.is_turning_back()
    expect tally.reserve() == plain.reserve()
    expect Pace.at(tally, plain.now).expected(1440) == plain.estimate(1440)
    expect RollbackPace(tally).expected(1440) == plain.rollback_estimate(1440)
    outlook = Outlook(tally, plain.now, plain.closes_at)
    expect outlook.verdict == plain.verdict()
    expect outlook.turn_back_at == plain.turn_back_at()
    expect outlook.back_by == plain.back_by()
    expect outlook.got_back_at == plain.got_back_at()
    expect outlook.busy_seconds == plain.busy_seconds()
    expect outlook.fitting.map(server => server.id) == plain.fitting().map(row => row.id)
    expect timetable(tally, plain.closes_at).map(rollback => rollback.server.plan)
      == plain.way_back().map(entry => entry.plan())
    expect json.try_decode<Book>(json.encode(book)) == book
  })
}

test "what's promised after the patch in hand still fits if that patch ends now, however it ends" (
  batch: List<Entry>,
  turns: List<Turn>,
) {
  _ = replay(batch, steps_of(turns), (book, plain) => {
    tally = book.tally
    [in_hand] = tally.at(:started) else return
    promised = Outlook(tally, plain.now, plain.closes_at).fitting
    if promised.is_empty() { return }
    for outcome in Outcome.all {
      var ended = copy tally
      ended.record(in_hand.id, outcome, plain.now)
      minutes = promised.sum(
        next => Pace(ended).expected(next.plan.patch)
          + RollbackPace(ended).expected(next.plan.rollback)
      )
      expect plain.now + 60 * (minutes + ended.reserve()) - seconds_spent(ended, plain.now)
        <= plain.closes_at
    }
  })
}

test "a patch that's given up slows the night alike, whether or not she taps Failed first" (
  batch: List<Entry>,
  turns: List<Turn>,
) {
  _ = replay(batch, steps_of(turns), (book, plain) => {
    tally = book.tally
    for in_hand in tally.at(:started) {
      var failed_first = copy tally, straight = copy tally
      rolled_back_at = plain.now + 60 * in_hand.plan.rollback
      failed_first.record(in_hand.id, :failed, plain.now)
      failed_first.record(in_hand.id, :rolled_back, rolled_back_at)
      straight.record(in_hand.id, :rolled_back, rolled_back_at)
      expect Pace(straight) == Pace(failed_first)
      expect Pace(straight).expected(1440) >= Pace(tally).expected(1440)
    }
  })
}

test "if she turns back at the last moment of any night, and keeps to each estimate, she's never late" (
  batch: List<Entry>,
  turns: List<Turn>,
  early_by: List<Pause>,
) {
  (book, plain) = played(batch, steps_of(turns))

  // A rollback that's running may have overrun already, so she begins it again.
  var tally = book.tally, now = plain.now
  for server in tally.at(:rolling_back) { tally.record(server.id, :failed, now) }
  closes_at = now + 60 * tally.reserve()
  tally.turn_back(now)
  for i in 0..plain.way_back().size {
    next = timetable(tally, closes_at)[0]
    expect not Outlook(tally, now, closes_at).is_back_by_late() and not next.is_late(now)
    tally.begin_rollback(next.server.id, now)
    now += max(0, 60 * next.minutes - (early_by.get(i) else 0))
    expect not Outlook(tally, now, closes_at).is_back_by_late()
    expect not timetable(tally, closes_at).any(step => step.is_late(now))
    tally.record(next.server.id, :rolled_back, now)
  }

  afterward = Outlook(tally, closes_at + 60, closes_at)
  expect tally.reserve() == 0 and not afterward.is_back_by_late()
}

test "while any rollbacks are overdue, she's told what ending them would do, and offered no more" (
  batch: List<Entry>,
  turns: List<Turn>,
  left_running: List<(Host, Pause)>,
) {
  var steps = steps_of(turns)
  for (host, pause) in left_running {
    steps.extend([:record(host, :failed), :begin_rollback(host), :wait(pause)])
  }

  _ = replay(batch, steps, (book, plain) => {
    tally = book.tally
    outlook = Outlook(tally, plain.now, plain.closes_at)
    sentence = words.explanation(outlook.sentence, tally)
    if plain.overdue().is_empty() {
      expect not sentence.starts_with("If it ended now")
      return
    }

    expect not words.headline(outlook.verdict, plain.is_patching(), true).starts_with("One more")
    var ended = copy plain
    for host in plain.overdue() { ended.take_step(:record(host, :rolled_back)) }
    late_by = (ended.back_by() - plain.closes_at) / 60
    expect sentence
      == if late_by > 0 {
        "If it ended now, you’d be back {words.length(late_by)} late."
      } else {
        "If it ended now, you’d have {words.length(-late_by)} to spare."
      }
  })
}

test "however many patches are running, no estimate falls while she waits" (
  batch: List<Entry>,
  turns: List<Turn>,
  left_running: List<(Entry, Pause)>,
) {
  var steps = steps_of(turns) + [:move_closing(120)]
  for (entry, pause) in left_running {
    steps.extend([:add(entry), :start(entry.host), :wait(pause / 5)])
  }

  var (book, plain) = played(batch, steps)
  for _ in 0..30 {
    was = Pace.at(book.tally, plain.now).expected(1440)
    expect was == plain.estimate(1440)
    plain.take_step(:wait(60))
    expect Pace.at(book.tally, plain.now).expected(1440) >= was
  }
}
