// What's saved, and every change that can be made to it.
import json { Json }
import time { TimeOfDay }
import ./clock { Instant, Speed }
import ./listing { Listing }
import ./night { Night }
import ./revision { is_listed }
import ./server { Outcome, Plan }
import ./tally { Tally }
import ./tap { Tap }

pub type Book {
  pub readonly tally: Tally,
  pub readonly closing: TimeOfDay,
  pub readonly night: Night? = none,
  pub readonly undone: List<Tap> = [],  // What Redo can put back, in turn.
}
  // Between nights there are no taps, so each begins with no reserve and at the planned pace.
  claim @night is not none or @tally.taps.is_empty()
  // Whatever is on offer can be put back. A save in which it can't be isn't read.
  claim @undone.is_empty() or (@night is not none and @tally.can_replay(@undone))
  // The offer ends exactly when something else changes the tally or the closing time.
  claim every method except [undo, redo] {
    if @tally == old @tally and @night?.closes_at == old @night?.closes_at {
      @undone == old @undone
    } else {
      @undone.is_empty()
    }
  }
  // Nothing but an answer ends a night, moves its closing time or changes a server's plan, and
  // nothing else but Undo loses a tap.
  claim every method except [accept] {
    old @night is none or @night?.closes_at == old @night?.closes_at
  }
  claim every method except [accept] {
    every was in old @tally.servers {
      any now in @tally.servers { now.plan == was.plan }
    }
  }
  claim every method except [accept, undo] { @tally.taps.starts_with(old @tally.taps) }
  // Nothing else opens a window or changes its length, so these two are all that have to be asked
  // about.
  claim every method except [accept, begin] {
    @night?.opened_at == old @night?.opened_at and @night?.closes_at == old @night?.closes_at
  }

pub Book is Json { is_saved = true }

pub fn Book.new(plans: [Plan], closing: TimeOfDay) -> Book { Book { tally: Tally(plans), closing } }

// Returns false if another tab has emptied the batch, or has begun already, since its taps belong
// to its own clock.
pub fn Book.begin(edit self, night: Night, closing: TimeOfDay) -> Bool {
  claim result == (old @night is none and not @tally.servers.is_empty())
  claim if result { @night == night } else { identical(self, old self) }

  if @night is not none or @tally.servers.is_empty() { return false }
  @night = night
  @closing = closing
  true
}

pub fn Book.set_speed(edit self, speed: Speed, tapped: Moment) {
  if edit @night is some(night) and edit night.practice is some(clock) {
    clock.set_speed(speed, tapped)
  }
}

pub fn Book.skip_ahead(edit self, minutes: u8) {
  if edit @night is some(night) and edit night.practice is some(clock) { clock.skip(minutes) }
}

// Every tap and edit, other than Undo and Redo, is made through here. If it changes anything, that
// ends Redo's offer.
fn change<T>(edit book: Book, make: fn(edit Tally, edit Night?) -> T) -> T {
  // With no offer to end, the tally needn't be copied and compared.
  if book.undone.is_empty() { return make(edit book.tally, edit book.night) }
  was = (book.tally, book.night)
  made = make(edit book.tally, edit book.night)
  if (book.tally, book.night) != was { book.undone.clear() }
  made
}

// Makes a tap at the time on tonight's own clock. Between nights it does nothing.
fn Book.tap(edit self, tapped: Moment, make: fn(edit Tally, Instant)) {
  change(edit self, (edit tally, night) => {
    if night is some(tonight) { make(edit tally, tonight.time_at(tapped)) }
  })
}

pub fn Book.start(edit self, id: Int, tapped: Moment) -> Bool {
  // It goes by tonight's own clock and closing time.
  claim result
    == (@night is some(tonight)
      and old @tally.get(id) is some(server)
      and server.stage is :waiting | :rolled_back
      and (old @tally).need(server.plan, tonight.time_at(tapped))
        .fits(tonight.time_at(tapped), tonight.closes_at))

  change(edit self, (edit tally, night) => {
    night is some(tonight) and tally.start(id, tonight.time_at(tapped), tonight.closes_at)
  })
}

pub fn Book.record(edit self, id: Int, outcome: Outcome, tapped: Moment) {
  claim if @night is not none and old @tally.get(id) is not none {
    @tally.get(id)?.stage == outcome.stage
  }

  @tap(tapped, (edit tally, now) => tally.record(id, outcome, now))
}

pub fn Book.record_ended_earlier(edit self, id: Int, tapped: Moment) {
  claim if @night is not none and old @tally.get(id) is not none {
    @tally.get(id)?.stage == :rolled_back
  }

  @tap(tapped, (edit tally, now) => tally.record_ended_earlier(id, now))
}

pub fn Book.begin_rollback(edit self, id: Int, tapped: Moment) {
  claim if @night is some(tonight)
      and old @tally.get(id) is some(server)
      and server.stage is :started | :passed | :failed {
    @tally.rolling_back_since(id) == tonight.time_at(tapped)
  }

  @tap(tapped, (edit tally, now) => tally.begin_rollback(id, now))
}

pub fn Book.turn_back(edit self, tapped: Moment) {
  @tap(tapped, (edit tally, now) => tally.turn_back(now))
}

pub fn Book.carry_on(edit self, tapped: Moment) {
  @tap(tapped, (edit tally, now) => tally.carry_on(now))
}

// If another tab has tapped since this one was drawn, that tap isn't the one that she meant.
pub fn Book.undo(edit self, shown: Tap) {
  claim @night == old @night
  claim if old @tally.taps.last() == shown {
    @tally.taps + [shown] == old @tally.taps
  } else {
    identical(self, old self)
  }

  // Redo takes back all that this does, so any number of Undos can be redone in turn.
  claim if old @tally.taps.last() == shown { after_redo(self, shown) == old self }

  if @tally.taps.last() != shown { return }
  @tally.undo()
  @undone.insert(0, shown)
}

// As with Undo, another tab may have changed what's on offer.
pub fn Book.redo(edit self, offered: Tap) {
  claim @night == old @night
  claim if old @undone.first() == offered {
    @tally.taps == old @tally.taps + [offered] and [offered] + @undone == old @undone
  } else {
    identical(self, old self)
  }

  if @undone.first() != offered { return }
  @tally.redo(@undone.remove(0))
}

spec fn after_redo(book: Book, offered: Tap) -> Book {
  var later = book
  later.redo(offered)
  later
}

pub fn Book.add(edit self, plan: Plan) { change(edit self, (edit tally, _) => tally.add(plan)) }

pub fn Book.move(edit self, id: Int, ahead_of: Int?) {
  change(edit self, (edit tally, _) => tally.move(id, ahead_of))
}

// These overwrite or discard something for good. Each comes from a form or a question, which may
// have been left open for hours while she worked in another tab.
pub type Answer =
  | close
  | move_closing(Instant)
  | revise(id: Int, plan: Plan)
  | remove(id: Int)
  | replace_batch(List<Plan>)
  | relist(typed: Text)

// `seen` is the book as it was when she was asked. Returns false if the answer is out of date, or
// is a list that can't be saved.
pub fn Book.accept(edit self, answer: Answer, seen: Book) -> Bool {
  // No night, tap or plan is lost or overwritten unless it's the one that she saw.
  claim @night == old @night or old @night == seen.night
  claim @tally.taps == old @tally.taps or (answer is :close and old @tally.taps == seen.tally.taps)
  claim every server in old @tally.servers {
    seen.tally.get(server.id)?.plan == server.plan
      or any kept in @tally.servers { kept.plan == server.plan }
  }

  // A window's length changes only by the closing time that she gave, in the night that she saw.
  claim @night is none
    or @night == old @night
    or (answer is :move_closing(closes_at)
      and @night?.closes_at == closes_at
      and @night?.opened_at == seen.night?.opened_at)

  claim result or identical(self, old self)

  // If the book is as she saw it, all that's refused is a new batch during a night, or a list that
  // can't be read or leaves out a server that has been tapped.
  claim if old self == seen {
    result == match answer {
      :replace_batch(_) => seen.night is none
      :relist(typed) => Listing(typed, seen.tally) is :plans(plans)
        and every server in seen.tally.servers {
          server.stage == :waiting or is_listed(seen.tally.servers, server, plans)
        }
      else => true
    }
  }

  // A list is taken whole or not at all.
  claim if answer is :relist(typed) and result {
    Listing(typed, old @tally) == :plans(@tally.servers.map(server => server.plan))
  }

  is_current = match answer {
    :close => self == seen
    :move_closing(_) => @night == seen.night
    :revise(id, _) => @tally.get(id)?.plan == seen.tally.get(id)?.plan
    :remove(id) => @tally.get(id) == seen.tally.get(id)
    :replace_batch(_) => @night is none and @tally == seen.tally
    :relist(_) => plans_by_id(@tally) == plans_by_id(seen.tally)
  }

  is_current
    and change(edit self, (edit tally, edit night) => carry_out(answer, edit tally, edit night))
}

// Returns false for a list that can't be saved.
fn carry_out(answer: Answer, edit tally: Tally, edit night: Night?) -> Bool {
  match answer {
    :close => {
      night = none
      tally.clear()
    }
    :move_closing(closes_at) => if edit night is some(open) { open.closes_at = closes_at }
    :revise(id, plan) => tally.revise(id, plan)
    :remove(id) => tally.remove(id)
    :replace_batch(plans) => tally = Tally(plans)
    :relist(typed) => {
      :plans(plans) = Listing(typed, tally) else return false
      return tally.relist(plans)
    }
  }

  true
}

// All that a list would overwrite.
fn plans_by_id(tally: Tally) -> List<(Int, Plan)> {
  tally.servers.map(server => (server.id, server.plan))
}
