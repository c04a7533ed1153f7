// All that the page remembers. It's saved at every change, since a phone may drop a tab at any
// time.
import storage
import time { TimeOfDay }
import widgets/toasts
import ./local_time
import ./long_window
import ./rules/book { Answer, Book }
import ./rules/clock { Instant, PracticeClock, Speed }
import ./rules/need { Need }
import ./rules/night { Night }
import ./rules/outlook { Outlook }
import ./rules/pace { Pace }
import ./rules/rollback_pace { RollbackPace }
import ./rules/sample
import ./rules/server { Outcome, Plan, Server }
import ./rules/tap { Tap }

const first_book = Book(sample.plans, TimeOfDay { hour: 4, minute: 0, second: 0, ms: 0 })

live saved = storage.slot("book", first_book, area: :unsent)

pub live is_unreadable = @saved.is_unreadable
pub live whole = @saved.value
pub live tally = @saved.value.tally
pub live to_redo: Tap? = @saved.value.undone.first()
pub live closing = @saved.value.closing
pub live tonight = @saved.value.night
pub live is_practice = @tonight?.practice is not none
pub live is_patching = @tally.count(:started) > 0
pub live is_rolling_back = @tally.count(:rolling_back) > 0
pub live is_busy = @is_patching or @is_rolling_back
pub live is_turning_back = @tally.is_turning_back()

// This is for drawing. A tap reads the clock afresh, since timers stop while a phone sleeps.
var device_time = Clock.now()

pub live now: Instant = @tonight?.time_at(@device_time) else @device_time.seconds()

// Until a window is opened, there's no time to patch in.
pub live closes_at: Instant = @tonight?.closes_at else @now
pub live minutes_left = max(0, @closes_at - @now) / 60
pub live pace = Pace.at(@tally, @now)
pub live rollback_pace = RollbackPace(@tally)
pub live reserve = @tally.reserve()
pub live outlook = Outlook(@tally, @now, @closes_at)

// What it would take to start this server now, and whether there's that much left.
pub fn need(server: Server) -> Need { @tally.need(server.plan, @now) }
pub fn has_time_for(needed: Need) -> Bool { needed.fits(@now, @closes_at) }

task follow_the_clock {
  restart on @is_practice

  tick = if @is_practice { 100ms } else { 1s }
  loop {
    await sleep(Clock.now().round_down(tick) + tick - Clock.now())
    @device_time = Clock.now()
  }
}

fn read_clock() -> Moment {
  @device_time = Clock.now()
  @device_time
}

// With a pretended time to open at, it's a practice.
pub action open_window(closing: TimeOfDay, pretended: TimeOfDay? = none) {
  skip if running

  loop {
    asked = night_from_now(closing, pretended)
    if not await long_window.is_allowed(asked.opened_at, asked.closes_at) { return }

    // It opens when she answers. If that makes it longer than she was told, she's asked again.
    night = night_from_now(closing, pretended)
    if night.closes_at - night.opened_at <= asked.closes_at - asked.opened_at {
      if not @saved.change(it => it.begin(night, closing)) { refuse_stale() }
      return
    }
  }
}

fn night_from_now(closing: TimeOfDay, pretended: TimeOfDay?) -> Night {
  read_at = read_clock()
  practice = pretended.map(opening => PracticeClock {
    reading: local_time.next(opening, read_at.seconds()),
    read_at,
    speed: :fast,
  })

  opened_at: Instant = practice?.reading else read_at.seconds()
  Night { opened_at, closes_at: local_time.next(closing, opened_at), practice }
}

pub action move_closing(closes_at: Instant) {
  skip if running

  seen = @whole
  night = seen.night else return
  if await long_window.is_allowed(night.opened_at, closes_at) {
    send(:move_closing(closes_at), seen)
  }
}

pub fn set_speed(speed: Speed) {
  tapped = read_clock()
  @saved.change(it => it.set_speed(speed, tapped))
}

pub fn skip_ahead(minutes: u8) { @saved.change(it => it.skip_ahead(minutes)) }

pub fn start(id: Int) {
  tapped = read_clock()
  if not @saved.change(it => it.start(id, tapped)) { refuse_start() }
}

pub fn refuse_start() {
  toasts.show("That server can’t be started now.", kind: :warning)
}

pub fn record(id: Int, outcome: Outcome) {
  tapped = read_clock()
  @saved.change(it => it.record(id, outcome, tapped))
}

pub fn record_ended_earlier(id: Int) {
  tapped = read_clock()
  @saved.change(it => it.record_ended_earlier(id, tapped))
}

pub fn begin_rollback(id: Int) {
  tapped = read_clock()
  @saved.change(it => it.begin_rollback(id, tapped))
}

pub fn turn_back() {
  tapped = read_clock()
  @saved.change(it => it.turn_back(tapped))
}

pub fn carry_on() {
  tapped = read_clock()
  @saved.change(it => it.carry_on(tapped))
}

pub fn undo(shown: Tap) { @saved.change(it => it.undo(shown)) }
pub fn redo(offered: Tap) { @saved.change(it => it.redo(offered)) }

pub fn add(plans: List<Plan>) {
  @saved.change(it => for plan in plans { it.add(plan) })
}

pub fn move(id: Int, ahead_of: Int?) { @saved.change(it => it.move(id, ahead_of)) }

pub fn close(seen: Book) { send(:close, seen) }
pub fn revise(id: Int, plan: Plan, seen: Book) { send(:revise(id, plan), seen) }
pub fn remove(id: Int, seen: Book) { send(:remove(id), seen) }
pub fn replace_batch(plans: List<Plan>, seen: Book) { send(:replace_batch(plans), seen) }
pub fn relist(typed: Text, seen: Book) { send(:relist(typed), seen) }

fn send(answer: Answer, seen: Book) {
  if not @saved.change(it => it.accept(answer, seen)) { refuse_stale() }
}

fn refuse_stale() {
  toasts.show("That wasn’t done, because the book has changed in another tab.", kind: :warning)
}
