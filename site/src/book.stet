// All that the page remembers. It's saved at every change, since a phone may drop a tab at any
// time.
import json { Json }
import storage
import time { TimeOfDay }
import widgets/toasts
import ./local_time
import ./rules/clock { Instant, PracticeClock, Speed }
import ./rules/night { Night }
import ./rules/outlook { Outlook }
import ./rules/sample
import ./rules/server { Outcome, Plan }
import ./rules/tally { Tally, Tap }

type Book { tally: Tally, closing: TimeOfDay, night: Night? = none }
  // Between nights there are no taps, so each begins with no reserve and at the planned pace.
  claim @night is not none or @tally.taps.is_empty()

Book is Json

const first_book = Book {
  tally: Tally(sample.plans),
  closing: TimeOfDay { hour: 4, minute: 0, second: 0, ms: 0 },
}

live saved = storage.slot("book", first_book, area: :unsent)

pub live is_unreadable = @saved.is_unreadable
pub live tally = @saved.value.tally
pub live closing = @saved.value.closing
pub live tonight = @saved.value.night
pub live is_practice = @tonight?.practice is not none
pub live is_busy = @tally.count(:started) > 0

// This is for drawing. A tap reads the clock afresh, since timers stop while a phone sleeps.
var device_time = Clock.now()

pub live now: Instant = @tonight?.time_at(@device_time) else @device_time.seconds()

// Until a window is opened, there's no time to patch in.
pub live closes_at: Instant = @tonight?.closes_at else @now
pub live minutes_left = max(0, @closes_at - @now) / 60
pub live pace = @tally.pace_at(@now)
pub live outlook = Outlook(@tally, @now, @closes_at)

task follow_the_clock {
  restart on @is_practice

  tick = if @is_practice { 100ms } else { 1s }
  loop {
    await sleep(Clock.now().round_down(tick) + tick - Clock.now())
    @device_time = Clock.now()
  }
}

fn read_clock() -> Moment {
  @device_time = Clock.now()
  @device_time
}

pub fn open_window(closing: TimeOfDay) {
  opened_at = read_clock().seconds()
  begin(Night { opened_at, closes_at: local_time.next(closing, opened_at) }, closing)
}

pub fn open_practice(opening: TimeOfDay, closing: TimeOfDay) {
  read_at = read_clock()
  opened_at = local_time.next(opening, read_at.seconds())
  practice = PracticeClock { reading: opened_at, read_at, speed: :fast }
  begin(Night { opened_at, closes_at: local_time.next(closing, opened_at), practice }, closing)
}

fn begin(night: Night, closing: TimeOfDay) {
  @saved.change(it => {
    // Another tab may have begun already, and its taps belong to its own clock.
    if it.night is not none { return }
    it.night = night
    it.closing = closing
  })
}

pub fn move_closing(closes_at: Instant) {
  @saved.change(it => {
    if edit it.night is some(night) and night.opened_at < closes_at { night.closes_at = closes_at }
  })
}

// While she was being asked, another tab may have closed that night and opened a new one.
pub fn close(asked_about: Night) {
  @saved.change(it => {
    if it.night?.opened_at != asked_about.opened_at { return }
    it.night = none
    it.tally.clear()
  })
}

pub fn set_speed(speed: Speed) {
  tapped = read_clock()
  @saved.change(it => {
    if edit it.night is some(night) and edit night.practice is some(clock) {
      clock.set_speed(speed, tapped)
    }
  })
}

pub fn skip_ahead(minutes: u8) {
  @saved.change(it => {
    if edit it.night is some(night) and edit night.practice is some(clock) { clock.skip(minutes) }
  })
}

pub fn start(id: Int) {
  tapped = read_clock()
  has_started = @saved.change(it => {
    night = it.night else return false
    it.tally.start(id, night.time_at(tapped), night.closes_at)
  })

  if not has_started {
    toasts.show("That server can’t be started now.", kind: :warning)
  }
}

pub fn record(id: Int, outcome: Outcome) {
  tapped = read_clock()
  @saved.change(it => {
    night = it.night else return
    it.tally.record(id, outcome, night.time_at(tapped))
  })
}

// If another tab has tapped since this one was drawn, that tap isn't the one that she meant.
pub fn undo(shown: Tap) {
  @saved.change(it => if it.tally.taps.last() == shown { it.tally.undo() })
}

pub fn add(plans: List<Plan>) {
  @saved.change(it => for plan in plans { it.tally.add(plan) })
}

pub fn revise(id: Int, plan: Plan) { @saved.change(it => it.tally.revise(id, plan)) }
pub fn remove(id: Int) { @saved.change(it => it.tally.remove(id)) }
pub fn move(id: Int, ahead_of: Int?) { @saved.change(it => it.tally.move(id, ahead_of)) }

// During a night this does nothing, since it would throw the reserve away.
pub fn replace_batch(plans: List<Plan>) {
  @saved.change(it => if it.night is none { it.tally = Tally(plans) })
}
