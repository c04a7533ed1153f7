// All that the page remembers. It's saved at every change, since a phone may drop a tab at any
// time.
import json { Json }
import storage
import time { TimeOfDay }
import ./local_time
import ./rules/night { Night }
import ./rules/sample
import ./rules/tally { Tally }

data Book is Json { tally: Tally, closing: TimeOfDay, night: Night? = none }

const first_book = Book {
  tally: Tally(sample.plans),
  closing: TimeOfDay { hour: 4, minute: 0, second: 0, ms: 0 },
}

live saved = storage.slot("book", first_book, area: :unsent)

pub live tally = @saved.value.tally
pub live closing = @saved.value.closing
pub live tonight = @saved.value.night

// This is for drawing. A tap reads the clock afresh, since timers stop while a phone sleeps.
pub var device_time = Clock.now()

task follow_the_clock {
  loop {
    await sleep(Clock.now().round_down(1s) + 1s - Clock.now())
    @device_time = Clock.now()
  }
}

pub fn open_window(closing: TimeOfDay) {
  @device_time = Clock.now()
  opened_at = @device_time.seconds()
  begin(Night { opened_at, closes_at: local_time.next(closing, opened_at) }, closing)
}

fn begin(night: Night, closing: TimeOfDay) {
  @saved.change(it => {
    it.night = night
    it.closing = closing
  })
}
