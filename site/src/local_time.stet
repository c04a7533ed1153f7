// Times as the phone's own zone has them.
import locale
import time { TimeOfDay }
import ./rules/clock { Instant }

pub fn time_of_day(at: Int) -> TimeOfDay {
  moment = Moment.from_seconds(at)
  time.time_of_day(moment + (locale.utc_offset(moment) else panic("a device knows its own zone")))
}

// As in 03:25. The seconds are dropped, so a deadline never reads later than it is.
pub fn hour_and_minute(at: Int) -> Text {
  shown = time_of_day(at)
  "{shown.hour.zero_pad(2)}:{shown.minute.zero_pad(2)}"
}

// The first moment after `after` at which the clocks show this time.
pub fn next(wanted: TimeOfDay, after: Instant) -> Instant {
  today = locale.local_date(Moment.from_seconds(after)) else panic("a device knows its own zone")
  first = on_day(today, wanted)
  if first > after { return first }

  // On the night when the clocks go back, a time that has passed may come round again in an hour.
  again = first + 3600
  if again > after and time_of_day(again) == wanted { return again }
  on_day(today.plus_days(1) else panic("the calendar has ended"), wanted)
}

fn on_day(day: time.Date, wanted: TimeOfDay) -> Int {
  (locale.moment_at(day, wanted) else panic("a device knows its own zone")).seconds()
}
