// Times as the phone's own zone has them.
import locale
import time { TimeOfDay }
import ./rules/clock { Instant }

const seconds_a_day = 24 * 3600

// How many seconds the clocks are ahead of UTC.
fn offset_at(at: Int) -> Int {
  (locale.utc_offset(Moment.from_seconds(at)) else panic("a device knows its own zone")).ms() / 1000
}

pub fn time_of_day(at: Int) -> TimeOfDay {
  time.time_of_day(Moment.from_seconds(at + offset_at(at)))
}

// As in 03:25. The seconds are dropped, so a deadline never reads later than it is.
pub fn hour_and_minute(at: Int) -> Text {
  shown = time_of_day(at)
  "{shown.hour.zero_pad(2)}:{shown.minute.zero_pad(2)}"
}

// The first moment after `after` at which the clocks show this time, or jump forward over it.
pub fn next(wanted: TimeOfDay, after: Instant) -> Instant {
  offset = offset_at(after)
  if_unchanged = first_showing(wanted, after + 1, offset)
  new_offset = offset_at(if_unchanged)
  if new_offset == offset { return if_unchanged }

  changed_at = find_change(after, if_unchanged)
  if new_offset > offset { return max(changed_at, if_unchanged - (new_offset - offset)) }

  // When the clocks go back, a time that has passed may come round again.
  first_showing(wanted, changed_at, new_offset)
}

// When a clock that keeps to one offset first shows this time.
fn first_showing(wanted: TimeOfDay, from: Int, offset: Int) -> Int {
  claim from <= result < from + 86_400
  claim (result + offset).floor_mod(86_400)
    == 3600 * wanted.hour + 60 * wanted.minute + wanted.second

  since_midnight = 3600 * Int(wanted.hour) + 60 * Int(wanted.minute) + wanted.second
  from + (since_midnight - from - offset).floor_mod(seconds_a_day)
}

// The second at which the clocks change, which they do at most once in a day.
fn find_change(from: Int, to: Int) -> Int {
  offset = offset_at(from)
  var unchanged = from, changed = to
  while changed - unchanged > 1 {
    middle = (unchanged + changed) / 2
    if offset_at(middle) == offset { unchanged = middle } else { changed = middle }
  }

  changed
}
