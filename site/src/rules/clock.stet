import json { Json }

const end_of_year_9999 = 253_402_300_799

// Seconds since the start of 1970.
pub type Instant = Int where 0 <= it <= end_of_year_9999

pub table Speed | times: Int | label: Str {
  paused        | 0          | "Pause"
  brisk         | 15         | "15×"
  fast          | 60         | "60×"
}

pub Speed is Json

// It keeps what it read at one moment, and works out the rest, so it needs no ticks to stay right.
pub data PracticeClock is Json { reading: Instant, read_at: Moment, speed: Speed }

pub fn PracticeClock.time_at(self, device_time: Moment) -> Instant {
  claim result >= @reading
  claim if @speed == :paused { result == @reading }

  elapsed_ms = max(0, (device_time - @read_at).ms())
  min(@reading + elapsed_ms * @speed.times / 1000, end_of_year_9999)
}

pub proof fn never_runs_backward(clock: PracticeClock, earlier: Moment, later: Moment) {
  require earlier <= later

  claim clock.time_at(earlier) <= clock.time_at(later)
}

pub fn PracticeClock.set_speed(edit self, speed: Speed, device_time: Moment) {
  claim @speed == speed and @time_at(device_time) == old @time_at(device_time)

  self = PracticeClock { reading: @time_at(device_time), read_at: device_time, speed }
}

pub fn PracticeClock.skip(edit self, minutes: u8) {
  claim @reading >= old @reading and @read_at == old @read_at and @speed == old @speed
  claim @reading - old @reading == 60 * minutes or @reading == end_of_year_9999

  @reading = min(@reading + 60 * Int(minutes), end_of_year_9999)
}
