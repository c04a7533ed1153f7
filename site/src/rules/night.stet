import json { Json }
import ./clock { Instant, PracticeClock }

// A maintenance window that has been opened. Unless it's for practice, it goes by the device's
// clock.
pub data Night is Json { opened_at: Instant, closes_at: Instant, practice: PracticeClock? = none }
  where opened_at < closes_at

pub fn Night.time_at(self, device_time: Moment) -> Instant {
  claim if @practice is none { result == device_time.seconds() }

  @practice?.time_at(device_time) else device_time.seconds()
}
