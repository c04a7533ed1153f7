import json { Json }
import ./clock { Instant }

// A maintenance window that has been opened.
pub data Night is Json { opened_at: Instant, closes_at: Instant } where opened_at < closes_at

pub fn Night.time_at(self, device_time: Moment) -> Instant { device_time.seconds() }
