import ./clock { Instant }

// The minutes that have to be left for a server to start.
pub data Need { patch: Int, rollback: Int, reserve: Int }

pub fn Need.total(self) -> Int { @patch + @rollback + @reserve }

pub fn Need.latest_start(self, closes_at: Instant) -> Int { closes_at - 60 * @total() }

pub fn Need.fits(self, now: Instant, closes_at: Instant) -> Bool {
  claim result == (60 * (@patch + @rollback + @reserve) <= closes_at - now)

  now <= @latest_start(closes_at)
}
