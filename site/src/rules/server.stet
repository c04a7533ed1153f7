// One server of the batch, and how far it has got tonight.
import json { Json }
import ./rollback_pace { RollbackPace, rollback_estimate }

// A window is a day long at most, and so is anything that could fit in one.
pub type Minutes = Int where 1 <= it <= 1440, "Give whole minutes, from 1 to 1440."

// The limit is that of a full host name.
pub type Name = Text where 1 <= it.size <= 253, "Give a name of 1 to 253 letters."

// A server is held in the reserve for as long as it has changes that could need undoing.
pub table Stage | label: Str     | is_held: Bool {
  waiting       | "waiting"      | false
  started       | "started"      | true
  passed        | "passed"       | true
  failed        | "failed"       | true
  rolling_back  | "rolling back" | true
  rolled_back   | "rolled back"  | false
}

pub Stage is Json

pub fn Stage.can_begin_rollback(self) -> Bool { self is :started | :passed | :failed }

pub table Outcome | stage: Stage | label: Str {
  passed          | :passed      | "Passed"
  failed          | :failed      | "Failed"
  rolled_back     | :rolled_back | "Rolled back"
}

// The claims about a result go through this table, so they'd share a slip in it.
claim every outcome: Outcome { outcome.stage.name == outcome.name }

// What the administrator writes down about a server beforehand.
pub data Plan is Json { name: Name, patch: Minutes, rollback: Minutes }

pub data Server is Json { key id: Int, plan: Plan, stage: Stage = :waiting }

// The minutes that this server adds to the reserve.
pub fn Server.reserved(self, pace: RollbackPace) -> Int {
  claim result
    == if @stage is :waiting | :rolled_back { 0 } else { rollback_estimate(pace, @plan.rollback) }

  if @stage.is_held { pace.expected(@plan.rollback) } else { 0 }
}
