// A second reading of an hour whose week is certified. It's kept apart from the hour, so that it
// moves no figure and no revision.
import json { Json }
import ./fish { Passage }
import ./hour { Count }

// A reading keeps its fish.
pub type Audit = waiting | agreed(List<Passage>) | disputed(List<Passage>)

pub fn Audit.of_reading(first: Count, second: List<Passage>) -> Audit {
  if first.fish == second { :agreed(second) } else { :disputed(second) }
}

pub type AuditStatus = waiting | agreed | disputed
pub AuditStatus is Json

pub fn Audit.status(self) -> AuditStatus {
  match self {
    :waiting => :waiting
    :agreed(_) => :agreed
    :disputed(_) => :disputed
  }
}

// Returns none until it's been read.
pub fn Audit.fish(self) -> List<Passage>? {
  if self is :agreed(fish) | :disputed(fish) { fish } else { none }
}
