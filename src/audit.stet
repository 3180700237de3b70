// A second reading of an hour whose week is certified. It's kept apart from the hour, so that it
// moves no figure and no revision.
import json { Json }
import ./fish { Passage }
import ./hour { Count }

pub type Audit = waiting | agreed(List<Passage>) | disputed(List<Passage>)

pub type AuditStatus = waiting | agreed | disputed
pub AuditStatus is Json

pub fn Audit.status(self) -> AuditStatus {
  match self {
    :waiting => :waiting
    :agreed(_) => :agreed
    :disputed(_) => :disputed
  }
}

// What an audit's reader saw, and whether that's the same as the first count.
pub data Reading { fish: List<Passage>, agrees: Bool }

pub fn Reading.new(first: Count, fish: List<Passage>) -> Reading {
  Reading { fish, agrees: first.fish == fish }
}

// Returns none until it's been read.
pub fn Audit.reading(self) -> Reading? {
  match self {
    :waiting => none
    :agreed(fish) => Reading { fish, agrees: true }
    :disputed(fish) => Reading { fish, agrees: false }
  }
}

// The audit that has this reading.
pub fn Reading.audit(self) -> Audit {
  if @agrees { :agreed(@fish) } else { :disputed(@fish) }
}
