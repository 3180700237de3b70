// The stages that one hour's record goes through. A list of fish has an item for each of the
// season's species, in the season's order.
import json { Json }
import ./fish { Passage }

pub type Water = clear | murky
pub Water is Json

pub type Cause = murky_water | outage
pub Cause is Json

pub data Count { water: Water, fish: List<Passage> }

pub type Hour =
  | missing  // Nothing has been reported.
  | gap(Cause)
  | counted(Count)

// The stage as people see it.
pub type Status = missing | gap | counted
pub Status is Json

pub fn Hour.status(self) -> Status {
  match self {
    :missing => :missing
    :gap(_) => :gap
    :counted(_) => :counted
  }
}
