// The stages that one hour's record goes through. A list of fish has an item for each of the
// season's species, in the season's order.
import json { Json }
import ./fish { Passage, Value }
import ./season { Margins }

pub type Water = clear | murky
pub Water is Json

pub type Cause = murky_water | outage
pub Cause is Json

pub data Count { water: Water, fish: List<Passage> }

pub type Hour =
  | missing  // Nothing has been reported.
  | gap(Cause)
  | counted(Count)
  | selected(Count)  // It's waiting for a second reader.

// The stage as people see it.
pub type Status = missing | gap | counted | selected
pub Status is Json

pub fn Hour.status(self) -> Status {
  match self {
    :missing => :missing
    :gap(_) => :gap
    :counted(_) => :counted
    :selected(_) => :selected
  }
}

// Returns none unless the hour's value rests on a single reading.
pub fn Hour.only_count(self) -> Count? {
  if self is :counted(count) | :selected(count) { count } else { none }
}

// Returns none if the hour has to be estimated from its neighbors.
pub fn Hour.value(self, margins: Margins) -> Value? {
  match self {
    :missing | :gap(_) => none
    :counted(count) | :selected(count) => {
      margin = if count.water is :murky { margins.murky } else { margins.clear }
      Value { basis: :observed, fish: count.fish.map(passage => passage.give_or_take(margin)) }
    }
  }
}
