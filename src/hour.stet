// The stages that one hour's record goes through. A list of fish has an item for each of the
// season's species, in the season's order.
import json { Json }
import server/store
import ./fish { Figure, Part, Passage, Percent, Value }
import ./season { Margins }
import ./source { Source }

pub type Water = clear | murky
pub Water is Json

pub type Cause = murky_water | outage
pub Cause is Json

pub data Count { water: Water, fish: List<Passage> }

pub fn Count.margin(self, margins: Margins) -> Percent {
  if @water is :murky { margins.murky } else { margins.clear }
}

pub fn Count.figures(self, margins: Margins) -> List<Figure> {
  margin = @margin(margins)
  @fish.map(passage => passage.give_or_take(margin))
}

// A biologist's estimate for a gap, with the hours that the service would have made it from.
pub data Filling { fish: List<Figure>, sources: List<Source> }

// The first version kept no sources, so those rulings never become outdated.
pub Filling is store.Row {
  version = 2
  fn upgrade(take old: List<Figure>) -> Filling { Filling { fish: old, sources: [] } }
}

// What an amendment gave for an hour, with the sources that an estimate had when it was proposed.
pub data Amended { value: Value, sources: List<Source> }

// The first version kept no sources here either.
pub Amended is store.Row {
  version = 2
  fn upgrade(take old: Value) -> Amended { Amended { value: old, sources: [] } }
}

pub type Hour =
  | missing  // Nothing has been reported.
  | gap(Cause)
  | counted(Count)
  | selected(Count)  // It's waiting for a second reader.
  | reread(first: Count, second: List<Passage>)
  | filled(Filling)  // A biologist has ruled on a gap's estimate.
  | ruled(Value)     // A biologist has ruled on an hour that was selected.
  | amended(amendment: Text, Amended)

// The stage as people see it. Only a sheet can tell that a ruling is `outdated`.
pub type Status =
  | missing
  | gap
  | counted
  | selected
  | agreed
  | disputed
  | ruled
  | outdated
  | amended

pub Status is Json

pub fn Hour.status(self) -> Status {
  match self {
    :missing => :missing
    :gap(_) => :gap
    :counted(_) => :counted
    :selected(_) => :selected
    :reread(first, second) => if first.fish == second { :agreed } else { :disputed }
    :filled(_) | :ruled(_) => :ruled
    :amended(_, _) => :amended
  }
}

// Returns none unless the hour's value rests on a single reading.
pub fn Hour.only_count(self) -> Count? {
  if self is :counted(count) | :selected(count) { count } else { none }
}

// Returns none unless the hour has two readings that differ, and no ruling.
pub fn Hour.disputed_count(self) -> Count? {
  if self is :reread(first, second) and first.fish != second { first } else { none }
}

// The hours that a biologist's estimate rests on. Observed fish rest on no other hour.
pub fn Hour.sources(self) -> [Source] {
  match self {
    :filled(filling) => filling.sources
    :amended(_, amended) if amended.value.basis is :estimated => amended.sources
    else => []
  }
}

// What an hour's own record adds to a total, by the table in README.md. A gap's estimate is apart
// from this.
pub spec fn Hour.adds(self, margins: Margins, species: Int, part: Part) -> Int {
  match self {
    :missing | :gap(_) => 0
    :counted(count) | :selected(count) => count.adds(margins, species, part)
    :reread(first, second) => {
      once = first.adds(margins, species, part)
      if not (0 <= species < min(first.fish.size, second.size)) { return 0 }
      exact = 100 * (second[species].up - second[species].down)
      if first.fish == second { return second[species].part(:observed, exact, exact, part) }
      if part is :low { min(once, exact) } else if part is :high { max(once, exact) } else { once }
    }
    :filled(filling) => Value { basis: :estimated, fish: filling.fish }.part(species, part)
    :ruled(value) | :amended(_, Amended { value, .. }) => value.part(species, part)
  }
}

spec fn Count.adds(self, margins: Margins, species: Int, part: Part) -> Int {
  if not (0 <= species < @fish.size) { return 0 }
  (seen, margin) = (@fish[species], if @water is :clear { margins.clear } else { margins.murky })
  seen.part(:observed, seen.least(margin), seen.most(margin), part)
}

// Returns none if the hour has to be estimated from its neighbors.
pub fn Hour.value(self, margins: Margins) -> Value? {
  claim (result is none) == (self is :missing | :gap(_))
  claim if self is :filled(_) { result?.basis == :estimated }
  claim if self is :counted(_) | :selected(_) | :reread(_, _) { result?.basis == :observed }
  claim if self is :ruled(value) | :amended(_, Amended { value, .. }) { result == value }
  claim if result is some(value) {
    every species: Size, part: Part { value.part(species, part) == @adds(margins, species, part) }
  }

  match self {
    :missing | :gap(_) => none
    :counted(count) | :selected(count) => Value { basis: :observed, fish: count.figures(margins) }
    :reread(first, second) => Value { basis: :observed, fish: compare(first, second, margins) }
    :filled(filling) => Value { basis: :estimated, fish: filling.fish }
    :ruled(value) | :amended(_, Amended { value, .. }) => value
  }
}

// Readings that agree are taken as exact. If they differ, the first stands until there's a ruling,
// and its range only widens, so that a dispute can't be what meets the target.
fn compare(first: Count, second: [Passage], margins: Margins) -> List<Figure> {
  claim if first.fish != second {
    result.size == first.fish.size
      and every i in 0..result.size { result[i].low <= first.figures(margins)[i].low }
  }

  if first.fish == second { return second.map(passage => passage.give_or_take(0)) }
  figures = first.figures(margins)
  List.filled_by(figures.size, i => figures[i].covering(second[i].give_or_take(0)))
}

pub type RulingRefusal = not_observed | nothing_to_rule

// Only a gap keeps its `sources`.
pub fn Hour.after_ruling(self, value: Value, sources: List<Source>) -> Hour {
  match self {
    :missing | :gap(_) | :filled(_) => {
      if value.basis is :observed { fail RulingRefusal.not_observed }
      :filled(Filling { fish: value.fish, sources })
    }
    :counted(_) | :amended(_, _) => fail RulingRefusal.nothing_to_rule
    :reread(first, second) if first.fish == second => fail RulingRefusal.nothing_to_rule

    // A selected hour needs a way out if its recording is lost.
    :selected(_) | :reread(_, _) | :ruled(_) => :ruled(value)
  }
}
