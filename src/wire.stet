// The shapes of JSON that several routes share.
import error
import json { Json }
import ./fish { Amount, Basis, Bound, Figure, Fish, Part, Passage, Value }
import ./season { Name, Season }
import ./total { Tally, Total }

// Puts what was sent in the season's order. A species that's left out isn't taken as zero, since
// that would hide a slip.
pub fn in_order<T: Copy + Owned>(season: Season, sent: Map<Name, T>) -> List<T> {
  claim succeeds
    == (sent.size == season.species.size and season.species.all(species => sent.has(species.name)))
  claim if succeeds {
    result.size == season.species.size and every i, species in season.species {
      sent.get(species.name) is some(item) and identical(result[i], item)
    }
  }

  items = season.species.filter_map(species => copy sent.get(species.name))
  if items.size != season.species.size or sent.size != items.size {
    fail error.bad_request(
      "Give each of the season's species, and no other.",
      code: "wrong_species",
    )
  }

  items
}

pub fn by_species<T, V: Owned>(season: Season, items: [T], view: pure fn(T) -> V) -> Map<Name, V> {
  claim items.size >= season.species.size
  claim every i, species in season.species {
    result.get(species.name) is some(shown) and identical(shown, view(items[i]))
  }

  var named = Map<Name, V>()
  for i, species in season.species {
    invariant i <= items.size and every j in 0..i {
      named.get(season.species[j].name) is some(shown) and identical(shown, view(items[j]))
    }

    named[species.name] = view(items[i])
  }

  named
}

pub data SentPassage is Json { up: Fish, down: Fish }

pub fn read_passages(season: Season, sent: Map<Name, SentPassage>) -> List<Passage> {
  claim if succeeds {
    result.size == season.species.size and every i, species in season.species {
      sent.get(species.name) is some(one) and result[i].up == one.up and result[i].down == one.down
    }
  }

  in_order(season, sent).map(one => Passage { up: one.up, down: one.down })
}

// It may have `net`, so that a figure can be sent back just as it was shown.
pub data SentFigure is Json { up: Fish, down: Fish, net: Int?, low: Bound, high: Bound }
pub type SentFigures = Map<Name, SentFigure>

fn read_figure(sent: SentFigure) -> Figure {
  passage = Passage { up: sent.up, down: sent.down }
  net = passage.net()
  if (sent.net is some(given) and given != net)
      or not (sent.low.units <= 100 * net <= sent.high.units) {
    fail error.bad_request(
      "The net is up minus down, and lies between low and high.",
      code: "bad_figure",
    )
  }

  Figure { passage, low: sent.low, high: sent.high }
}

pub fn read_value(season: Season, observed: SentFigures?, estimated: SentFigures?) -> Value {
  claim if succeeds { (result.basis is :observed) == (estimated is none) }
  claim if succeeds {
    result.fish.size == season.species.size and every i, species in season.species {
      Figure { passage, low, high } = result.fish[i]
      (observed else estimated) is some(sent)
        and sent.get(species.name) is some(one)
        and (passage.up, passage.down, low, high) == (one.up, one.down, one.low, one.high)
    }
  }

  (basis, sent) = match (observed, estimated) {
    (some(sent), none) => (Basis.observed, sent)
    (none, some(sent)) => (Basis.estimated, sent)
    else => fail error.bad_request("Give either observed or estimated fish.", code: "bad_basis")
  }

  Value { basis, fish: in_order(season, sent).map(read_figure) }
}

// What was seen or estimated of one species.
pub data FishView is Json {
  up: Int,
  down: Int,
  net: Int,
  low: Amount? = none,
  high: Amount? = none,
}

fn show_passage(passage: Passage) -> FishView {
  claim result.up == passage.up
    and result.down == passage.down
    and result.net == passage.up - passage.down

  FishView { up: passage.up, down: passage.down, net: passage.net() }
}

pub fn show_passages(season: Season, fish: [Passage]) -> Map<Name, FishView> {
  claim every i, species in season.species {
    result.get(species.name) is some(view)
      and fish.get(i) is some(passage)
      and view.up == passage.up
      and view.down == passage.down
      and view.has_exact_net()
  }

  by_species(season, fish, show_passage)
}

// Whether a reply's field shows just this value's fish of this basis, each under its own species.
pub spec fn shows_fish(
  field: Map<Name, FishView>?,
  basis: Basis,
  season: Season,
  value: Value?,
) -> Bool {
  if value is some(known) and known.basis == basis {
    field is some(shown) and every i, species in season.species {
      shown.get(species.name) is some(view)
        and known.fish.get(i) is some(figure)
        and view.up == figure.passage.up
        and view.down == figure.passage.down
        and view.has_exact_net()
        and view.low == figure.low
        and view.high == figure.high
    }
  } else {
    field is none
  }
}

// Returns none unless the value has this basis, so that a reply shows each basis in its own field.
pub fn show_if(basis: Basis, season: Season, value: Value?) -> Map<Name, FishView>? {
  claim shows_fish(result, basis, season, value)

  known = try value
  if known.basis != basis { return none }
  by_species(season, known.fish, figure => {
    FishView { ..show_passage(figure.passage), low: figure.low, high: figure.high }
  })
}

pub data TotalView is Json { observed: FishView, estimated: FishView, low: Amount, high: Amount }

fn show_tally(tally: Tally) -> FishView {
  FishView { up: tally.up, down: tally.down, net: tally.net() }
}

spec fn shows(view: FishView, tally: Tally) -> Bool {
  view.up == tally.up and view.down == tally.down and view.net == tally.up - tally.down
}

fn show_total(total: Total) -> TotalView {
  claim shows(result.observed, total.observed) and shows(result.estimated, total.estimated)
  claim result.low == total.low and result.high == total.high

  TotalView {
    observed: show_tally(total.observed),
    estimated: show_tally(total.estimated),
    low: total.low,
    high: total.high,
  }
}

pub spec fn TotalView.part(self, part: Part) -> Int {
  match part {
    :observed_up => @observed.up
    :observed_down => @observed.down
    :estimated_up => @estimated.up
    :estimated_down => @estimated.down
    :low => @low.units
    :high => @high.units
  }
}

pub spec fn FishView.has_exact_net(self) -> Bool { @net == @up - @down }

pub fn show_totals(season: Season, totals: [Total]) -> Map<Name, TotalView> {
  claim totals.size >= season.species.size
  claim every i, species in season.species {
    result.get(species.name) is some(view)
      and view.observed.has_exact_net()
      and view.estimated.has_exact_net()
      and shows(view.observed, totals[i].observed)
      and shows(view.estimated, totals[i].estimated)
      and view.low == totals[i].low
      and view.high == totals[i].high
      and every part: Part { view.part(part) == totals[i].part(part) }
  }

  by_species(season, totals, show_total)
}
