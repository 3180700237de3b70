// The hours that an estimate is made from, and the figures that it's held to.
part of state

// The hour's own value, if these changes were approved.
pub fn State.value_with(
  self,
  name: Name,
  season: Season,
  index: HourIndex,
  changes: [Change],
) -> Value? {
  changes.first_where(change => change.index == index)?.value
    else @hour(name, index).value(season.margins)
}

// The hours that the service would estimate this one from, if it were a gap and these changes were
// approved, as they'd be shown.
fn State.neighbors(
  self,
  name: Name,
  season: Season,
  index: HourIndex,
  changes: [Change],
) -> List<Neighbor> {
  claim every neighbor in result {
    @value_with(name, season, neighbor.index, changes)
      == Value { basis: :observed, fish: neighbor.fish }
  }

  var known = List<Value?>.filled(season.hour_count(), none)
  for other in estimate.within_reach(index, known.size) {
    invariant every i, value in known {
      value is none or (i < 366 * 24 and value == @value_with(name, season, i, changes))
    }

    known[other] = @value_with(name, season, other, changes)
  }

  estimate.neighbors(known, index).map(other => Neighbor {
    index: other,
    fish: (known[other] else panic("a neighbor is observed")).fish,
  })
}

// Those hours, with the figures that an estimate is held to. A disputed hour's range takes in its
// second reading, but the estimate is made from the first, and mustn't outlast a ruling against it.
pub fn State.sources(
  self,
  name: Name,
  season: Season,
  index: HourIndex,
  changes: [Change],
) -> List<Source> {
  claim every source in result {
    kept = Value { basis: :observed, fish: source.fish }
    if @hour(name, source.index) is :reread(first, second) and first.fish != second {
      Hour.counted(first).value(season.margins) == kept
    } else {
      @value_with(name, season, source.index, changes) == kept
    }
  }

  @neighbors(name, season, index, changes).map(neighbor => {
    first = @hour(name, neighbor.index).disputed_count()
    Source { index: neighbor.index, fish: first?.figures(season.margins) else neighbor.fish }
  })
}
