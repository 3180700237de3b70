// An amendment, from its proposal to its approval.
part of state

// Its biologist gives the first two fields, and the service adds the others, as they are when it's
// proposed. One that was stored before those were kept has neither.
pub data Change {
  index: HourIndex,
  value: Value,
  sources: List<Source> = [],  // an estimate's
  read_audit: Audit? = none,   // Use `reading` to look at this.
}

// The reading is stored as its audit, since an earlier release couldn't start on any other type.
pub Change is store.Row { read_audit as "reading" }

// What the hour's audit had found when this was proposed, if it had been read.
pub fn Change.reading(self) -> Reading? { (try @read_audit).reading() }

pub data Proposal {
  week: Week,
  revision: Int,
  reason: Reason,
  by: Signature,
  changes: List<Change>,
  totals_before: List<Total>,
  totals_after: List<Total>,
  already_reread: List<HourIndex> = [],  // No new proposal sets this. See `Proposal.follows`.
}

pub type Verdict = approved | rejected
pub Verdict is Json

pub data Decision { verdict: Verdict, by: Signature, reason: Reason? }
pub data Amendment { proposal: Proposal, decision: Decision? }

// ---- Making a proposal

// As its biologist gave it.
pub fn Change.as_given(self) -> Change { Change { index: @index, value: @value } }

// There's at least one change, each is to an hour of this week, and no hour has two.
pub fn are_for_week(changes: [Change], season: Season, week: Week) -> Bool {
  not changes.is_empty()
    and changes.all(change => week_of(change.index) == week and change.index < season.hour_count())
    and has_no_repeats(changes)
}

fn has_no_repeats(changes: [Change]) -> Bool {
  every i in 0..changes.size {
    every j in 0..i { changes[j].index != changes[i].index }
  }
}

// Gives each change its reading, and each estimate its sources, with the others taken as amended.
pub fn State.with_sources_and_readings(
  self,
  name: Name,
  season: Season,
  changes: [Change],
) -> List<Change> {
  claim result.size == changes.size and every i, change in changes {
    result[i].index == change.index
      and result[i].value == change.value
      and result[i].read_audit == @reading(name, change.index)?.audit()
      and (change.value.basis is :observed
        or result[i].sources == @sources(name, season, change.index, changes))
  }

  changes.map(change => Change {
    ..change,
    sources: if change.value.basis is :estimated {
      @sources(name, season, change.index, changes)
    } else {
      []
    },
    read_audit: @reading(name, change.index)?.audit(),
  })
}

// Whether these changes have just the sources and readings that they'd be given now.
pub fn State.keep_sources_and_readings(
  self,
  name: Name,
  season: Season,
  changes: [Change],
) -> Bool {
  changes == @with_sources_and_readings(name, season, changes.map(change => change.as_given()))
}

// What the hour becomes, if the amendment with this id is approved.
fn Change.hour(self, id: Str) -> Hour { :amended(id, Amended { value: @value, sources: @sources }) }

// The week's hours as they would be if this amendment were approved.
pub fn State.hours_with(
  self,
  name: Name,
  season: Season,
  week: Week,
  id: Str,
  changes: [Change],
) -> List<Hour> {
  claim result == @amended_week(name, season, week, id, changes)

  (start, end) = season.span(week)
  List.filled_by(max(end - start, 0), i => {
    if changes.first_where(change => change.index == start + i) is some(change) {
      change.hour(id)
    } else {
      @hour(name, start + i)
    }
  })
}

spec fn State.amended_week(
  self,
  name: Name,
  season: Season,
  week: Week,
  id: Str,
  changes: [Change],
) -> [Hour] {
  range_list(168 * (week - 1), min(168 * week, season.hour_count()))
    .map(index => @amended_hour(name, index, id, changes))
}

spec fn State.amended_hour(self, name: Name, index: Int, id: Str, changes: [Change]) -> Hour {
  at = changes.find_where(change => change.index == index) else return @stored_hour(name, index)
  :amended(id, Amended { value: changes[at].value, sources: changes[at].sources })
}

// ---- Whether it still stands

// Whether the proposal starts from its certified week and its hours' readings as they are now,
// changes only that week's hours, and has the totals that they come to.
pub fn State.is_current(self, name: Name, id: Str, proposal: Proposal) -> Bool {
  // So an amendment never ends an audit whose reading came after it was proposed.
  claim every change in proposal.changes {
    if result {
      (change.read_audit is some(:agreed(_) | :disputed(_))
          or proposal.already_reread.has(change.index))
        == (@audits.row((name, change.index)) is some(:agreed(_) | :disputed(_)))
    }
  }

  // Nor does it replace a reading that its manager isn't shown.
  claim every change in proposal.changes {
    if result and @audits.row((name, change.index)) is some(:agreed(fish) | :disputed(fish)) {
      change.read_audit == @audits.row((name, change.index))
        or (change.value.basis is :observed
          and change.value.fish.map(figure => figure.passage) == fish)
    }
  }

  season = @seasons.get(name) else return false
  certificate = @certificates.get((name, proposal.week)) else return false
  hours = @hours_with(name, season, proposal.week, id, proposal.changes)
  are_for_week(proposal.changes, season, proposal.week)
    and proposal.revision == @revision(name, season, proposal.week)
    and proposal.changes.all(change => proposal.follows(change, @reading(name, change.index)))
    and proposal.totals_before == certificate.totals
    and proposal.totals_after == recorded_totals(season, hours)
}

// Whether the change was proposed over its hour's present reading, or the hour still has none.
fn Proposal.follows(self, change: Change, reading: Reading?) -> Bool {
  // Before readings were kept, a proposal only listed the hours that had one, and some of those may
  // still be pending. Its manager isn't shown the reading, so it has to give just the same fish.
  if change.reading() is none and @already_reread.has(change.index) {
    return reading is some(unseen)
      and change.value.basis is :observed
      and change.value.fish.map(figure => figure.passage) == unseen.fish
  }

  change.reading() == reading
}

// Whether none of these changes would be outdated as soon as they were approved.
pub fn State.sources_hold(self, name: Name, season: Season, changes: [Change]) -> Bool {
  changes.all(change => change.sources.all(source => {
    source.holds(@value_with(name, season, source.index, changes))
  }))
}

// ---- Carrying it out

// Its claims say what its loop does, for the proofs of `State.rules`.
pub fn State.amend_all(edit self, tx: Tx, name: Name, id: Str, proposal: Proposal) {
  claim @only_adds_steps_to(old self)
  claim every season: Name, index: HourIndex {
    identical(@hours.row((season, index)), (old @hours).row((season, index)))
      or (season == name and proposal.changes.any(change => {
        change.index == index and @hours.row((season, index)) == change.hour(id)
      }))
  }

  claim if has_no_repeats(proposal.changes) {
    every change in proposal.changes { @hours.row((name, change.index)) == change.hour(id) }
  }

  claim if @seasons.row(name) is some(season) and has_no_repeats(proposal.changes) {
    @stored_week(name, season, proposal.week)
      == (old self).amended_week(name, season, proposal.week, id, proposal.changes)
  } by {
    prove every index: HourIndex {
      @stored_hour(name, index) == (old self).amended_hour(name, index, id, proposal.changes)
    }
  }

  for change in proposal.changes {
    @record(tx, name, change.index, change.hour(id), proposal.reason)
  }
}

// Their histories need no entry for this, since they get the amendment's.
pub fn State.end_audits(edit self, name: Name, changes: [Change]) {
  claim identical(self, State { ..old self, audits: @audits })
  claim every season: Name, index: HourIndex {
    if season == name and changes.any(change => change.index == index) {
      @audits.row((season, index)) is none
    } else {
      identical(@audits.row((season, index)), (old @audits).row((season, index)))
    }
  }

  for change in changes { @audits.remove((name, change.index)) }
}
