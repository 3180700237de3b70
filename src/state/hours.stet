// Each hour's record and history, and the sheet that's made from them.
part of state

// What an hour became, at one step of its history.
pub data Entry { hour: Hour, by: Signature, reason: Reason? }

pub fn State.hour(self, name: Name, index: HourIndex) -> Hour {
  @hours.get((name, index)) else :missing
}

pub spec fn State.stored_hour(self, name: Name, index: Int) -> Hour {
  if 0 <= index < 366 * 24 { @hours.row((name, index)) else :missing } else { :missing }
}

pub spec fn State.is_recorded(self, name: Name, index: Int) -> Bool {
  0 <= index < 366 * 24 and @hours.row((name, index)) is not none
}

// The season's hours that are over. If the clock has been set back, that still includes every hour
// that has a record.
pub fn State.hours_so_far(self, name: Name, season: Season, now: Moment) -> List<Hour> {
  claim every index, hour in result { hour == @stored_hour(name, index) }
  claim every index: HourIndex { index < result.size or @hours.row((name, index)) is none }
  claim season.hours_ended(now) <= result.size <= 366 * 24
  claim result.size == season.hours_ended(now) or @is_recorded(name, result.size - 1)

  var hours = List.filled(season.hours_ended(now), Hour.missing)
  for row in @hours.all().under(name) {
    invariant every i: HourIndex {
      _rest.rows_left().get((name, i)) is not none
        or (hours.get(i) else :missing) == @stored_hour(name, i)
    }

    invariant every i: HourIndex {
      _rest.rows_left().get((name, i)) is not none
        or i < hours.size
        or @hours.row((name, i)) is none
    }

    invariant hours.size >= season.hours_ended(now) and hours.size <= 366 * 24
    invariant hours.size == season.hours_ended(now) or @is_recorded(name, hours.size - 1)

    index = row.key().1
    hours.grow_to(index + 1, :missing)
    hours[index] = row.value()
  }

  hours
}

pub fn State.sheet(self, name: Name, season: Season, now: Moment) -> Sheet {
  Sheet(season, @hours_so_far(name, season, now), @certified_weeks(name))
}

// Oldest first.
pub fn State.entries(self, name: Name, index: HourIndex) -> List<Entry> {
  @history.all().under((name, index)).values()
}

// This includes a count that has since been corrected.
pub fn State.has_counted(self, user_id: Str, name: Name, index: HourIndex) -> Bool {
  claim every number: Int {
    if @history.row((name, index, number)) is some(entry)
        and entry.hour is :counted(_)
        and entry.by.id == user_id {
      result
    }
  }

  @entries(name, index).any(entry => entry.hour is :counted(_) and entry.by.id == user_id)
}

spec fn State.steps(self, name: Name, index: Int) -> Int {
  if 0 <= index < 366 * 24 { @history.count_in(:under((name, index))) } else { 0 }
}

// What a ruling on the hour has to name. It changes with each of the hour's steps, and while it's
// a gap that can be ruled on, with its neighbors.
pub fn State.hour_revision(self, name: Name, season: Season, index: HourIndex) -> Int {
  // So once an hour has a reading, no revision from before its last step is good for a ruling.
  claim result == @steps(name, index) or result >= neighbor.least_fingerprint
  claim if @hour(name, index) is :counted(_) | :selected(_) | :reread(_, _) | :ruled(_) {
    result == @steps(name, index)
  }

  steps = @history.count_under((name, index))
  is_gap = @hour(name, index) is :missing | :gap(_) | :filled(_)
  if not is_gap or @is_certified(name, week_of(index)) { return steps }
  steps + neighbor.fingerprint(@neighbors(name, season, index, []))
}

pub fn State.record(edit self, tx: Tx, name: Name, index: HourIndex, hour: Hour, reason: Reason?) {
  entry = Entry { hour, by: @signature(tx), reason }
  @history.insert((name, index, @history.count_under((name, index))), entry)
  @hours.put((name, index), hour)
}

spec fn State.only_adds_steps_to(self, earlier: State) -> Bool {
  identical(self, State { ..earlier, hours: @hours, history: @history })
    and every key: (Name, HourIndex, Int) {
      earlier.history.row(key) is none or identical(@history.row(key), earlier.history.row(key))
    }
}

// The reason that an hour's history gives for its selection or its audit is its stake at the time.
fn reason_for_choosing(candidate: Candidate) -> Reason { "{candidate.priority.stake}" }

// Its claims say what its loop does, for the proofs of `State.rules`.
pub fn State.select_all(edit self, tx: Tx, name: Name, chosen: [Candidate]) {
  claim @only_adds_steps_to(old self)
  claim every season: Name, index: HourIndex {
    identical(@hours.row((season, index)), (old @hours).row((season, index)))
      or ((old @hours).row((season, index)) is some(:counted(count))
        and @hours.row((season, index)) == some(:selected(count))
        and not @is_certified(season, week_of(index)))
  }

  claim every index: HourIndex {
    if chosen.any(candidate => candidate.index == index) {
      @hours.row((name, index)) is some(:selected(_))
    } else {
      identical(@hours.row((name, index)), (old @hours).row((name, index)))
    }
  }

  for candidate in chosen {
    :counted(count) = @hour(name, candidate.index) else panic("a chosen hour is counted")
    if @is_certified(name, week_of(candidate.index)) { panic("a chosen hour isn't certified") }
    @record(tx, name, candidate.index, :selected(count), reason_for_choosing(candidate))
  }
}
