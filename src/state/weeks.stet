// A week's hours, totals and revision, and whether it's ready or certified.
part of state

// `amendment` is the last one that was approved. Earlier totals are kept in the amendments.
pub data Certificate { by: Signature, totals: List<Total>, amendment: Text? = none }

pub fn State.is_certified(self, name: Name, week: Week) -> Bool { @certificates.has((name, week)) }

pub fn State.certified_weeks(self, name: Name) -> List<Week> {
  claim every week: Week {
    result.has(week) == (@certificates.row((name, week)) is not none)
  }

  List<Week>.filled_by(53, i => i + 1).filter(week => @is_certified(name, week))
}

// The week's hours, worked out apart from the calendar's own functions.
pub spec fn State.stored_week(self, name: Name, season: Season, week: Week) -> [Hour] {
  range_list(168 * (week - 1), min(168 * week, season.hour_count()))
    .map(index => @stored_hour(name, index))
}

pub fn State.week_hours(self, name: Name, season: Season, week: Week) -> List<Hour> {
  claim result == @stored_week(name, season, week)

  (start, end) = season.span(week)
  List.filled_by(max(end - start, 0), i => @hour(name, start + i))
}

// What a certificate for the week has to say.
pub fn State.week_totals(self, name: Name, season: Season, week: Week) -> List<Total> {
  claim result.size == season.species.size
  claim every species, total in result {
    every part: Part {
      total.part(part) == recorded(season, @stored_week(name, season, week), species, part)
    }
  }

  recorded_totals(season, @week_hours(name, season, week))
}

// This goes up with each step of any hour in the week.
pub fn State.revision(self, name: Name, season: Season, week: Week) -> Int {
  claim result == range_list(168 * (week - 1), min(168 * week, season.hour_count()))
    .sum(index => @steps(name, index))

  (start, end) = season.span(week)
  var steps = 0
  for index in start..end { steps += @history.count_under((name, index)) }
  steps
}

// An hour that isn't over is still missing, so a week that isn't over is never ready.
pub fn State.is_ready(self, name: Name, week: Week, now: Moment) -> Bool {
  claim if result and @seasons.row(name) is some(season) {
    every index, row in @sheet(name, season, now).rows {
      index / 168 + 1 != week or index >= season.hour_count() or not row.is_outdated
    }
  }

  // Each of its decisive hours has had a second look.
  claim if result and @seasons.row(name) is some(season) {
    every candidate in priority.ranked(@sheet(name, season, now)) {
      week_of(candidate.index) != week
        or candidate.index >= season.hour_count()
        or candidate.priority.stake is not :decisive
    }
  }

  claim if result {
    @seasons.row(name) is some(season) and every index: HourIndex {
      if week_of(index) == week and index < season.hour_count() {
        backlog.is_settled(@hour(name, index))
      }
    }
  }

  claim result
    == (@seasons.row(name) is some(season)
      and 168 * (week - 1) < season.hour_count()
      and backlog.is_done(@stored_week(name, season, week), season.rereads_per_week)
      and @sheet(name, season, now).outdated(week).is_empty()
      and backlog.decisive_to_select(priority.ranked(@sheet(name, season, now)), week) == 0)

  season = @seasons.get(name) else return false
  if week > season.week_count() { return false }
  (hours, sheet) = (@week_hours(name, season, week), @sheet(name, season, now))
  decisive = backlog.decisive_to_select(priority.ranked(sheet), week)
  outdated = sheet.outdated(week).size
  if not Backlog(hours, season.rereads_per_week, decisive, outdated).is_clear() { return false }
  prove backlog.is_done(hours, season.rereads_per_week) and decisive == 0 and outdated == 0
  prove every index: HourIndex {
    if week_of(index) == week and index < season.hour_count() {
      hours[index - 168 * (week - 1)] == @stored_hour(name, index)
        and backlog.is_settled(@stored_hour(name, index))
    }
  }

  prove every index, row in sheet.rows { row.hour == @stored_hour(name, index) }
  true
}
