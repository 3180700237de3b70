// Moves of a season's last day, and what they have to leave as it is.
part of state

// A change of a season's last day.
pub data Move is Json { from: Date, to: Date, reason: Reason, by: Signature }

// Whether every hour that has a record would be in the season, if it had this calendar.
pub fn State.has_records_within(self, name: Name, season: Season) -> Bool {
  claim result == every index: HourIndex {
    @hours.row((name, index)) is none
      or index / 24 <= time.days_between(season.first_day, season.last_day)
  }

  @hours.all().under(name).keys().all(((_, index)) => index < season.hour_count())
}

// Whether each certified week has the same hours in both calendars.
pub fn State.keeps_certified_weeks(self, name: Name, season: Season, moved: Season) -> Bool {
  // So it has the hours that its certificate adds up, and no others.
  claim every week: Week {
    if result and @certificates.row((name, week)) is not none {
      @stored_week(name, moved, week) == @stored_week(name, season, week)
    }
  }

  @certified_weeks(name).all(week => moved.span(week) == season.span(week))
}

pub spec fn State.differs_only_in_plans_of(self, earlier: State, name: Name) -> Bool {
  identical(self, State { ..earlier, seasons: @seasons, moves: @moves })
    and @seasons.differs_only_at(earlier.seasons, name)
}
