// Finds the season and the hour that a request names.
import error
import time { Date }
import ./season { HourIndex, HourOfDay, Name, Season, Week, week_of }
import ./state { Certificate, State }

pub data Place { name: Name, season: Season, index: HourIndex }

pub fn find_season(state: State, name: Name) -> Season {
  state.seasons.get(name) else fail error.not_found("There's no such season.")
}

// Returns the season, if it has such a week.
pub fn find_week(state: State, name: Name, week: Week) -> Season {
  season = find_season(state, name)
  if week > season.week_count() { fail error.not_found("That week isn't in the season.") }
  season
}

pub fn find_hour(state: State, name: Name, date: Date, hour: HourOfDay) -> Place {
  season = find_season(state, name)
  index = season.index_of(date, hour) else fail error.not_found("That day isn't in the season.")
  Place { name, season, index }
}

// Like `find_hour`, for a change to the hour.
pub fn find_open_hour(state: State, name: Name, date: Date, hour: HourOfDay, now: Moment) -> Place {
  place = find_hour(state, name, date, hour)
  check_open(state, place, now)
  place
}

pub fn check_open(state: State, place: Place, now: Moment) {
  check_uncertified(state, place.name, week_of(place.index))
  if place.index >= place.season.hours_ended(now) {
    fail error.conflict("That hour isn't over yet.", code: "not_over")
  }
}

pub fn find_certificate(state: State, name: Name, week: Week) -> Certificate {
  state.certificates.get((name, week))
    else fail error.conflict("That week isn't certified.", code: "not_certified")
}

pub fn check_uncertified(state: State, name: Name, week: Week) {
  if state.is_certified(name, week) {
    fail error.conflict(
      "That week is certified, and only an amendment can change it.",
      code: "certified",
    )
  }
}
