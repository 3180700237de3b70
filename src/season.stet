// A season's settings and its calendar.
import json { Json }
import time { Date }
import ./fish { Percent }

pub const hours_per_day = 24
pub const hours_per_week = 168
const max_days = 366

// The name of a season or a species, which is safe in a path.
pub type Name = Text
  where 1 <= it.size <= 40 and it.bytes.all(c => c is 'a'..='z' | '0'..='9' | '-' | '_'),
    "must be 1 to 40 lower-case letters, digits, hyphens or underscores"

// The net passage that's needed for spawning.
pub type Target = Int where 1 <= it <= 1_000_000_000

pub data Species { name: Name, target: Target? }

pub type SpeciesList = List<Species>
  where 1 <= it.size <= 20, "must list 1 to 20 species",
    it.all(one => it.count(other => other.name == one.name) == 1), "can't list a species twice"

// The ladder's clock keeps one offset all season, so every day has 24 hours.
pub type OffsetMinutes = Int where -720 <= it <= 840

// Hours are numbered from 0, at the midnight that begins the season. Weeks are numbered from 1.
pub type HourIndex = Int where 0 <= it < max_days * hours_per_day
pub type Week = Int where 1 <= it <= 53
pub type HourOfDay = Int where 0 <= it < hours_per_day

pub fn week_of(index: HourIndex) -> Week {
  claim 168 * (result - 1) <= index < 168 * result

  index / hours_per_week + 1
}

// How far off a figure may be, as a percentage of its fish. The first two are for an hour that has
// only been read once.
pub data Margins { clear: Percent = 5, murky: Percent = 25, estimate: Percent = 50 }

pub type Rereads = Int where 0 <= it <= hours_per_week

pub data Season {
  first_day: Date,
  last_day: Date,
  utc_offset_minutes: OffsetMinutes = 0,
  species: SpeciesList,
  margins: Margins = Margins {},
  rereads_per_week: Rereads = 8,
} where 0 <= time.days_between(first_day, last_day) < max_days, "must last 1 to 366 days"

pub Season is Json

// Returns none unless the season would still last 1 to 366 days.
pub fn Season.ending_on(self, last_day: Date) -> Season? {
  claim (result is not none) == (1 <= time.days_between(@first_day, last_day) + 1 <= 366)
  claim if result is some(moved) {
    moved.last_day == last_day
      and moved.first_day == @first_day
      and Season { ..moved, last_day: @last_day } == self
  }

  if not (0 <= time.days_between(@first_day, last_day) < max_days) { return none }
  Season { ..self, last_day }
}

pub fn Season.hour_count(self) -> Int {
  (time.days_between(@first_day, @last_day) + 1) * hours_per_day
}

// The last week may be short.
pub fn Season.week_count(self) -> Int { @hour_count().ceil_div(hours_per_week) }

// The week's hours, as a first index and an end.
pub fn Season.span(self, week: Week) -> (Size, Size) {
  ((week - 1) * hours_per_week, min(week * hours_per_week, @hour_count()))
}

// Returns none if the date is outside the season.
pub fn Season.index_of(self, date: Date, hour: HourOfDay) -> HourIndex? {
  claim (result is not none) == (@first_day <= date <= @last_day)
  claim if result is some(index) {
    index < @hour_count() and index == 24 * time.days_between(@first_day, date) + hour
  }

  if date > @last_day { return none }
  HourIndex.of(time.days_between(@first_day, date) * hours_per_day + hour)
}

pub fn Season.date_of(self, index: HourIndex) -> Date {
  @first_day.plus_days(index / hours_per_day) else panic("an hour is within its season")
}

// How many of the season's hours are over.
pub fn Season.hours_ended(self, now: Moment) -> Int {
  start = @first_day.start_of_day() - 1m * @utc_offset_minutes
  if now < start { 0 } else { min((now - start).seconds() / 3600, @hour_count()) }
}
