fn date(text: Str) -> Date { Date.parse(text) else panic("that's a date") }
fn moment(text: Str) -> Moment { time.parse(text) else panic("that's a time") }

fn fall() -> Season {
  Season {
    first_day: date("2027-09-01"),
    last_day: date("2027-09-08"),
    utc_offset_minutes: -480,
    species: [Species { name: "coho", target: none }],
  }
}

expect fall().hour_count() == 192 and fall().week_count() == 2
expect fall().index_of(date("2027-08-31"), 23) is none
expect fall().index_of(date("2027-09-09"), 0) is none

test "each hour's date leads back to it" {
  for index in 0..192 {
    expect fall().index_of(fall().date_of(index), index % 24) == index
  }
}

test "an hour ends by the ladder's clock" {
  expect fall().hours_ended(moment("2020-01-01T00:00:00Z")) == 0
  expect fall().hours_ended(moment("2027-09-01T08:59:59.999Z")) == 0
  expect fall().hours_ended(moment("2027-09-01T09:00:00Z")) == 1
  expect fall().hours_ended(moment("9999-01-01T00:00:00Z")) == 192
}

test "a season can end on any of its first 366 days" {
  expect fall().ending_on(date("2027-09-01"))?.hour_count() == 24
  expect fall().ending_on(date("2028-08-31"))?.week_count() == 53
  for day in ["0001-01-01", "2027-08-31", "2028-09-01", "9999-12-31"] {
    expect fall().ending_on(date(day)) is none
  }
}
