import server/scenarios
import ./scene { Plan, two_species, with_season }

test "a count's range depends on the water" with scenarios {
  with_season(two_species, team => {
    _ = team.count(1, 0, 30, down: 10)
    _ = team.count(1, 1, 30, "murky", down: 10)
    week = team.biologist.get("/seasons/fall/weeks/1/hours")
    expect week.int_at("hours.size") == 168
    expect week.json_at("hours.0.observed.coho")
      == `{"up":30,"down":10,"net":20,"low":18.00,"high":22.00}`
    expect week.json_at("hours.1.observed.coho")
      == `{"up":30,"down":10,"net":20,"low":10.00,"high":30.00}`
    expect team.biologist.get("/seasons/fall/weeks/2/hours").int_at("hours.size") == 72
    expect team.biologist.get("/seasons/fall/weeks/3/hours").status() == 404
  })
}

test "a season's own margins are used, and one that's left out has its default" with scenarios {
  with_season(Plan { days: 2, margins: `{"clear":10,"estimate":20}` }, team => {
    team.count_quiet_hours(2, (_, hour) => hour == 6 or hour == 7)
    _ = team.count(1, 6, 30, down: 10)
    _ = team.count(1, 7, 30, "murky", down: 10)
    for (day, hour, basis, range) in [
      (1, 6, "observed", `"low":16.00,"high":24.00`),
      (1, 7, "observed", `"low":10.00,"high":30.00`),
      (2, 6, "estimated", `"low":12.00,"high":28.00`),
      (2, 7, "estimated", `"low":10.00,"high":30.00`),
    ] {
      expect team.biologist.get(team.path(day, hour)).json_at("{basis}.coho")
        == "\{\"up\":30,\"down\":10,\"net\":20,{range}}"
    }

    expect team.totals() == "40 observed, 40 estimated, 48.00 to 112.00"
  })
}

test "a gap is estimated from the two nearest counted days on each side" with scenarios {
  with_season(two_species, team => {
    for (day, up) in [(1, 900), (2, 10), (4, 20), (6, 30), (9, 42), (10, 900)] {
      _ = team.count(day, 6, up, down: 2)
    }

    _ = team.count(5, 7, 900)
    _ = team.report_gap(5, 6)
    hour = team.biologist.get(team.path(5, 6))
    expect hour.text_at("status") == "gap" and not hour.contains("observed")
    expect hour.json_at("estimated.coho") == `{"up":26,"down":2,"net":24,"low":7.40,"high":42.20}`
    expect hour.json_at("estimated_from") == `["2026-09-02","2026-09-04","2026-09-06","2026-09-09"]`
  })
}

test "an hour with no count within seven days has no estimate" with scenarios {
  with_season(two_species, team => {
    _ = team.count(1, 6, 10)
    expect team.biologist.get(team.path(8, 6)).json_at("estimated.coho")
      == `{"up":10,"down":0,"net":10,"low":5.00,"high":15.00}`
    expect team.biologist.get(team.path(9, 6)).body
      == `{"date":"2026-09-09","hour":6,"status":"missing","revision":0}`
  })
}
