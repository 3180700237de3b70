import tasks
import server/scenarios { Reply }
import ./scene { give_role, hire, hours_in, Plan, refusal, two_species, with_season }

test "a tie goes to murky water and then to the earlier hour, and a selection can keep to a week"
    with scenarios {
  with_season(two_species, team => {
    for (day, water) in [(3, "clear"), (2, "clear"), (4, "murky"), (8, "clear")] {
      _ = team.count(day, 0, 0, water)
    }

    second_week = team.select(5, week: 2)
    expect second_week.int_at("hours.size") == 1 and second_week.contains("2026-09-08")
    rest = team.select(5)
    expect [0, 1, 2].map(i => rest.text_at("hours.{i}.date"))
      == ["2026-09-04", "2026-09-02", "2026-09-03"]
  })
}

// README.md gives this as its example of what the order tells a reviewer.
test "a selection takes the top of what's left, and the queue keeps that order" with scenarios {
  with_season(two_species, team => {
    for hour, up in [5, 80, 0, 33, 12] { _ = team.count(1, hour, up) }
    expect hours_in(team.done_by(team.reviewer).select(2)) == [1, 3]
    expect hours_in(team.done_by(team.reviewer).select(2)) == [4, 0]
    expect team.queued() == [1, 3, 4, 0]
    expect team.look(1, 2).status == "counted"
  })
}

test "a selection gives each hour's stake as the reason in its history" with scenarios {
  with_season(Plan { days: 1, target: 100 }, team => {
    team.count_quiet_hours(1, (_, hour) => hour == 6)
    _ = team.count(1, 6, 100)
    expect hours_in(team.select(2)) == [6, 0]
    for (hour, stake) in [(6, "decisive"), (0, "routine")] {
      history = team.history(1, hour)
      expect history.int_at("entries.size") == 2 and history.text_at("entries.1.reason") == stake
    }
  })
}

test "a selected hour can't be corrected" with scenarios {
  with_season(two_species, team => {
    _ = team.count(1, 0, 5)
    _ = team.select(1)
    expect refusal(team.report_gap(1, 0, reason: "a slip")) == "409 in_review"
  })
}

test "selections at the same time get different hours" with scenarios {
  with_season(two_species, team => {
    for hour in 0..2 { _ = team.count(1, hour, 5) }
    hours = simulate(
      only: [],
      () => tasks.map_index(2, _ => team.done_by(team.reviewer).select(1).int_at("hours.0.hour")),
    )
    expect hours.sorted() == [0, 1]
  })
}

test "readings that agree are exact, and a dispute only widens the range" with scenarios {
  with_season(two_species, team => {
    for hour in 0..3 { _ = team.count(1, hour, 20, "murky") }
    expect refusal(team.reread(1, 0, 20)) == "409 not_selected"
    _ = team.select(3)

    // The last has the same net, but isn't the same reading.
    for (hour, up, down, status, figure) in [
      (0, 20, 0, "agreed", `{"up":20,"down":0,"net":20,"low":20.00,"high":20.00}`),
      (1, 40, 0, "disputed", `{"up":20,"down":0,"net":20,"low":15.00,"high":40.00}`),
      (2, 21, 1, "disputed", `{"up":20,"down":0,"net":20,"low":15.00,"high":25.00}`),
    ] {
      expect team.reread(1, hour, up, down: down).text_at("status") == status
      expect team.biologist.get(team.path(1, hour)).json_at("observed.coho") == figure
    }

    expect team.history(1, 1).int_at("entries.2.observed.coho.up") == 40
    expect team.queued().is_empty()
  })
}

test "a reviewer isn't shown the first count" with scenarios {
  with_season(two_species, team => {
    _ = team.count(1, 0, 73_737)
    expect not team.done_by(team.reviewer).select(1).body.contains("73737")
    expect not team.reviewer.get("/seasons/fall/rereads").body.contains("73737")
    for route in [
      team.path(1, 0),
      "{team.path(1, 0)}/history",
      "/seasons/fall/totals",
      "/seasons/fall/weeks/1/hours",
    ] {
      expect refusal(team.reviewer.get(route)) == "403 wrong_role"
    }
  })
}

test "a counter who becomes a reviewer can't reread their own count" with scenarios {
  with_season(two_species, team => {
    ann = hire(team.manager, "ann", "counter")
    _ = team.done_by(ann.client).count(1, 0, 5)
    _ = team.report_gap(1, 0, reason: "the wrong hour")
    _ = team.count(1, 0, 6)
    _ = team.select(1)
    _ = give_role(team.manager, ann, "reviewer")
    expect refusal(team.done_by(ann.client).reread(1, 0, 6)) == "403 own_count"
  })
}

test "when two second readings arrive together, one is refused" with scenarios {
  with_season(two_species, team => {
    _ = team.count(1, 0, 5)
    _ = team.select(1)
    statuses = simulate(only: [], () => tasks.map_index(2, i => team.reread(1, 0, i).status()))
    expect statuses.sorted() == [201, 409]
  })
}
