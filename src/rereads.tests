import tasks
import server/scenarios { Reply }
import ./team { count, figures, give_role, hire, path, refusal, reread, rule, select, with_team }

fn hours_in(reply: Reply) -> List<Int> {
  List.filled_by(reply.int_at("hours.size"), i => reply.int_at("hours.{i}.hour"))
}

test "an hour that could settle the target is selected before a far more uncertain one"
    with scenarios {
  with_team(team => {
    chum = `{"water":"murky","fish":{"coho":{"up":0,"down":0},"chum":{"up":5000,"down":0}}}`
    _ = team.counter.post("{path(1, 0)}/count", chum)
    _ = count(team.counter, 1, 1, 1, 0)
    _ = count(team.counter, 1, 2, 21, 0, "murky")

    // The low total is 93.70, and the last hour's range is 10.50 wide.
    expect team.manager.get("/seasons/run/totals").json_at("totals.coho.low") == "93.70"
    expect select(team.biologist, 1).json_at("hours")
      == `[{"date":"2027-02-01","hour":2,"water":"murky","stake":"decisive"}]`
    expect select(team.reviewer, 9).int_at("hours.size") == 2
    expect select(team.reviewer, 9).int_at("hours.size") == 0

    queue = team.reviewer.get("/seasons/run/rereads")
    expect [0, 1, 2].map(i => queue.text_at("hours.{i}.stake"))
      == ["decisive", "contested", "routine"]
  })
}

// Each of the next seven days is estimated at 200 or more, from this one count.
test "a count that meets the target through its estimates is selected first" with scenarios {
  with_team(team => {
    chum = `{"water":"clear","fish":{"coho":{"up":0,"down":0},"chum":{"up":500,"down":0}}}`
    _ = team.counter.post("{path(1, 0)}/count", chum)
    _ = count(team.counter, 1, 1, 400, 0)

    expect team.manager.get("/seasons/run/totals").text_at("targets.coho.outcome") == "met"
    expect select(team.reviewer, 1).json_at("hours")
      == `[{"date":"2027-02-01","hour":1,"water":"clear","stake":"decisive"}]`
  })
}

test "an hour whose estimates could make up the shortfall is selected first" with scenarios {
  with_team(team => {
    // The first is estimated for seven more days. The second has the wider range, and no gaps.
    _ = count(team.counter, 1, 0, 16, 0, "murky")
    for day in 1..=10 {
      _ = count(team.counter, day, 1, if day == 1 { 20 } else { 0 }, 0, "murky")
    }

    expect team.manager.get("/seasons/run/totals").json_at("totals.coho.low") == "83.00"
    expect select(team.reviewer, 1).json_at("hours")
      == `[{"date":"2027-02-01","hour":0,"water":"murky","stake":"decisive"}]`

    // That's the top of its range.
    _ = rule(team.biologist, 1, 0, "observed", figures(20, 20, 20))
    expect team.manager.get("/seasons/run/totals").text_at("targets.coho.outcome") == "met"
  })
}

test "a tie goes to murky water and then to the earlier hour, and a selection can keep to a week"
    with scenarios {
  with_team(team => {
    for (day, water) in [(3, "clear"), (2, "clear"), (4, "murky"), (8, "clear")] {
      _ = count(team.counter, day, 0, 0, 0, water)
    }

    second_week = team.manager.post("/seasons/run/selections", `{"hours":5,"week":2}`)
    expect second_week.int_at("hours.size") == 1 and second_week.contains("2027-02-08")
    rest = select(team.manager, 5)
    expect [0, 1, 2].map(i => rest.text_at("hours.{i}.date"))
      == ["2027-02-04", "2027-02-02", "2027-02-03"]
  })
}

// README.md gives this as its example of what the order tells a reviewer.
test "a selection takes the top of what's left, and the queue keeps that order" with scenarios {
  with_team(team => {
    for hour, up in [5, 80, 0, 33, 12] { _ = count(team.counter, 1, hour, up, 0) }
    expect hours_in(select(team.reviewer, 2)) == [1, 3]
    expect hours_in(select(team.reviewer, 2)) == [4, 0]
    expect hours_in(team.reviewer.get("/seasons/run/rereads")) == [1, 3, 4, 0]
    expect team.manager.get(path(1, 2)).text_at("status") == "counted"
  })
}

test "a selected hour can't be corrected" with scenarios {
  with_team(team => {
    _ = count(team.counter, 1, 0, 5, 0)
    _ = select(team.manager, 1)
    correction = team.counter.post("{path(1, 0)}/gap", `{"cause":"outage","reason":"a slip"}`)
    expect refusal(correction) == "409 in_review"
  })
}

test "selections at the same time get different hours" with scenarios {
  with_team(team => {
    for hour in 0..2 { _ = count(team.counter, 1, hour, 5, 0) }
    hours = simulate(
      only: [],
      () => tasks.map_index(2, _ => select(team.reviewer, 1).int_at("hours.0.hour")),
    )
    expect hours.sorted() == [0, 1]
  })
}

test "readings that agree are exact, and a dispute only widens the range" with scenarios {
  with_team(team => {
    for hour in 0..3 { _ = count(team.counter, 1, hour, 20, 0, "murky") }
    expect refusal(reread(team.reviewer, 1, 0, 20, 0)) == "409 not_selected"
    _ = select(team.manager, 3)

    // The last has the same net, but isn't the same reading.
    for (hour, up, down, status, figure) in [
      (0, 20, 0, "agreed", `{"up":20,"down":0,"net":20,"low":20.00,"high":20.00}`),
      (1, 40, 0, "disputed", `{"up":20,"down":0,"net":20,"low":15.00,"high":40.00}`),
      (2, 21, 1, "disputed", `{"up":20,"down":0,"net":20,"low":15.00,"high":25.00}`),
    ] {
      expect reread(team.reviewer, 1, hour, up, down).text_at("status") == status
      expect team.biologist.get(path(1, hour)).json_at("observed.coho") == figure
    }

    expect team.biologist.get("{path(1, 1)}/history").int_at("entries.2.observed.coho.up") == 40
    expect team.reviewer.get("/seasons/run/rereads").int_at("hours.size") == 0
  })
}

test "a reviewer isn't shown the first count" with scenarios {
  with_team(team => {
    _ = count(team.counter, 1, 0, 73_737, 0)
    expect not select(team.reviewer, 1).body.contains("73737")
    expect not team.reviewer.get("/seasons/run/rereads").body.contains("73737")
    for route in [
      path(1, 0),
      "{path(1, 0)}/history",
      "/seasons/run/totals",
      "/seasons/run/weeks/1/hours",
    ] {
      expect refusal(team.reviewer.get(route)) == "403 wrong_role"
    }
  })
}

test "a counter who becomes a reviewer can't reread their own count" with scenarios {
  with_team(team => {
    ann = hire(team.manager, "ann", "counter")
    _ = count(ann.client, 1, 0, 5, 0)
    _ = team.counter.post("{path(1, 0)}/gap", `{"cause":"outage","reason":"the wrong hour"}`)
    _ = count(team.counter, 1, 0, 6, 0)
    _ = select(team.manager, 1)
    _ = give_role(team.manager, ann, "reviewer")
    expect refusal(reread(ann.client, 1, 0, 6, 0)) == "403 own_count"
  })
}

test "when two second readings arrive together, one is refused" with scenarios {
  with_team(team => {
    _ = count(team.counter, 1, 0, 5, 0)
    _ = select(team.manager, 1)
    statuses =
      simulate(only: [], () => tasks.map_index(2, i => reread(team.reviewer, 1, 0, i, 0).status()))
    expect statuses.sorted() == [201, 409]
  })
}
