import tasks
import server/scenarios { kill, start, wait }
import ./scene { refusal, two_species, with_season }

test "a count survives a crash, and its net may be negative" with scenarios {
  with_season(two_species, team => {
    expect team.count(1, 5, 3, down: 7).text_at("status") == "counted"
    kill()
    start([])
    entry = team.history(1, 5)
    expect entry.json_at("entries.0.observed.coho") == `{"up":3,"down":7,"net":-4}`
    expect entry.text_at("entries.0.by.name") == "cal"
  })
}

test "a count replaces a gap, and a correction needs a reason and keeps what it replaces"
    with scenarios {
  with_season(two_species, team => {
    expect team.report_gap(1, 5).status() == 201
    expect team.count(1, 5, 30).status() == 201
    expect refusal(team.count(1, 5, 3)) == "409 counted"
    expect refusal(team.report_gap(1, 5)) == "409 counted"

    expect team.count(1, 5, 3, reason: "a typo").status() == 201

    history = team.history(1, 5)
    expect history.text_at("entries.0.cause") == "outage"
    expect history.int_at("entries.1.observed.coho.up") == 30
    expect history.int_at("entries.2.observed.coho.up") == 3
    expect history.text_at("entries.2.reason") == "a typo"
  })
}

test "a count gives each species once, within range" with scenarios {
  with_season(two_species, team => {
    one = `{"up":1,"down":0}`
    for fish in [
      "\{\"coho\":{one}}",
      "\{\"coho\":{one},\"pink\":{one}}",
      "\{\"coho\":{one},\"chum\":{one},\"pink\":{one}}",
      "\{\"coho\":{one},\"chum\":{one},\"coho\":{one}}",
      team.fish(-1),
      team.fish(0, 1_000_001),
    ] {
      body = "\{\"water\":\"clear\",\"fish\":{fish}}"
      expect team.counter.post("{team.path(1, 5)}/count", body).status() == 400
    }

    expect team.count(11, 0, 1).status() == 404
    expect team.count(1, 24, 1).status() == 404
  })
}

test "an hour can't be reported until it's over" with scenarios {
  with_season(two_species, team => {
    season = `{"name":"now","first_day":"2027-03-01","last_day":"2027-03-09","utc_offset_minutes":-480,"species":[{"name":"coho"}]}`
    expect team.manager.post("/seasons", season).status() == 201

    // It's just after 01:00 at the ladder.
    (gap, body) = ("/seasons/now/hours/2027-03-01/1/gap", `{"cause":"outage"}`)
    expect refusal(team.counter.post(gap, body)) == "409 not_over"
    wait(1h)
    expect team.counter.post(gap, body).status() == 201
  })
}

test "when two counts of an hour arrive together, one is refused" with scenarios {
  with_season(two_species, team => {
    statuses = simulate(only: [], () => tasks.map_index(2, i => team.count(1, 5, i).status()))
    expect statuses.sorted() == [201, 409]
  })
}

test "whatever fails, an acknowledged count is kept, and a retry isn't recorded twice"
    with scenarios {
  with_season(two_species, team => {
    counters = [0, 1].map(i => team.done_by(team.counter.with_header("idempotency-key", "key-{i}")))
    replies = simulate(() => tasks.map_index(2, i => counters[i].count(1, i, 5)))
    for i, reply in replies {
      if reply.end is :status(201) { expect team.look(1, i).status == "counted" }

      expect counters[i].count(1, i, 5).status() == 201
      expect team.history(1, i).int_at("entries.size") == 1
    }
  })
}
