import tasks
import server/scenarios { kill, start, wait }
import ./team { coho, count, path, refusal, with_team }

test "a count survives a crash, and its net may be negative" with scenarios {
  with_team(team => {
    expect count(team.counter, 1, 5, 3, 7).text_at("status") == "counted"
    kill()
    start([])
    entry = team.biologist.get("{path(1, 5)}/history")
    expect entry.json_at("entries.0.observed.coho") == `{"up":3,"down":7,"net":-4}`
    expect entry.text_at("entries.0.by.name") == "cal"
  })
}

test "a count replaces a gap, and a correction needs a reason and keeps what it replaces"
    with scenarios {
  with_team(team => {
    gap = "{path(1, 5)}/gap"
    expect team.counter.post(gap, `{"cause":"outage"}`).status() == 201
    expect count(team.counter, 1, 5, 30, 0).status() == 201
    expect refusal(count(team.counter, 1, 5, 3, 0)) == "409 counted"
    expect refusal(team.counter.post(gap, `{"cause":"outage"}`)) == "409 counted"

    corrected = "\{\"water\":\"clear\",\"reason\":\"a typo\",\"fish\":{coho(3, 0)}}"
    expect team.counter.post("{path(1, 5)}/count", corrected).status() == 201

    history = team.counter.get("{path(1, 5)}/history")
    expect history.text_at("entries.0.cause") == "outage"
    expect history.int_at("entries.1.observed.coho.up") == 30
    expect history.int_at("entries.2.observed.coho.up") == 3
    expect history.text_at("entries.2.reason") == "a typo"
  })
}

test "a count gives each species once, within range" with scenarios {
  with_team(team => {
    one = `{"up":1,"down":0}`
    for fish in [
      "\{\"coho\":{one}}",
      "\{\"coho\":{one},\"pink\":{one}}",
      "\{\"coho\":{one},\"chum\":{one},\"pink\":{one}}",
      "\{\"coho\":{one},\"chum\":{one},\"coho\":{one}}",
      coho(-1, 0),
      coho(0, 1_000_001),
    ] {
      body = "\{\"water\":\"clear\",\"fish\":{fish}}"
      expect team.counter.post("{path(1, 5)}/count", body).status() == 400
    }

    expect count(team.counter, 11, 0, 1, 0).status() == 404
    expect count(team.counter, 1, 24, 1, 0).status() == 404
  })
}

test "an hour can't be reported until it's over" with scenarios {
  with_team(team => {
    season = `{"name":"now","first_day":"2027-03-01","last_day":"2027-03-09","utc_offset_minutes":-480,"species":[{"name":"coho"}]}`
    expect team.manager.post("/seasons", season).status() == 201

    // It's just after 01:00 at the ladder.
    (gap, body) = ("/seasons/now/hours/2027-03-01/1/gap", `{"cause":"outage"}`)
    expect refusal(team.counter.post(gap, body)) == "409 not_over"
    wait(1h)
    expect team.counter.post(gap, body).status() == 201
  })
}

test "when two counts of an hour arrive together, one is refused" with scenarios {
  with_team(team => {
    statuses =
      simulate(only: [], () => tasks.map_index(2, i => count(team.counter, 1, 5, i, 0).status()))
    expect statuses.sorted() == [201, 409]
  })
}

test "whatever fails, an acknowledged count is kept, and a retry isn't recorded twice"
    with scenarios {
  with_team(team => {
    counters = [0, 1].map(i => team.counter.with_header("idempotency-key", "key-{i}"))
    replies = simulate(() => tasks.map_index(2, i => count(counters[i], 1, i, 5, 0)))
    for i, reply in replies {
      if reply.end is :status(201) {
        expect team.manager.get(path(1, i)).text_at("status") == "counted"
      }

      expect count(counters[i], 1, i, 5, 0).status() == 201
      expect team.manager.get("{path(1, i)}/history").int_at("entries.size") == 1
    }
  })
}
