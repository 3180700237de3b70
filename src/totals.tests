import server/scenarios
import ./team { count, with_team }

test "the target isn't met until the low total reaches it" with scenarios {
  with_team(team => {
    // This is also the estimate for the same hour of the next seven days.
    _ = count(team.counter, 1, 0, 22, 2)
    early = team.manager.get("/seasons/run/totals")
    expect early.json_at("totals.coho.observed") == `{"up":22,"down":2,"net":20}`
    expect early.json_at("totals.coho.estimated") == `{"up":154,"down":14,"net":140}`
    expect early.json_at("totals.coho.low") == "74.80"
      and early.json_at("totals.coho.high") == "245.20"
    expect early.json_at("targets") == `{"coho":{"target":100,"outcome":"undecided"}}`
    expect early.int_at("hours_without_estimate") == 232

    _ = count(team.counter, 1, 1, 6, 0)
    expect team.manager.get("/seasons/run/totals").text_at("targets.coho.outcome") == "met"

    // Fish that slip back count against it.
    _ = count(team.counter, 1, 2, 0, 1)
    expect team.manager.get("/seasons/run/totals").text_at("targets.coho.outcome") == "undecided"
  })
}

test "the target is only missed once every hour has a figure" with scenarios {
  with_team(team => {
    for hour in 0..24 {
      expect team.manager.get("/seasons/run/totals").text_at("targets.coho.outcome") == "undecided"
      _ = count(team.counter, 5, hour, 0, 0)
    }

    expect team.manager.get("/seasons/run/totals").text_at("targets.coho.outcome") == "missed"
  })
}
