import server/scenarios
import ./scene { Plan, refusal, Team, two_species, with_season }

test "the target isn't met until the low total reaches it" with scenarios {
  with_season(two_species, team => {
    // This is also the estimate for the same hour of the next seven days.
    _ = team.count(1, 0, 22, down: 2)
    early = team.show_totals()
    expect early.json_at("totals.coho.observed") == `{"up":22,"down":2,"net":20}`
    expect early.json_at("totals.coho.estimated") == `{"up":154,"down":14,"net":140}`
    expect early.json_at("totals.coho.low") == "74.80"
      and early.json_at("totals.coho.high") == "245.20"
    expect early.json_at("targets") == `{"coho":{"target":100,"outcome":"undecided"}}`
    expect early.int_at("hours_without_estimate") == 232

    _ = team.count(1, 1, 6)
    expect team.outcome() == "met"

    // Fish that slip back count against it.
    _ = team.count(1, 2, 0, down: 1)
    expect team.outcome() == "undecided"
  })
}

test "the target is only missed once every hour has a figure" with scenarios {
  with_season(two_species, team => {
    for hour in 0..24 {
      expect team.outcome() == "undecided"
      _ = team.count(5, hour, 0)
    }

    expect team.outcome() == "missed"
  })
}

test "a season that hasn't begun has no hours to show, and no outcome" with scenarios {
  with_season(two_species, team => {
    season = `{"name":"later","first_day":"2099-09-01","last_day":"2099-09-02",`
      + `"rereads_per_week":0,"species":[{"name":"coho","target":1}]}`
    expect team.manager.post("/seasons", season).status() == 201

    first_hour = "/seasons/later/hours/2099-09-01/0"
    expect refusal(team.manager.get(first_hour)) == "404 not_found"
    expect team.manager.get("{first_hour}/history").body == `{"entries":[]}`
    expect team.manager.get("/seasons/later/weeks/1/hours").body == `{"hours":[]}`

    later = Team { ..team, plan: Plan { name: "later", days: 2 } }
    expect later.show_totals().int_at("hours_to_come") == 48
    expect later.totals() == "0 observed, 0 estimated, 0.00 to 0.00"
    expect later.outcome() == "undecided" and not later.is_final()
  })
}
