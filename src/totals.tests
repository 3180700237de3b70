import server/scenarios
import ./scene { two_species, with_season }

test "the target isn't met until the low total reaches it" with scenarios {
  with_season(two_species, team => {
    // This is also the estimate for the same hour of the next seven days.
    _ = team.count(1, 0, 22, down: 2)
    early = team.show_totals()
    expect early.json_at("totals.coho.observed") == `{"up":22,"down":2,"net":20}`
    expect early.json_at("totals.coho.estimated") == `{"up":154,"down":14,"net":140}`
    expect early.json_at("totals.coho.low") == "74.80"
      and early.json_at("totals.coho.high") == "245.20"
    expect early.json_at("targets") == `{"coho":{"target":100,"outcome":"undecided"}}`
    expect early.int_at("hours_without_estimate") == 232

    _ = team.count(1, 1, 6)
    expect team.outcome() == "met"

    // Fish that slip back count against it.
    _ = team.count(1, 2, 0, down: 1)
    expect team.outcome() == "undecided"
  })
}

test "the target is only missed once every hour has a figure" with scenarios {
  with_season(two_species, team => {
    for hour in 0..24 {
      expect team.outcome() == "undecided"
      _ = team.count(5, hour, 0)
    }

    expect team.outcome() == "missed"
  })
}
