import server/scenarios
import ./team { open_season, refusal, with_team }

test "a season is opened once, and the whole team can see it" with scenarios {
  with_team(team => {
    expect refusal(open_season(team.manager, "run")) == "409 taken"
    expect refusal(open_season(team.biologist, "other")) == "403 wrong_role"

    seasons = team.reviewer.get("/seasons")
    expect seasons.int_at("seasons.size") == 1 and seasons.text_at("seasons.0.name") == "run"
    expect seasons.json_at("seasons.0.species") == `[{"name":"coho","target":100},{"name":"chum"}]`
  })
}

test "a season's dates and species have to make sense" with scenarios {
  with_team(team => {
    coho = `{"name":"coho"}`
    for (last_day, species, status) in [
      ("2026-12-31", coho, 400),
      ("2028-01-02", coho, 400),
      ("2027-01-01", "", 400),
      ("2027-01-01", "{coho},{coho}", 400),
      ("2027-01-01", `{"name":"coho","target":0}`, 400),
      ("2028-01-01", coho, 201),
    ] {
      dates = "\"first_day\":\"2027-01-01\",\"last_day\":\"{last_day}\""
      body = "\{\"name\":\"x\",{dates},\"species\":[{species}]}"
      expect team.manager.post("/seasons", body).status() == status
    }
  })
}
