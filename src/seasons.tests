import server/scenarios
import ./scene { Plan, refusal, two_species, with_season }

test "a season is opened once, and the whole team can see it" with scenarios {
  with_season(two_species, team => {
    expect refusal(team.open(two_species)) == "409 taken"
    expect refusal(team.done_by(team.biologist).open(Plan { name: "other", days: 1 }))
      == "403 wrong_role"

    seasons = team.reviewer.get("/seasons")
    expect seasons.int_at("seasons.size") == 1 and seasons.text_at("seasons.0.name") == "fall"
    expect seasons.json_at("seasons.0.species") == `[{"name":"coho","target":100},{"name":"chum"}]`
  })
}

test "a season's dates and species have to make sense" with scenarios {
  with_season(two_species, team => {
    coho = `{"name":"coho"}`
    for (last_day, species, status) in [
      ("2026-12-31", coho, 400),
      ("2028-01-02", coho, 400),
      ("2027-01-01", "", 400),
      ("2027-01-01", "{coho},{coho}", 400),
      ("2027-01-01", `{"name":"coho","target":0}`, 400),
      ("2028-01-01", coho, 201),
    ] {
      dates = "\"first_day\":\"2027-01-01\",\"last_day\":\"{last_day}\""
      body = "\{\"name\":\"x\",{dates},\"species\":[{species}]}"
      expect team.manager.post("/seasons", body).status() == status
    }
  })
}
