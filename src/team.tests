// Helpers for the scenes, which run the real server on a simulated network, disk and clock.
import server/scenarios { Reply, TestClient, anonymous, as_user }
import ./main

pub const server_settings: List<Text> = ["MANAGER_NAME=meg", "MANAGER_PASSWORD=meg password"]

pub data User { id: Text, client: TestClient }

fn enter(path: Str, name: Str) -> User {
  reply = anonymous().post(path, "name={name}&password={name}+password", :form)
  User { id: reply.text_at("id"), client: as_user(name).with_login(reply) }
}

pub fn sign_up(name: Str) -> User { enter("/join", name) }
pub fn log_in(name: Str) -> User { enter("/login", name) }

pub fn give_role(manager: TestClient, user: User, role: Str) -> Reply {
  manager.put("/people/{user.id}", "\{\"role\":\"{role}\"}")
}

pub fn hire(manager: TestClient, name: Str, role: Str) -> User {
  user = sign_up(name)
  expect give_role(manager, user, role).status() == 200
  user
}

// The status and the error's code, as in "409 certified".
pub fn refusal(reply: Reply) -> Text { "{reply.status()} {reply.text_at("error")}" }

// Scenes begin on 2027-03-01, so this season's two weeks are over.
pub fn open_season(manager: TestClient, name: Str) -> Reply {
  dates = `"first_day":"2027-02-01","last_day":"2027-02-10"`
  species = `"species":[{"name":"coho","target":100},{"name":"chum"}]`
  manager.post("/seasons", "\{\"name\":\"{name}\",{dates},{species}}")
}

pub data Team {
  manager: TestClient,
  counter: TestClient,
  reviewer: TestClient,
  biologist: TestClient,
}

// Runs a scene with one person in each role, and a season called "run".
pub fn with_team(scene: fn(Team)) {
  scenarios.run(main.main, settings: server_settings, () => {
    manager = log_in("meg").client
    expect open_season(manager, "run").status() == 201
    scene(Team {
      manager,
      counter: hire(manager, "cal", "counter").client,
      reviewer: hire(manager, "rae", "reviewer").client,
      biologist: hire(manager, "bea", "biologist").client,
    })
  })
}

// An hour on a day of February in the season "run".
pub fn path(day: Int, hour: Int) -> Text { "/seasons/run/hours/2027-02-{day.zero_pad(2)}/{hour}" }

// These coho, and no chum.
pub fn coho(up: Int, down: Int) -> Text {
  "\{\"coho\":\{\"up\":{up},\"down\":{down}},\"chum\":\{\"up\":0,\"down\":0}}"
}

pub fn count(
  counter: TestClient,
  day: Int,
  hour: Int,
  up: Int,
  down: Int,
  water: Str = "clear",
) -> Reply {
  counter.post("{path(day, hour)}/count", "\{\"water\":\"{water}\",\"fish\":{coho(up, down)}}")
}

pub fn select(client: TestClient, hours: Int) -> Reply {
  client.post("/seasons/run/selections", "\{\"hours\":{hours}}")
}

pub fn reread(reviewer: TestClient, day: Int, hour: Int, up: Int, down: Int) -> Reply {
  reviewer.post("{path(day, hour)}/reread", "\{\"fish\":{coho(up, down)}}")
}

// These coho going up, with a low and a high, and no chum.
pub fn figures(up: Int, low: Int, high: Int) -> Text {
  chum = `"chum":{"up":0,"down":0,"low":0,"high":0}`
  "\{\"coho\":\{\"up\":{up},\"down\":0,\"net\":{up},\"low\":{low},\"high\":{high}},{chum}}"
}

// Reads the hour, and rules on it.
pub fn rule(biologist: TestClient, day: Int, hour: Int, basis: Str, fish: Str) -> Reply {
  revision = biologist.get(path(day, hour)).int_at("revision")
  body = "\{\"revision\":{revision},\"reason\":\"why\",\"{basis}\":{fish}}"
  biologist.post("{path(day, hour)}/ruling", body)
}

// Counts 2 coho in each of the week's hours but the last, which is ruled to be 1 to 3. The first
// eight are reread.
pub fn make_ready(team: Team, week: Int) {
  (first_day, last_day) = if week == 1 { (1, 7) } else { (8, 10) }
  for i in 0..(last_day - first_day + 1) * 24 - 1 {
    expect count(team.counter, first_day + i / 24, i % 24, 2, 0).status() == 201
  }

  expect rule(team.biologist, last_day, 23, "estimated", figures(2, 1, 3)).status() == 201
  _ = team.manager.post("/seasons/run/selections", "\{\"hours\":8,\"week\":{week}}")
  for hour in 0..8 {
    expect reread(team.reviewer, first_day, hour, 2, 0).status() == 201
  }
}

pub fn certify_week(manager: TestClient, week: Int) -> Reply {
  revision = manager.get("/seasons/run/weeks/{week}").int_at("revision")
  manager.post("/seasons/run/weeks/{week}/certification", "\{\"revision\":{revision}}")
}

// Proposes that exactly this many coho were observed in one hour.
pub fn amend(biologist: TestClient, day: Int, hour: Int, up: Int) -> Reply {
  date = "2027-02-{day.zero_pad(2)}"
  change = "\{\"date\":\"{date}\",\"hour\":{hour},\"observed\":{figures(up, up, up)}}"
  body = "\{\"reason\":\"the tape was found\",\"hours\":[{change}]}"
  biologist.post("/seasons/run/weeks/{(day + 6) / 7}/amendments", body)
}

pub fn give_verdict(manager: TestClient, id: Str, verdict: Str) -> Reply {
  manager.post("/seasons/run/amendments/{id}/decision", "\{\"verdict\":\"{verdict}\"}")
}
