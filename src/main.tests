// Scenes about the server as a whole: who may call it, and what survives a failure.
import server/access_test { Customer }
import server/request_search
import server/scenarios { anonymous, kill, start }
import ./scene {
  change, give_role, hire, log_in, Plan, refusal, server_settings, sign_up, Team, two_species,
}

fn with_server(scene: fn()) { scenarios.run(main, settings: server_settings, scene) }

test "only a manager gives roles, and never their own" with scenarios {
  with_server(() => {
    (meg, ann, bo) = (log_in("meg"), sign_up("ann"), sign_up("bo"))
    expect refusal(give_role(ann.client, bo, "counter")) == "403 no_role"
    expect give_role(meg.client, ann, "biologist").text_at("role") == "biologist"
    expect refusal(give_role(ann.client, bo, "counter")) == "403 wrong_role"
    expect refusal(give_role(meg.client, meg, "biologist")) == "403 own_role"
    expect meg.client.put("/people/{ann.id}", "\{}").status() == 400
    expect meg.client.put("/people/nobody", `{"role":"counter"}`).status() == 404
    expect ann.client.get("/people").int_at("people.size") == 2
  })
}

test "a dismissed manager stays dismissed after a restart" with scenarios {
  with_server(() => {
    meg = log_in("meg")
    ann = hire(meg.client, "ann", "manager")
    expect ann.client.put("/people/{meg.id}", `{"role":null}`).status() == 200
    kill()
    start([])
    expect refusal(give_role(meg.client, ann, "counter")) == "403 no_role"
  })
}

test "a new password ends the old sessions, and outlasts a restart" with scenarios {
  with_server(() => {
    meg = log_in("meg").client
    passwords = `{"old_password":"meg password","new_password":"a better password"}`
    expect meg.post("/password", passwords.replace("meg", "bad")).status() == 403
    expect meg.post("/password", passwords).status() == 200
    expect meg.get("/people").status() == 401
    kill()
    start([])
    expect anonymous().post("/login", `{"name":"meg","password":"a better password"}`).status()
      == 200
  })
}

test "logging out ends that session, and no other" with scenarios {
  with_server(() => {
    _ = hire(log_in("meg").client, "bea", "biologist")
    (first, second) = (log_in("bea").client, log_in("bea").client)
    expect second.post("/logout", "").status() == 204
    expect second.get("/seasons").status() == 401
    expect first.get("/seasons").status() == 200
  })
}

// Everyone works at one ladder, so the two "customers" of these tests share everything. Each gets
// a season, which goes through every step.
fn set_up_customer(name: Str) -> Customer {
  manager = hire(log_in("meg").client, name, "manager").client
  counter = hire(manager, "{name}-c", "counter").client
  reviewer = hire(manager, "{name}-r", "reviewer").client
  biologist = hire(manager, "{name}-b", "biologist").client
  team = Team { manager, counter, reviewer, biologist, plan: Plan { ..two_species, name } }
  stranger = sign_up("{name}-s").client
  passwords = "\{\"old_password\":\"{name}-p password\",\"new_password\":\"a better password\"}"
  expect sign_up("{name}-p").client.post("/password", passwords).status() == 200
  expect team.open(team.plan).status() == 201
  move = "\{\"last_day\":\"2026-09-11\",\"reason\":\"{name}\"}"
  expect manager.post("/seasons/{name}/last_day", move).status() == 200

  day = "/seasons/{name}/hours/2026-09-01"
  count = "\{\"water\":\"murky\",\"reason\":\"{name}\",\"fish\":{team.fish(9, 1)}}"
  for hour in [0, 1, 3, 4, 5] {
    expect counter.post("{day}/{hour}/count", count).status() == 201
  }

  expect reviewer.post("/seasons/{name}/selections", `{"hours":4,"week":1}`).status() == 200
  for (hour, up) in [(0, 9), (1, 8)] { expect team.reread(1, hour, up, down: 1).status() == 201 }

  expect counter.post("{day}/2/gap", `{"cause":"outage"}`).status() == 201

  for (hour, revision, basis) in [(2, 1, "estimated"), (3, 2, "observed")] {
    ruling = "\{\"revision\":{revision},\"reason\":\"{name}\",\"{basis}\":{team.figures(5, 4, 6)}}"
    expect biologist.post("{day}/{hour}/ruling", ruling).status() == 201
  }

  // A season of one day, which is certified.
  expect team.open(Plan { name: "{name}-short", days: 1, has_chum: true }).status() == 201
  for hour in 0..24 {
    _ = counter.post("/seasons/{name}-short/hours/2026-09-01/{hour}/count", count)
  }

  week = "/seasons/{name}-short/weeks/1"
  expect manager.post("{week}/certification", `{"revision":24}`).status() == 201

  audits = "/seasons/{name}-short/audits"
  expect biologist.post(audits, `{"hours":4,"week":1}`).status() == 200
  for (hour, up) in [(0, 9), (1, 8)] {
    reread = "/seasons/{name}-short/hours/2026-09-01/{hour}/reread"
    expect reviewer.post(reread, "\{\"fish\":{team.fish(up, 1)}}").status() == 201
  }

  expect manager.post("{audits}/withdrawal", "\{\"reason\":\"{name}\"}").status() == 200

  // The first settles the dispute, and takes in the hour that agreed.
  ids = [("observed", true), ("estimated", false)].map(((basis, with_audits)) => {
    listed = change(1, 1, basis, team.figures(5, 4, 6), seen_audit: "disputed")
    body = "\{\"reason\":\"{name}\",\"with_audits\":{with_audits},\"hours\":[{listed}]}"
    biologist.post("{week}/amendments", body).text_at("id")
  })

  decision = "\{\"verdict\":\"approved\",\"reason\":\"{name}\"}"
  expect manager.post("/seasons/{name}-short/amendments/{ids[0]}/decision", decision).status()
    == 201

  (hour, accounts) = ("/seasons/:name/hours/:date/:hour", "/join /login /logout /password")
  (select, propose) = ("/seasons/:name/selections", "/seasons/:name/weeks/:week/amendments")
  audit = "/seasons/:name/audits"
  Customer {
    people: [manager, biologist, reviewer, counter, stranger],
    refused: [
      (stranger, "/* except /healthz {accounts}"),
      (counter, "POST PUT /* except {accounts} {hour}/count {hour}/gap"),
      (reviewer, "POST PUT /* except {accounts} {select} {hour}/reread"),
      (reviewer, "GET /* except /healthz /people /seasons /seasons/:name/rereads"),
      (biologist, "POST PUT /* except {accounts} {select} {hour}/ruling {audit} {propose}"),
      (manager, "POST {hour}/* {propose}"),
    ],
  }
}

test "each route refuses the roles that it should" with scenarios {
  set_time_limit(5m)
  access_test.run(with_server, set_up_customer, [:shared("/*")])
}

// This fails if a generated request breaks a rule in rules.stet, causes a panic or gets a 500.
test "no sequence of requests breaks a rule" (seed: request_search.Seed) with scenarios {
  set_time_limit(5m)
  request_search.run(with_server, seed, set_up_customer)
}
