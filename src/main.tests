// Scenes about the server as a whole: who may call it, and what survives a failure.
import server/access_test { Customer }
import server/request_search
import server/scenarios { kill, start }
import ./team { give_role, hire, log_in, open_season, refusal, server_settings, sign_up }

fn with_server(scene: fn()) { scenarios.run(main, settings: server_settings, scene) }

test "only a manager gives roles, and never their own" with scenarios {
  with_server(() => {
    (meg, ann, bo) = (log_in("meg"), sign_up("ann"), sign_up("bo"))
    expect refusal(give_role(ann.client, bo, "counter")) == "403 no_role"
    expect give_role(meg.client, ann, "biologist").text_at("role") == "biologist"
    expect refusal(give_role(ann.client, bo, "counter")) == "403 wrong_role"
    expect refusal(give_role(meg.client, meg, "biologist")) == "403 own_role"
    expect meg.client.put("/people/{ann.id}", "\{}").status() == 400
    expect meg.client.put("/people/nobody", `{"role":"counter"}`).status() == 404
    expect ann.client.get("/people").int_at("people.size") == 2
  })
}

test "a dismissed manager stays dismissed after a restart" with scenarios {
  with_server(() => {
    meg = log_in("meg")
    ann = hire(meg.client, "ann", "manager")
    expect ann.client.put("/people/{meg.id}", `{"role":null}`).status() == 200
    kill()
    start([])
    expect refusal(give_role(meg.client, ann, "counter")) == "403 no_role"
  })
}

// Everyone works at one ladder, so the two "customers" of these tests share everything.
fn set_up_customer(name: Str) -> Customer {
  meg = log_in("meg").client
  (manager, counter) = (hire(meg, name, "manager").client, hire(meg, "{name}-c", "counter").client)
  expect open_season(manager, name).status() == 201
  stranger = sign_up("{name}-s").client
  Customer {
    people: [manager, counter, stranger],
    refused: [
      (counter, "PUT /people/*"),
      (counter, "POST /seasons"),
      (stranger, "/* except /join /login /logout /healthz"),
    ],
  }
}

test "each route refuses the roles that it should" with scenarios {
  set_time_limit(5m)
  access_test.run(with_server, set_up_customer, [:shared("/*")])
}

// This fails if a generated request breaks a rule in state.stet, causes a panic or gets a 500.
test "no sequence of requests breaks a rule" (seed: request_search.Seed) with scenarios {
  request_search.run(with_server, seed, set_up_customer)
}
