// These tests break each rule in `State.rules` on purpose. The routes never do, so nothing else
// would notice if a rule were weakened or removed.

import time { Date }
import ./season { Species }

// Each role has one person, whose id is the role's name. There's a season called "run".
fn with_team() -> State {
  var state = State {}
  for role in Role.all {
    state.people.put(role.name, Person { name: role.name, role })
  }

  day = Date.of(2027, 2, 1) else panic("that's a date")
  species: List<Species> = [Species { name: "coho", target: 100 }]
  state.seasons.put("run", Season { first_day: day, last_day: day, species })
  state
}

fn is_allowed(before: State, user_id: Str, make_edit: fn(edit State)) -> Bool {
  var after = copy before, tx = saved_state.fake_tx(user_id, Moment.epoch())
  make_edit(edit after)
  saved_state.run_rules(before, after, edit tx)
  tx.broken_rule is none
}

test "a role is given by another person, who is a manager" {
  (user, id) = (each("counter", "biologist", "manager", "stranger"), each("manager", "stranger"))
  person = Person { name: "someone", role: :biologist }
  expect is_allowed(with_team(), user, state => state.people.put(id, person))
    == (user == "manager" and id == "stranger")
}

test "a season never changes" {
  expect not is_allowed(with_team(), "manager", state => state.seasons.remove("run"))
  expect not is_allowed(with_team(), "manager", state => {
    _ = state.seasons.update("run", season => season.utc_offset_minutes = 60)
  })
}
