// The stored data, and the rules that every change has to follow.
import json { Json }
import server/saved_state { Tx }
import server/store
import ./season { Name, Season }

// A reviewer is the spec's second reader.
pub type Role = counter | reviewer | biologist | manager
pub Role is Json

// Someone who has left the team has no role.
pub data Person { name: Text, role: Role? }

pub type State {
  pub people: store.Table<Text, Person> = store.Table(),  // by account id
  pub seasons: store.Table<Name, Season> = store.Table(),
}

pub State is store.Tables

pub const database = saved_state.Database<State>.new()

pub fn State.role_of(self, id: Str) -> Role? { (try @people.get(id)).role }

pub State is saved_state.Stored {
  keeps_members = true

  // This runs after every change. If a rule is broken, nothing is saved.
  fn rules(before: State, after: State, edit tx: Tx) {
    // A new table won't compile until it's listed here.
    State { people, seasons } = after
    role = before.role_of(tx.user_id)

    // Only an account that the operator names in MANAGER_NAME has a `tx.role` above 0.
    roles_are_given = people.all_changes(before.people, (id, earlier, _) => {
      if id == tx.user_id { earlier is none and tx.role > 0 } else { role == :manager }
    })

    tx.guard_rule("a role is given by another person, who is a manager", roles_are_given)

    // Otherwise a target or a margin could be moved under a certified week.
    tx.guard_rule("a season never changes", seasons.all_old_rows(before.seasons, _ => false))
  }
}
