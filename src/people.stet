// The team, and each person's role in it.
import error
import json { Json }
import server/http { Request, Response, SignedIn }
import server/members
import server/saved_state { Draft }
import server/verbs { Verbs }
import ./access
import ./state { database, Person, Role }

pub fn add_routes(edit router: http.Router<Text>) {
  router.write("PUT /people/:id", set_role)
  router.read("GET /people", list)
}

// Each name is only used once, so a restart doesn't bring back a manager who was dismissed.
pub fn add_first_manager() {
  members.add_admin_from_env_with(
    "MANAGER_NAME",
    "MANAGER_PASSWORD",
    database,
    on_added: (Draft { state, tx }, member) => {
      state.people.insert(tx.user_id, Person { name: member.name, role: :manager })
    },
  )
}

data PersonView { id: Text, name: Text, role: Role? }
PersonView is Json { writes_null = true }

// The role has to be sent, and null takes it away.
data NewRole is Json { role: Role?? }

fn set_role(caller: SignedIn<Text>, request: Request, id: Str, new: NewRole) -> Response {
  database.write(request, caller, (state, tx) => {
    access.permit(state, tx.user_id, :manage_team)
    role = error.check_field("role", new.role, "is needed")

    // This also means that the team always has a manager.
    if id == tx.user_id {
      fail error.forbidden("Nobody sets their own role.", code: "own_role")
    }

    name = error.found(tx.members.get(id)).name
    state.people.put(id, Person { name, role })
    tx.withhold_stored_responses(id)
    http.json_of(200, PersonView { id, name, role })
  })
}

data PersonList is Json { people: List<PersonView> }

fn list(caller: SignedIn<Text>, request: Request) -> PersonList {
  database.read(request, state => {
    access.permit(state, caller.id, :see_plans)
    people = state.people.all()
      .to_list()
      .map(((id, person)) => { PersonView { id, name: person.name, role: person.role } })
    PersonList { people }
  })
}
