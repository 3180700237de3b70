// The routes that open and list seasons.
import error
import format { Flat }
import json { Json }
import server/http { Created, Reply, Request, Response, SignedIn }
import server/verbs { Verbs }
import ./access
import ./season { Name, Season }
import ./state { database }

pub fn add_routes(edit router: http.Router<Text>) {
  // allow(mass-assignment): the manager chooses every setting of a season.
  router.write("POST /seasons", open)
  router.read("GET /seasons", list)
}

data NamedSeason is Json { name: Name, settings: Flat<Season> }

fn open(caller: SignedIn<Text>, request: Request, new: NamedSeason) -> Response {
  database.write(request, caller, (state, tx) => {
    access.permit(state, tx.user_id, :open_season)
    if state.seasons.has(new.name) { fail error.conflict("That name is in use.", code: "taken") }
    state.seasons.insert(new.name, new.settings.value)
    Created(copy new).respond()
  })
}

data SeasonList is Json { seasons: List<NamedSeason> }

fn list(caller: SignedIn<Text>, request: Request) -> SeasonList {
  database.read(request, state => {
    access.permit(state, caller.id, :see_plans)
    seasons = state.seasons.all()
      .map(row => NamedSeason { name: row.key(), settings: Flat { value: row.value() } })
    SeasonList { seasons }
  })
}
