// The routes that move a season's last day, and show how it has moved.
import error
import json { Json }
import time { Date }
import server/http { Request, Response, SignedIn }
import server/saved_state { Tx }
import server/verbs { Verbs }
import ./access
import ./place
import ./season { Name, Season }
import ./state { database, Move, Reason, State }

pub fn add_routes(edit router: http.Router<Text>) {
  router.write("POST /seasons/:name/last_day", move)
  router.read("GET /seasons/:name/last_day", show)
}

data LastDayView is Json { last_day: Date, changes: List<Move> }

fn view(state: State, name: Name) -> LastDayView {
  LastDayView {
    last_day: place.find_season(state, name).last_day,
    changes: state.moves.all().under(name).values(),
  }
}

fn show(caller: SignedIn<Text>, request: Request, name: Name) -> LastDayView {
  database.read(request, state => {
    access.permit(state, caller.id, :see_counts)
    view(state, name)
  })
}

data NewLastDay is Json { last_day: Date, reason: Reason }

fn move(caller: SignedIn<Text>, request: Request, name: Name, new: NewLastDay) -> Response {
  database.write(request, caller, (state, tx) => {
    access.permit(state, tx.user_id, :move_last_day)
    make_move(edit state, tx, name, new)
    http.json_of(200, view(state, name))
  })
}

fn make_move(edit state: State, tx: Tx, name: Name, new: NewLastDay) {
  claim if fails or (old state).seasons.row(name)?.last_day == new.last_day {
    identical(state, old state)
  }

  claim if succeeds { state.seasons.row(name)?.last_day == new.last_day }
  claim state.differs_only_in_plans_of(old state, name)
  claim every key: (Name, Int) {
    identical(state.moves.row(key), (old state).moves.row(key))
      or state.moves.row(key)?.reason == new.reason
  }

  season = place.find_season(state, name)
  if new.last_day == season.last_day { return }
  moved = error.check_field(
    "last_day",
    season.ending_on(new.last_day),
    "must make the season last 1 to 366 days",
  )

  check_movable(state, name, season, moved)
  by = state.signature(tx)
  change = Move { from: season.last_day, to: moved.last_day, reason: new.reason, by }
  state.moves.insert((name, state.moves.count_under(name)), change)
  state.seasons.put(name, moved)
}

fn check_movable(state: State, name: Name, season: Season, moved: Season) {
  // An earlier day can shorten a certified week, and a later one can lengthen a short last week.
  if not state.keeps_certified_weeks(name, season, moved) {
    fail error.conflict("That would change the days of a certified week.", code: "certified")
  }

  if not state.has_records_within(name, moved) {
    fail error.conflict("An hour after that day has a count, a gap or a ruling.", code: "recorded")
  }
}
