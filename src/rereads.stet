// The routes that select hours for a second reader, and take the second reading.
import error
import json { Json }
import time { Date }
import server/http { Request, Response, SignedIn }
import server/verbs { Verbs }
import ./access
import ./hour { Hour, Water }
import ./hours
import ./place
import ./priority { Candidate, Stake }
import ./season { HourOfDay, hours_per_day, Name, Season, Week, week_of }
import ./state { database, State }
import ./wire { SentPassage }

pub fn add_routes(edit router: http.Router<Text>) {
  router.write("POST /seasons/:name/selections", select_hours)
  router.read("GET /seasons/:name/rereads", show_queue)
  router.write("POST /seasons/:name/hours/:date/:hour/reread", report_reread)
}

// Reviewers see this, so it mustn't have any fish in it.
data Task { date: Date, hour: Int, water: Water, stake: Stake }
data TaskList is Json { hours: List<Task> }

fn task_list(season: Season, candidates: [Candidate]) -> TaskList {
  tasks = candidates.map(candidate => Task {
    date: season.date_of(candidate.index),
    hour: candidate.index % hours_per_day,
    water: candidate.water,
    stake: candidate.priority.stake,
  })

  TaskList { hours: tasks }
}

type BatchSize = Int where 1 <= it <= 1_000
data NewSelection is Json { hours: BatchSize, week: Week? }

fn choose(
  state: State,
  name: Name,
  season: Season,
  new: NewSelection,
  now: Moment,
) -> List<Candidate> {
  if new.week is some(week) {
    _ = place.find_week(state, name, week)
    place.check_uncertified(state, name, week)
  }

  var chosen = priority.ranked(state.sheet(name, season, now)).filter(candidate => {
    week = week_of(candidate.index)
    is_wanted = new.week is none or new.week == week
    is_wanted and not candidate.is_selected and not state.is_certified(name, week)
  })

  chosen.truncate(new.hours)
  chosen
}

fn select_hours(
  caller: SignedIn<Text>,
  request: Request,
  name: Name,
  new: NewSelection,
) -> Response {
  database.write(request, caller, (state, tx) => {
    access.permit(state, tx.user_id, :select)
    season = place.find_season(state, name)
    chosen = choose(state, name, season, new, tx.now)
    state.select_all(tx, name, chosen)
    http.json_of(200, task_list(season, chosen))
  })
}

// The order follows the totals as they are now, and not as they were at the selection.
fn show_queue(caller: SignedIn<Text>, request: Request, name: Name) -> TaskList {
  now = Clock.now()
  database.read(request, state => {
    access.permit(state, caller.id, :see_plans)
    season = place.find_season(state, name)
    ranked = priority.ranked(state.sheet(name, season, now))
    task_list(season, ranked.filter(candidate => candidate.is_selected))
  })
}

data NewReread is Json { fish: Map<Name, SentPassage> }

fn report_reread(
  caller: SignedIn<Text>,
  request: Request,
  name: Name,
  date: Date,
  hour: HourOfDay,
  new: NewReread,
) -> Response {
  database.write(request, caller, (state, tx) => {
    access.permit(state, tx.user_id, :reread)
    at = place.find_open_hour(state, name, date, hour, tx.now)
    :selected(first) = state.hour(name, at.index)
      else fail error.conflict("That hour isn't waiting for a second reader.", code: "not_selected")

    // A counter may have become a reviewer since.
    if state.has_counted(tx.user_id, name, at.index) {
      fail error.forbidden("Nobody rereads their own count.", code: "own_count")
    }

    next = Hour.reread(first, wire.read_passages(at.season, new.fish))
    state.record(tx, name, at.index, next, none)
    hours.receipt(at, next)
  })
}
