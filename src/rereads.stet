// The routes that select hours for a second reader.
import json { Json }
import time { Date }
import server/http { Request, Response, SignedIn }
import server/verbs { Verbs }
import ./access
import ./hour { Water }
import ./place
import ./priority { Candidate, Stake }
import ./season { hours_per_day, Name, Season, Week, week_of }
import ./state { database }

pub fn add_routes(edit router: http.Router<Text>) {
  router.write("POST /seasons/:name/selections", select_hours)
  router.read("GET /seasons/:name/rereads", show_queue)
}

// Reviewers see this, so it mustn't have any fish in it.
data Task { date: Date, hour: Int, water: Water, stake: Stake }
data TaskList is Json { hours: List<Task> }

fn task_list(season: Season, candidates: [Candidate]) -> TaskList {
  hours = candidates.map(candidate => Task {
    date: season.date_of(candidate.index),
    hour: candidate.index % hours_per_day,
    water: candidate.water,
    stake: candidate.priority.stake,
  })

  TaskList { hours }
}

type BatchSize = Int where 1 <= it <= 1_000
data NewSelection is Json { hours: BatchSize, week: Week? }

fn select_hours(
  caller: SignedIn<Text>,
  request: Request,
  name: Name,
  new: NewSelection,
) -> Response {
  database.write(request, caller, (state, tx) => {
    access.permit(state, tx.user_id, :select)
    season = if new.week is some(week) {
      place.find_week(state, name, week)
    } else {
      place.find_season(state, name)
    }

    var chosen = priority.ranked(state.sheet(name, season, tx.now)).filter(candidate => {
      not candidate.is_selected and (new.week is none or new.week == week_of(candidate.index))
    })

    chosen.truncate(new.hours)
    for candidate in chosen {
      :counted(count) = state.hour(name, candidate.index) else panic("a candidate is counted")
      state.record(tx, name, candidate.index, :selected(count), "{candidate.priority.stake}")
    }

    http.json_of(200, task_list(season, chosen))
  })
}

// The order follows the totals as they are now, and not as they were at the selection.
fn show_queue(caller: SignedIn<Text>, request: Request, name: Name) -> TaskList {
  now = Clock.now()
  database.read(request, state => {
    access.permit(state, caller.id, :see_plans)
    season = place.find_season(state, name)
    ranked = priority.ranked(state.sheet(name, season, now))
    task_list(season, ranked.filter(candidate => candidate.is_selected))
  })
}
