// The routes that send certified hours to a second reader, or call them back. rereads.stet takes
// the readings.
import json { Json }
import server/http { Request, Response, SignedIn }
import server/verbs { Verbs }
import ./access
import ./place
import ./priority { Candidate }
import ./rereads { NewSelection, task_list, TaskList }
import ./season { HourIndex, Name, Season, Week, week_of }
import ./state { database, Reason, State }

pub fn add_routes(edit router: http.Router<Text>) {
  router.write("POST /seasons/:name/audits", select_hours)
  router.write("POST /seasons/:name/audits/withdrawal", withdraw)
}

// Whether an audit of this week, or of any, may take the hour.
spec fn is_open(state: State, name: Name, week: Week?, candidate: Candidate) -> Bool {
  its_week = week_of(candidate.index)
  not candidate.is_selected
    and (week else its_week) == its_week
    and state.certificates.row((name, its_week)) is not none
    and state.audits.row((name, candidate.index)) is none
}

fn choose(
  state: State,
  name: Name,
  season: Season,
  new: NewSelection,
  now: Moment,
) -> List<Candidate> {
  spec open = priority.ranked(state.sheet(name, season, now))
    .filter(candidate => is_open(state, name, new.week, candidate))
  claim if succeeds { result == open[..min(new.hours, open.size)] }

  if new.week is some(week) {
    _ = place.find_week(state, name, week)
    _ = place.find_certificate(state, name, week)
  }

  var chosen = priority.ranked(state.sheet(name, season, now)).filter(candidate => {
    week = week_of(candidate.index)
    (new.week is none or new.week == week)
      and not candidate.is_selected
      and state.is_certified(name, week)
      and state.audit(name, candidate.index) is none
  })

  chosen.truncate(new.hours)
  chosen
}

fn select_hours(
  caller: SignedIn<Text>,
  request: Request,
  name: Name,
  new: NewSelection,
) -> Response {
  database.write(request, caller, (state, tx) => {
    access.permit(state, tx.user_id, :audit)
    season = place.find_season(state, name)
    chosen = choose(state, name, season, new, tx.now)
    state.audit_all(tx, name, chosen)
    http.json_of(200, task_list(season, chosen))
  })
}

data Withdrawal is Json { reason: Reason }
data Withdrawn is Json { withdrawn: Int }

fn withdraw(caller: SignedIn<Text>, request: Request, name: Name, sent: Withdrawal) -> Response {
  database.write(request, caller, (state, tx) => {
    access.permit(state, tx.user_id, :withdraw_audits)
    withdrawn = state.withdraw_audits(tx, name, place.find_season(state, name), sent.reason)
    http.json_of(200, Withdrawn { withdrawn })
  })
}
