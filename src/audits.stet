// The routes that send certified hours to a second reader, or call them back. rereads.stet chooses
// the hours, and takes the readings.
import json { Json }
import server/http { Request, Response, SignedIn }
import server/verbs { Verbs }
import ./access
import ./place
import ./rereads { choose, NewSelection, task_list }
import ./season { Name }
import ./state { database, Reason }

pub fn add_routes(edit router: http.Router<Text>) {
  router.write("POST /seasons/:name/audits", select_hours)
  router.write("POST /seasons/:name/audits/withdrawal", withdraw)
}

fn select_hours(
  caller: SignedIn<Text>,
  request: Request,
  name: Name,
  new: NewSelection,
) -> Response {
  database.write(request, caller, (state, tx) => {
    access.permit(state, tx.user_id, :audit)
    season = place.find_season(state, name)
    chosen = choose(state, name, season, :audit, new, tx.now)
    state.audit_all(tx, name, chosen)
    http.json_of(200, task_list(season, chosen))
  })
}

data Withdrawal is Json { reason: Reason }
data Withdrawn is Json { withdrawn: Int }

fn withdraw(caller: SignedIn<Text>, request: Request, name: Name, sent: Withdrawal) -> Response {
  database.write(request, caller, (state, tx) => {
    access.permit(state, tx.user_id, :withdraw_audits)
    withdrawn = state.withdraw_audits(tx, name, place.find_season(state, name), sent.reason)
    http.json_of(200, Withdrawn { withdrawn })
  })
}
