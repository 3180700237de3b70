// The route by which a biologist rules on a difference or an estimate.
import error
import json { Json }
import time { Date }
import server/http { Request, Response, SignedIn }
import server/verbs { Verbs }
import ./access
import ./hours
import ./place
import ./season { HourOfDay, Name }
import ./state { database, Reason }
import ./wire { SentFigures }

pub fn add_routes(edit router: http.Router<Text>) {
  router.write("POST /seasons/:name/hours/:date/:hour/ruling", make_ruling)
}

// A ruling always gives its figures. If it could just say "accept", a neighbor's count that came in
// meanwhile would have it accept an estimate that the biologist never saw.
data NewRuling is Json { observed: SentFigures?, estimated: SentFigures?, reason: Reason }

fn make_ruling(
  caller: SignedIn<Text>,
  request: Request,
  name: Name,
  date: Date,
  hour: HourOfDay,
  new: NewRuling,
) -> Response {
  database.write(request, caller, (state, tx) => {
    access.permit(state, tx.user_id, :rule)
    at = place.find_open_hour(state, name, date, hour, tx.now)
    value = wire.read_value(at.season, new.observed, new.estimated)
    next = state.hour(name, at.index).after_ruling(value) catch refusal {
      fail match refusal {
        :not_observed => error.conflict("A gap can only be estimated.", code: "not_observed")
        :nothing_to_rule => error.conflict("That hour isn't in doubt.", code: "nothing_to_rule")
      }
    }

    state.record(tx, name, at.index, next, new.reason)
    hours.receipt(at, next)
  })
}
