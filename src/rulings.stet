// The route by which a biologist rules on a difference or an estimate.
import error
import json { Json }
import time { Date }
import server/http { Request, Response, SignedIn }
import server/saved_state { Tx }
import server/verbs { Verbs }
import ./access
import ./hours
import ./place { Place }
import ./season { HourOfDay, Name }
import ./state { database, Reason, State }
import ./wire { SentFigures }

pub fn add_routes(edit router: http.Router<Text>) {
  router.write("POST /seasons/:name/hours/:date/:hour/ruling", make_ruling)
}

// The biologist names the revision that they read, so they never rule on what they haven't seen.
data NewRuling is Json {
  revision: Int,
  observed: SentFigures?,
  estimated: SentFigures?,
  reason: Reason,
}

fn make_ruling(
  caller: SignedIn<Text>,
  request: Request,
  name: Name,
  date: Date,
  hour: HourOfDay,
  new: NewRuling,
) -> Response {
  database.write(request, caller, (state, tx) => {
    access.permit(state, tx.user_id, :rule)
    take_ruling(edit state, tx, place.find_open_hour(state, name, date, hour, tx.now), new)
  })
}

fn take_ruling(edit state: State, tx: Tx, at: Place, new: NewRuling) -> Response {
  claim if succeeds {
    new.revision == (old state).hour_revision(at.name, at.season, at.index)
  }

  claim if fails { identical(state, old state) }

  value = wire.read_value(at.season, new.observed, new.estimated)
  sources = state.sources(at.name, at.season, at.index, changes: [])
  next = state.hour(at.name, at.index).after_ruling(value, sources) catch refusal {
    fail match refusal {
      :not_observed => error.conflict("A gap can only be estimated.", code: "not_observed")
      :nothing_to_rule => error.conflict("That hour isn't in doubt.", code: "nothing_to_rule")
    }
  }

  if new.revision != state.hour_revision(at.name, at.season, at.index) {
    fail error.conflict(
      "The hour or its neighbors have changed since that revision.",
      code: "stale",
    )
  }

  state.record(tx, at.name, at.index, next, new.reason)
  hours.receipt(at, next.status())
}
