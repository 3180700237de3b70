// The routes by which counters report each hour.
import error
import json { Json }
import time { Date }
import server/http { Request, Response, SignedIn }
import server/saved_state { Tx }
import server/verbs { Verbs }
import ./access
import ./hour { Cause, Count, Hour, Water }
import ./hours
import ./place { Place }
import ./season { HourOfDay, Name }
import ./state { database, Reason, State }
import ./wire { SentPassage }

pub fn add_routes(edit router: http.Router<Text>) {
  router.write("POST /seasons/:name/hours/:date/:hour/count", report_count)
  router.write("POST /seasons/:name/hours/:date/:hour/gap", report_gap)
}

data NewCount is Json { water: Water, fish: Map<Name, SentPassage>, reason: Reason? }

fn report_count(
  caller: SignedIn<Text>,
  request: Request,
  name: Name,
  date: Date,
  hour: HourOfDay,
  new: NewCount,
) -> Response {
  database.write(request, caller, (state, tx) => {
    access.permit(state, tx.user_id, :count)
    at = place.find_open_hour(state, name, date, hour, tx.now)
    count = Count { water: new.water, fish: wire.read_passages(at.season, new.fish) }
    report(edit state, tx, at, :counted(count), new.reason)
  })
}

data NewGap is Json { cause: Cause, reason: Reason? }

fn report_gap(
  caller: SignedIn<Text>,
  request: Request,
  name: Name,
  date: Date,
  hour: HourOfDay,
  new: NewGap,
) -> Response {
  database.write(request, caller, (state, tx) => {
    access.permit(state, tx.user_id, :count)
    at = place.find_open_hour(state, name, date, hour, tx.now)
    report(edit state, tx, at, :gap(new.cause), new.reason)
  })
}

fn report(edit state: State, tx: Tx, at: Place, next: Hour, reason: Reason?) -> Response {
  match state.hour(at.name, at.index) {
    :missing | :gap(_) => {}

    // Asking for a reason keeps two counters from overwriting each other by accident.
    :counted(_) => if reason is none {
      fail error.conflict("That hour is counted. Give a reason to correct it.", code: "counted")
    }

    // A count that turns up late is better than any estimate.
    :filled(_) => if next is not :counted(_) {
      fail error.conflict("That gap has been ruled on.", code: "ruled")
    }

    :selected(_) | :reread(_, _) | :ruled(_) | :amended(_, _) =>
      fail error.conflict("That hour has gone for review.", code: "in_review")
  }

  state.record(tx, at.name, at.index, next, reason)
  hours.receipt(at, next.status())
}
