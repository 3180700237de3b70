// The routes that show hours.
import json { Json }
import time { Date }
import server/http { Request, Response, SignedIn }
import server/verbs { Verbs }
import ./access
import ./hour { Cause, Hour, Status, Water }
import ./place { Place }
import ./season { HourOfDay, hours_per_day, Name, Season }
import ./state { database, Entry, Signature }
import ./wire { FishView }

pub fn add_routes(edit router: http.Router<Text>) {
  router.read("GET /seasons/:name/hours/:date/:hour/history", show_history)
}

data Receipt is Json { date: Date, hour: Int, status: Status }

// The reply to a change of an hour.
pub fn receipt(at: Place, hour: Hour) -> Response {
  date = at.season.date_of(at.index)
  http.json_of(201, Receipt { date, hour: at.index % hours_per_day, status: hour.status() })
}

data EntryView is Json {
  status: Status,
  by: Signature,
  reason: Text?,
  cause: Cause? = none,
  water: Water? = none,
  observed: Map<Name, FishView>? = none,
}

// Shows only what this entry added to the hour.
fn entry_view(season: Season, entry: Entry) -> EntryView {
  view = EntryView { status: entry.hour.status(), by: entry.by, reason: entry.reason }
  match entry.hour {
    :missing => view
    :gap(cause) => EntryView { ..view, cause }
    :counted(count) => EntryView {
      ..view,
      water: count.water,
      observed: wire.show_passages(season, count.fish),
    }
  }
}

data History is Json { entries: List<EntryView> }

fn show_history(
  caller: SignedIn<Text>,
  request: Request,
  name: Name,
  date: Date,
  hour: HourOfDay,
) -> History {
  database.read(request, state => {
    access.permit(state, caller.id, :see_counts)
    at = place.find_hour(state, name, date, hour)
    History { entries: state.entries(name, at.index).map(entry => entry_view(at.season, entry)) }
  })
}
