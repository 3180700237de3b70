// The route that shows a season's totals against its targets.
import json { Json }
import server/http { Request, SignedIn }
import server/verbs { Verbs }
import ./access
import ./place
import ./season { Name }
import ./state { database }
import ./total { Outcome }
import ./wire { TotalView }

pub fn add_routes(edit router: http.Router<Text>) { router.read("GET /seasons/:name/totals", show) }

data TargetView { target: Int, outcome: Outcome }

data SeasonTotals is Json {
  is_final: Bool,  // Every week is certified.
  hours_without_estimate: Int,
  hours_to_come: Int,
  totals: Map<Name, TotalView>,
  targets: Map<Name, TargetView>,
}

fn show(caller: SignedIn<Text>, request: Request, name: Name) -> SeasonTotals {
  now = Clock.now()
  database.read(request, state => {
    access.permit(state, caller.id, :see_counts)
    season = place.find_season(state, name)
    sheet = state.sheet(name, season, now)
    (totals, is_complete) = (sheet.season_totals(), sheet.is_complete())

    var targets = Map<Name, TargetView>()
    for i, species in season.species {
      target = species.target else continue
      targets[species.name] = TargetView { target, outcome: totals[i].outcome(target, is_complete) }
    }

    SeasonTotals {
      is_final: state.certificates.count_under(name) == season.week_count(),
      hours_without_estimate: sheet.rows.count(row => row.value is none),
      hours_to_come: season.hour_count() - sheet.rows.size,
      totals: wire.show_totals(season, totals),
      targets,
    }
  })
}
