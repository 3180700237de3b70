// The route that shows a season's totals against its targets.
import json { Json }
import time
import server/http { Request, SignedIn }
import server/verbs { Verbs }
import ./access
import ./fish { Part }
import ./place
import ./season { HourIndex, Name, Season, Species }
import ./settle
import ./sheet { recorded, Sheet }
import ./state { database, State }
import ./total { Outcome, Total }
import ./wire { TotalView }

pub fn add_routes(edit router: http.Router<Text>) { router.read("GET /seasons/:name/totals", show) }

data TargetView { target: Int, outcome: Outcome, rereads_to_settle: Int? }

data SeasonTotals is Json {
  is_final: Bool,  // Every week is certified, and has no outdated estimate or open audit.
  hours_without_estimate: Int,
  hours_to_come: Int,
  totals: Map<Name, TotalView>,
  targets: Map<Name, TargetView>,
}

fn show(caller: SignedIn<Text>, request: Request, name: Name) -> SeasonTotals {
  now = Clock.now()
  database.read(request, state => {
    access.permit(state, caller.id, :see_counts)
    season_totals(state, name, place.find_season(state, name), now)
  })
}

fn season_totals(state: State, name: Name, season: Season, now: Moment) -> SeasonTotals {
  spec hours = state.hours_so_far(name, season, now)
  spec made = Sheet(season, hours, state.certified_weeks(name))

  // Each number is what the stored hours add, with estimates for their gaps and reopened rulings.
  claim every i, species in season.species {
    result.totals.get(species.name) is some(shown)
      and shown.observed.has_exact_net()
      and shown.estimated.has_exact_net()
      and every part: Part {
        shown.part(part)
          == recorded(season, hours, i, part) - made.reopened(i, part) + made.guessed(i, part)
      }
  }

  claim every species in season.species {
    result.totals.get(species.name) is some(shown)
      and shown.low.units <= 100 * (shown.observed.net + shown.estimated.net) <= shown.high.units
  }

  // No gap's estimate is among the observed fish.
  claim every i, species in season.species {
    result.totals.get(species.name) is some(shown)
      and shown.part(:observed_up) == recorded(season, hours, i, :observed_up)
      and shown.part(:observed_down) == recorded(season, hours, i, :observed_down)
  }

  claim result.hours_to_come == season.hour_count() - hours.size
  claim result.hours_without_estimate == made.rows.count(row => row.value is none)
  claim if result.is_final {
    every row in made.rows { not row.is_outdated }
  }

  claim if result.is_final {
    every index: HourIndex { state.audits.row((name, index)) is none | some(:agreed(_)) }
  }

  // Each target is judged by its own species' total, as that's shown.
  claim every species in season.species {
    if species.target is some(target) {
      result.targets.get(species.name) is some(verdict)
        and result.totals.get(species.name) is some(shown)
        and verdict.target == target
        and (verdict.outcome is :met) == (shown.low.units >= 100 * target)
        and (verdict.outcome is :missed)
          == (result.hours_to_come == 0
            and result.hours_without_estimate == 0
            and shown.high.units < 100 * target)
    } else {
      not result.targets.has(species.name)
    }
  }

  // However the last day has moved, no hour up to it could still bring fish that nobody allowed
  // for.
  claim every species in season.species {
    if result.targets.get(species.name)?.outcome == :missed {
      every index in 0..24 * (time.days_between(season.first_day, season.last_day) + 1) {
        made.rows.get(index) is some(row) and row.value is not none
      }
    }
  }

  sheet = state.sheet(name, season, now)
  totals = sheet.season_totals()
  prove every i, total in totals {
    every part: Part {
      total.part(part)
        == recorded(season, hours, i, part) - sheet.reopened(i, part) + sheet.guessed(i, part)
    }
  }

  SeasonTotals {
    is_final: state.certificates.count_under(name) == season.week_count()
      and not sheet.rows.any(row => row.is_outdated)
      and not state.has_open_audit(name),
    hours_without_estimate: sheet.rows.count(row => row.value is none),
    hours_to_come: season.hour_count() - sheet.rows.size,
    totals: wire.show_totals(season, totals),
    targets: judge(sheet, totals),
  }
}

fn judge(sheet: Sheet, totals: [Total]) -> Map<Name, TargetView> {
  proved require totals.size == sheet.season.species.size
  claim every i, species in sheet.season.species {
    is_judged(result.get(species.name), species, totals[i], sheet.is_complete())
  }

  is_complete = sheet.is_complete()
  var targets = Map<Name, TargetView>()
  for i, species in sheet.season.species {
    invariant every j, other in sheet.season.species {
      if j < i {
        is_judged(targets.get(other.name), other, totals[j], is_complete)
      } else {
        not targets.has(other.name)
      }
    }

    target = species.target else continue
    outcome = totals[i].outcome(target, is_complete)
    rereads_to_settle = if outcome is :undecided {
      settle.rereads_needed(sheet, i, totals[i], target)
    } else {
      none
    }

    targets[species.name] = TargetView { target, outcome, rereads_to_settle }
  }

  targets
}

spec fn is_judged(view: TargetView?, species: Species, total: Total, is_complete: Bool) -> Bool {
  target = species.target else return view is none
  view is some(shown)
    and shown.target == target
    and shown.outcome == total.outcome(target, is_complete)
    and (shown.outcome is :undecided or shown.rereads_to_settle is none)
}
