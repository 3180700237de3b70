// The routes that show hours.
import error
import json { Json }
import time { Date }
import server/http { Request, Response, SignedIn }
import server/verbs { Verbs }
import ./access
import ./audit { Audit, AuditStatus }
import ./hour { Amended, Cause, Hour, Status, Water }
import ./place { Place }
import ./season { HourIndex, HourOfDay, hours_per_day, Name, Season, Week }
import ./sheet { Sheet }
import ./state { AuditEntry, database, Entry, Signature, State }
import ./wire { FishView }

pub fn add_routes(edit router: http.Router<Text>) {
  router.read("GET /seasons/:name/weeks/:week/hours", show_week)
  router.read("GET /seasons/:name/hours/:date/:hour", show_hour)
  router.read("GET /seasons/:name/hours/:date/:hour/history", show_history)
}

data Receipt is Json { date: Date, hour: Int, status: Status }

// The reply to a change of an hour.
pub fn receipt(at: Place, status: Status) -> Response {
  date = at.season.date_of(at.index)
  http.json_of(201, Receipt { date, hour: at.index % hours_per_day, status })
}

data HourView is Json {
  date: Date,
  hour: Int,
  status: Status,
  audit: AuditStatus?,
  revision: Int,
  observed: Map<Name, FishView>?,
  estimated: Map<Name, FishView>?,
  estimated_from: List<Date>?,
}

fn hour_view(state: State, name: Name, sheet: Sheet, index: HourIndex) -> HourView {
  require index < sheet.rows.size
  claim result.revision == state.hour_revision(name, sheet.season, index)
  claim wire.shows_fish(result.observed, :observed, sheet.season, sheet.rows[index].value)
  claim wire.shows_fish(result.estimated, :estimated, sheet.season, sheet.rows[index].value)

  (season, row) = (sheet.season, sheet.rows[index])
  days = row.neighbors.map(neighbor => season.date_of(neighbor))
  HourView {
    date: season.date_of(index),
    hour: index % hours_per_day,
    status: row.status(),
    audit: state.audit(name, index).map(audit => audit.status()),
    revision: state.hour_revision(name, season, index),
    observed: wire.show_if(:observed, season, row.value),
    estimated: wire.show_if(:estimated, season, row.value),
    estimated_from: if row.is_gap() and not days.is_empty() { days } else { none },
  }
}

fn show_hour(
  caller: SignedIn<Text>,
  request: Request,
  name: Name,
  date: Date,
  hour: HourOfDay,
) -> HourView {
  now = Clock.now()
  database.read(request, state => {
    access.permit(state, caller.id, :see_counts)
    at = place.find_hour(state, name, date, hour)
    sheet = state.sheet(name, at.season, now)
    if at.index >= sheet.rows.size { fail error.not_found("That hour isn't over yet.") }
    hour_view(state, name, sheet, at.index)
  })
}

data HourList is Json { hours: List<HourView> }

fn show_week(caller: SignedIn<Text>, request: Request, name: Name, week: Week) -> HourList {
  now = Clock.now()
  database.read(request, state => {
    access.permit(state, caller.id, :see_counts)
    sheet = state.sheet(name, place.find_week(state, name, week), now)
    (start, end) = sheet.span(week)
    HourList { hours: List.filled_by(end - start, i => hour_view(state, name, sheet, start + i)) }
  })
}

// An audit's steps are shown in the words for any second reading, but it can also be withdrawn.
type AuditStep = selected | agreed | disputed | withdrawn

table audit_step(audit: Audit?) -> AuditStep {
  some(:waiting)     => :selected
  some(:agreed(_))   => :agreed
  some(:disputed(_)) => :disputed
  none               => :withdrawn
}

data EntryView is Json {
  status: Text,  // the name of a Status, or of an AuditStep
  by: Signature,
  reason: Text?,
  audit: Bool? = none,
  amendment: Text? = none,
  cause: Cause? = none,
  water: Water? = none,
  observed: Map<Name, FishView>? = none,
  estimated: Map<Name, FishView>? = none,
}

// Shows only what this entry added to the hour.
fn entry_view(season: Season, entry: Entry) -> EntryView {
  claim if entry.hour is :missing | :gap(_) | :filled(_) { result.observed is none }
  claim if entry.hour is :ruled(value) | :amended(_, Amended { value, .. }) {
    wire.shows_fish(result.observed, :observed, season, value)
      and wire.shows_fish(result.estimated, :estimated, season, value)
  }

  view = EntryView { status: entry.hour.status().name, by: entry.by, reason: entry.reason }
  match entry.hour {
    :missing | :selected(_) => view
    :reread(_, second) => EntryView { ..view, observed: wire.show_passages(season, second) }
    :filled(_) | :ruled(_) | :amended(_, _) => {
      value = entry.hour.value(season.margins)
      EntryView {
        ..view,
        amendment: if entry.hour is :amended(id, _) { id } else { none },
        observed: wire.show_if(:observed, season, value),
        estimated: wire.show_if(:estimated, season, value),
      }
    }
    :gap(cause) => EntryView { ..view, cause }
    :counted(count) => EntryView {
      ..view,
      water: count.water,
      observed: wire.show_passages(season, count.fish),
    }
  }
}

fn audit_entry_view(season: Season, entry: AuditEntry) -> EntryView {
  EntryView {
    status: audit_step(entry.audit).name,
    by: entry.by,
    reason: entry.reason,
    audit: true,
    observed: entry.audit?.reading().map(reading => wire.show_passages(season, reading.fish)),
  }
}

data History is Json { entries: List<EntryView> }

fn show_history(
  caller: SignedIn<Text>,
  request: Request,
  name: Name,
  date: Date,
  hour: HourOfDay,
) -> History {
  database.read(request, state => {
    access.permit(state, caller.id, :see_counts)
    at = place.find_hour(state, name, date, hour)
    entries = state.entries(name, at.index)
    steps = entries.map(entry => entry_view(at.season, entry))
    audit_steps =
      state.audit_entries(name, at.index).map(entry => audit_entry_view(at.season, entry))

    // An hour is only audited after its week is certified, and before it's first amended.
    split = entries.find_where(entry => entry.hour is :amended(_, _)) else steps.size
    History { entries: steps[..split] + audit_steps + steps[split..] }
  })
}
