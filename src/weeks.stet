// The routes that show and certify weeks.
import error
import json { Json }
import time { Date }
import server/http { Request, Response, SignedIn }
import server/verbs { Verbs }
import ./access
import ./backlog { Backlog, decisive_to_select }
import ./place
import ./priority { Candidate }
import ./season { hours_per_day, Name, Season, Week }
import ./sheet { Sheet }
import ./state { Certificate, database, Signature, State }
import ./wire { TotalView }

pub fn add_routes(edit router: http.Router<Text>) {
  router.read("GET /seasons/:name/weeks", list)
  router.read("GET /seasons/:name/weeks/:week", show)
  router.write("POST /seasons/:name/weeks/:week/certification", certify)
}

type WeekStatus = not_over | in_review | ready | certified

data HourName { date: Date, hour: Int }

data AuditCounts { waiting: Int, agreed: Int, disputed: Int }

fn count_audits(state: State, name: Name, season: Season, week: Week) -> AuditCounts {
  audits = state.week_audits(name, season, week)
  AuditCounts {
    waiting: audits.count(audit => audit is :waiting),
    agreed: audits.count(audit => audit is :agreed(_)),
    disputed: audits.count(audit => audit is :disputed(_)),
  }
}

data WeekView is Json {
  week: Int,
  first_day: Date,
  last_day: Date,
  status: WeekStatus,
  revision: Int,
  backlog: Backlog?,
  certified_by: Signature?,
  last_amendment: Text?,
  outdated_estimates: List<HourName>?,
  audits: AuditCounts?,
  totals: Map<Name, TotalView>,
}

// `ranking` is the sheet's. It's only needed for a week that isn't certified.
fn week_view(state: State, name: Name, sheet: Sheet, ranking: [Candidate], week: Week) -> WeekView {
  // A certified week shows its certificate, whatever has happened around it.
  claim (result.status is :certified) == (state.certificates.row((name, week)) is not none)
  claim if state.certificates.row((name, week)) is some(certificate) {
    identical(result.totals, wire.show_totals(sheet.season, certificate.totals))
  } else {
    identical(result.totals, wire.show_totals(sheet.season, sheet.week_totals(week)))
  }

  season = sheet.season
  (start, end) = season.span(week)
  certificate = state.certificates.get((name, week))
  hours = sheet.week_rows(week).map(row => copy row.hour)
  outdated = sheet.outdated(week)
    .map(index => HourName { date: season.date_of(index), hour: index % hours_per_day })
  backlog =
    Backlog(hours, season.rereads_per_week, decisive_to_select(ranking, week), outdated.size)
  status: WeekStatus = if certificate is not none {
    :certified
  } else if sheet.rows.size < end {
    :not_over
  } else if backlog.is_clear() {
    :ready
  } else {
    :in_review
  }

  WeekView {
    week,
    first_day: season.date_of(start),
    last_day: season.date_of(end - 1),
    status,
    revision: state.revision(name, season, week),
    backlog: if certificate is none { backlog } else { none },
    certified_by: certificate?.by,
    last_amendment: certificate?.amendment,
    outdated_estimates: if certificate is none { none } else { outdated },
    audits: if certificate is none { none } else { count_audits(state, name, season, week) },
    totals: wire.show_totals(season, certificate?.totals else sheet.week_totals(week)),
  }
}

data WeekList is Json { weeks: List<WeekView> }

fn list(caller: SignedIn<Text>, request: Request, name: Name) -> WeekList {
  now = Clock.now()
  database.read(request, state => {
    access.permit(state, caller.id, :see_counts)
    sheet = state.sheet(name, place.find_season(state, name), now)
    ranking = priority.ranked(sheet)
    WeekList {
      weeks: List.filled_by(
        sheet.season.week_count(),
        i => week_view(state, name, sheet, ranking, i + 1),
      ),
    }
  })
}

fn show(caller: SignedIn<Text>, request: Request, name: Name, week: Week) -> WeekView {
  now = Clock.now()
  database.read(request, state => {
    access.permit(state, caller.id, :see_counts)
    sheet = state.sheet(name, place.find_week(state, name, week), now)
    ranking = if state.is_certified(name, week) {
      List<Candidate>()
    } else {
      priority.ranked(sheet)
    }

    week_view(state, name, sheet, ranking, week)
  })
}

// The manager names the revision that they read, so they never sign steps that they haven't seen.
data Certification is Json { revision: Int }

fn certify(
  caller: SignedIn<Text>,
  request: Request,
  name: Name,
  week: Week,
  sent: Certification,
) -> Response {
  database.write(request, caller, (state, tx) => {
    access.permit(state, tx.user_id, :certify)
    season = place.find_week(state, name, week)
    place.check_uncertified(state, name, week)
    if not state.is_ready(name, week, tx.now) {
      fail error.conflict("The week isn't over, or has a backlog.", code: "not_ready")
    }

    if sent.revision != state.revision(name, season, week) {
      fail error.conflict("The week has changed since that revision.", code: "stale")
    }

    totals = state.week_totals(name, season, week)
    state.certificates.insert((name, week), Certificate { by: state.signature(tx), totals })
    http.json_of(201, week_view(state, name, state.sheet(name, season, tx.now), [], week))
  })
}
