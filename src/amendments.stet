// The routes by which a certified week is changed: a biologist proposes, and a manager decides.
import error
import json { Json }
import time { Date }
import server/http { Request, Response, SignedIn }
import server/saved_state { Tx }
import server/verbs { Verbs }
import ./access
import ./audit { Audit, AuditStatus }
import ./fish { Passage, Value }
import ./place
import ./season { HourIndex, HourOfDay, hours_per_day, hours_per_week, Name, Season, Week, week_of }
import ./sheet { recorded_totals }
import ./state {
  Amendment, are_for_week, Change, database, Decision, Proposal, Reason, Signature, State, Verdict,
}
import ./wire { FishView, SentFigures, TotalView }

pub fn add_routes(edit router: http.Router<Text>) {
  // One amendment may replace every hour of a week, for 20 species.
  router.with(http.Options { max_body: 2 << 20 }, group => {
    group.write("POST /seasons/:name/weeks/:week/amendments", propose)
  })

  router.read("GET /seasons/:name/amendments", list)
  router.read("GET /seasons/:name/amendments/:id", show)
  router.write("POST /seasons/:name/amendments/:id/decision", decide)
}

data ChangeView {
  date: Date,
  hour: Int,
  observed: Map<Name, FishView>?,
  estimated: Map<Name, FishView>?,
  audit: AuditStatus?,
  audit_reading: Map<Name, FishView>?,
}

data DecisionView { verdict: Verdict, by: Signature, reason: Text? }

data AmendmentView is Json {
  id: Text,
  week: Int,
  reason: Text,
  proposed_by: Signature,
  decision: DecisionView?,
  hours: List<ChangeView>,
  totals_before: Map<Name, TotalView>,
  totals_after: Map<Name, TotalView>,
}

fn view(season: Season, id: Str, amendment: Amendment) -> AmendmentView {
  claim result.hours.size == amendment.proposal.changes.size
  claim every i, change in amendment.proposal.changes {
    wire.shows_fish(result.hours[i].observed, :observed, season, change.value)
      and wire.shows_fish(result.hours[i].estimated, :estimated, season, change.value)
  }

  claim every i, change in amendment.proposal.changes {
    shown = result.hours[i]
    if change.read_audit is some(audit) and audit is :agreed(fish) | :disputed(fish) {
      shown.audit == audit.status()
        and shown.audit_reading is some(reading)
        and identical(reading, wire.show_passages(season, fish))
    }
  }

  proposal = amendment.proposal
  AmendmentView {
    id,
    week: proposal.week,
    reason: proposal.reason,
    proposed_by: proposal.by,
    decision: amendment.decision.map(made => DecisionView {
      verdict: made.verdict,
      by: made.by,
      reason: made.reason,
    }),
    hours: proposal.changes.map(change => ChangeView {
      date: season.date_of(change.index),
      hour: change.index % hours_per_day,
      observed: wire.show_if(:observed, season, change.value),
      estimated: wire.show_if(:estimated, season, change.value),
      audit: change.read_audit?.status(),
      audit_reading: change.reading().map(reading => wire.show_passages(season, reading.fish)),
    }),
    totals_before: wire.show_totals(season, proposal.totals_before),
    totals_after: wire.show_totals(season, proposal.totals_after),
  }
}

data SentChange {
  date: Date,
  hour: HourOfDay,
  observed: SentFigures?,
  estimated: SentFigures?,
  audit: AuditStatus?,  // as the biologist saw it
}

type SentChanges = List<SentChange> where it.size <= hours_per_week, "must list 1 to 168 hours"
data NewAmendment is Json { reason: Reason, hours: SentChanges?, with_audits: Bool = false }

// Only a proposal with audits may list none.
fn NewAmendment.listed_hours(self) -> SentChanges {
  if @with_audits { return @hours else [] }
  hours = error.check_field("hours", @hours, "is needed")
  error.check_field(
    "hours",
    if hours.is_empty() { none } else { hours },
    "must list 1 to 168 hours",
  )
}

fn wrong_week() -> error.Error {
  error.bad_request("An hour isn't in that week.", code: "wrong_week")
}

fn read_changes(season: Season, week: Week, sent: SentChanges) -> List<Change> {
  claim if succeeds {
    result.size == sent.size and (sent.is_empty() or are_for_week(result, season, week))
  }

  claim if succeeds {
    every change in result { change == change.as_given() }
  }

  var changes = List<Change>()
  for done, one in sent {
    invariant changes.size == done and (done == 0 or are_for_week(changes, season, week))

    index = season.index_of(one.date, one.hour) else fail wrong_week()
    if week_of(index) != week { fail wrong_week() }

    if changes.any(change => change.index == index) {
      fail error.bad_request("An hour is listed twice.", code: "repeated_hour")
    }

    changes.push(Change { index, value: wire.read_value(season, one.observed, one.estimated) })
  }

  changes
}

// Adds each other hour of the week whose audit agreed. Nobody may keep just the readings that suit
// them, so every audit of the week has to be among the changes.
fn with_audits(
  state: State,
  name: Name,
  season: Season,
  week: Week,
  listed: [Change],
) -> List<Change> {
  require listed.is_empty() or are_for_week(listed, season, week)
  claim if succeeds { result.is_empty() or are_for_week(result, season, week) }
  claim if succeeds {
    result.size >= listed.size and result[..listed.size] == listed
  }

  claim if succeeds {
    every index: HourIndex {
      if week_of(index) == week and index < season.hour_count() {
        is_taken_in(state.audits.row((name, index)), index, listed, result)
      }
    }
  }

  claim if succeeds {
    every i in listed.size..result.size {
      is_agreed(state.audits.row((name, result[i].index)), result[i])
    }
  }

  (start, end) = season.span(week)
  var changes = copy listed
  for index in start..end {
    invariant every i in listed.size..changes.size {
      is_agreed(state.audits.row((name, changes[i].index)), changes[i])
    }

    invariant changes.size >= listed.size and changes[..listed.size] == listed
    invariant every i in listed.size..changes.size { changes[i].index < index }
    invariant changes.is_empty() or are_for_week(changes, season, week)
    invariant every done: HourIndex {
      if start <= done < index {
        is_taken_in(state.audits.row((name, done)), done, listed, changes)
      }
    }

    audit = state.audit(name, index) else continue
    if listed.any(change => change.index == index) { continue }
    :agreed(fish) = audit else fail error.conflict(
      "An audit that's waiting or disputed is left out.",
      code: "not_ready",
    )
    changes.push(Change { index, value: exactly(fish) })
  }

  changes
}

spec fn is_taken_in(audit: Audit?, index: Int, listed: [Change], changes: [Change]) -> Bool {
  audit is none
    or listed.any(change => change.index == index)
    or (audit is some(:agreed(fish))
      and changes.any(change => change.index == index and change.value == exactly(fish)))
}

spec fn is_agreed(audit: Audit?, change: Change) -> Bool {
  audit is some(:agreed(fish)) and change.value == exactly(fish) and change == change.as_given()
}

fn exactly(fish: [Passage]) -> Value {
  claim result.basis is :observed and result.fish.size == fish.size
  claim every i, figure in result.fish { figure.passage == fish[i] and figure.low == figure.high }

  Value { basis: :observed, fish: fish.map(passage => passage.give_or_take(0)) }
}

// A proposal's changes, with the listed hours first.
fn draft(
  state: State,
  name: Name,
  season: Season,
  week: Week,
  sent: SentChanges,
  takes_audits: Bool,
) -> List<Change> {
  claim if succeeds {
    are_for_week(result, season, week) and state.keep_sources_and_readings(name, season, result)
  }

  // Each reading is kept for the manager. The biologist named it, or else its fish are taken in.
  claim if succeeds {
    every i, change in result {
      if state.audits.row((name, change.index)) is some(audit)
          and audit is :agreed(fish) | :disputed(fish) {
        change.read_audit == audit
          and if i < sent.size {
            sent[i].audit == audit.status()
          } else {
            change.value == exactly(fish)
          }
      }
    }
  }

  var changes = read_changes(season, week, sent)
  if takes_audits { changes = with_audits(state, name, season, week, changes) }
  if changes.is_empty() {
    fail error.conflict("That would change no hour.", code: "not_ready")
  }

  for i, one in sent {
    if not is_up_to_date(one.audit, state.audit(name, changes[i].index)) {
      fail error.conflict("An hour's audit isn't the one that was given for it.", code: "stale")
    }
  }

  completed = state.with_sources_and_readings(name, season, changes)
  prove completed.map(change => change.as_given()) == changes
  completed
}

// A biologist needn't mention an audit until it's been read.
fn is_up_to_date(seen: AuditStatus?, audit: Audit?) -> Bool {
  if seen is none { audit?.reading() is none } else { seen == audit?.status() }
}

fn propose(
  caller: SignedIn<Text>,
  request: Request,
  name: Name,
  week: Week,
  new: NewAmendment,
) -> Response {
  sent = new.listed_hours()
  database.write(request, caller, (state, tx) => {
    access.permit(state, tx.user_id, :propose_amendment)
    season = place.find_week(state, name, week)
    certificate = place.find_certificate(state, name, week)
    changes = draft(state, name, season, week, sent, new.with_audits)
    id = tx.new_id()

    // No hour of a certified week depends on its neighbors, so only these hours move.
    totals_after = recorded_totals(season, state.hours_with(name, season, week, id, changes))
    proposal = Proposal {
      week,
      revision: state.revision(name, season, week),
      reason: new.reason,
      by: state.signature(tx),
      changes,
      totals_before: certificate.totals,
      totals_after,
    }

    amendment = Amendment { proposal, decision: none }
    state.amendments.insert((name, id), amendment)
    http.json_of(201, view(season, id, amendment))
  })
}

data NewDecision is Json { verdict: Verdict, reason: Reason? }

fn decide(
  caller: SignedIn<Text>,
  request: Request,
  name: Name,
  id: Str,
  new: NewDecision,
) -> Response {
  database.write(request, caller, (state, tx) => {
    access.permit(state, tx.user_id, :decide_amendment)
    season = place.find_season(state, name)
    Amendment { proposal, decision } = error.found(state.amendments.get((name, id)))
    if decision is not none {
      fail error.conflict("That has been decided.", code: "decided")
    }

    // A biologist may have become a manager since.
    if proposal.by.id == tx.user_id {
      fail error.forbidden("Nobody decides on their own amendment.", code: "own_amendment")
    }

    if new.verdict is :approved { apply(edit state, tx, name, season, id, proposal) }
    decided = Amendment {
      proposal,
      decision: Decision { verdict: new.verdict, by: state.signature(tx), reason: new.reason },
    }

    state.amendments.put((name, id), decided)
    http.json_of(201, view(season, id, decided))
  })
}

// Each of their sources holds, by the hours as they're stored.
spec fn are_in_date(state: State, name: Name, season: Season, changes: [Change]) -> Bool {
  opaque
  every change in changes {
    every source in change.sources {
      source.holds(state.hour(name, source.index).value(season.margins))
    }
  }
}

fn apply(edit state: State, tx: Tx, name: Name, season: Season, id: Str, proposal: Proposal) {
  claim if succeeds and state.seasons.row(name) == season {
    state.week_totals(name, season, proposal.week) == proposal.totals_after
  }

  claim if succeeds { are_in_date(state, name, season, proposal.changes) }

  // Otherwise the totals that the manager is approving wouldn't be the ones that result, or a
  // reading that one of them never saw would be overruled.
  if not state.is_current(name, id, proposal) {
    fail error.conflict(
      "The week has been amended since, or one of these hours has a reading that this doesn't show.",
      code: "stale",
    )
  }

  if not state.sources_hold(name, season, proposal.changes) {
    fail error.conflict(
      "An hour that one of these estimates rests on has changed since this was proposed.",
      code: "stale",
    )
  }

  var certificate =
    state.certificates.get((name, proposal.week)) else panic("only a certified week has amendments")
  certificate.totals = proposal.totals_after
  certificate.amendment = id
  state.certificates.put((name, proposal.week), certificate)
  state.amend_all(tx, name, id, proposal)
  state.end_audits(name, proposal.changes)
  prove every index: HourIndex {
    state.hour(name, index).value(season.margins)
      == (old state).value_with(name, season, index, proposal.changes)
  }
}

fn show(caller: SignedIn<Text>, request: Request, name: Name, id: Str) -> AmendmentView {
  database.read(request, state => {
    access.permit(state, caller.id, :see_counts)
    view(place.find_season(state, name), id, error.found(state.amendments.get((name, id))))
  })
}

data Wanted is http.Query { from: Text = "" }
data AmendmentList is Json { amendments: List<AmendmentView>, next: Text? }

fn list(caller: SignedIn<Text>, request: Request, name: Name, wanted: Wanted) -> AmendmentList {
  database.read(request, state => {
    access.permit(state, caller.id, :see_counts)
    season = place.find_season(state, name)
    rows = state.amendments.all().under(name)
    page = rows.page(wanted.from, 20, ((_, id), amendment) => view(season, id, amendment))
    AmendmentList { amendments: page.items, next: page.next }
  })
}
