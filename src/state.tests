// These tests break each rule in `State.rules` on purpose. The routes never do, so nothing else
// would notice if a rule were weakened or removed.

import ./fish { Amount, Figure, Passage }
import ./hour { Count, Filling }
import ./season { Margins, Species }
import ./total { Tally }

// Each role has one person, whose id is the role's name. There's a season called "run".
fn with_team() -> State {
  var state = State {}
  for role in Role.all {
    state.people.put(role.name, Person { name: role.name, role })
  }

  day = Date.of(2027, 2, 1) else panic("that's a date")
  species: List<Species> = [Species { name: "coho", target: 100 }]
  state.seasons.put("run", Season { first_day: day, last_day: day, species })
  state
}

fn is_allowed(before: State, user_id: Str, make_edit: fn(edit State)) -> Bool {
  var after = copy before, tx = saved_state.fake_tx(user_id, Moment.epoch())
  make_edit(edit after)
  saved_state.run_rules(before, after, edit tx)
  tx.broken_rule is none
}

test "a role is given by another person, who is a manager" {
  (user, id) = (each("counter", "biologist", "manager", "stranger"), each("manager", "stranger"))
  person = Person { name: "someone", role: :biologist }
  expect is_allowed(with_team(), user, state => state.people.put(id, person))
    == (user == "manager" and id == "stranger")
}

test "a season is never removed, and its other settings never change" {
  expect not is_allowed(with_team(), "manager", state => state.seasons.remove("run"))
  expect not is_allowed(with_team(), "manager", state => {
    _ = state.seasons.update("run", season => season.utc_offset_minutes = 60)
  })
}

fn coho(up: fish.Fish) -> List<Passage> { [Passage { up, down: 0 }] }

const first_count: Count = Count { water: :clear, fish: coho(20) }

fn filled(fish: List<Figure>, sources: List<Source> = []) -> Hour {
  :filled(Filling { fish, sources })
}

fn record_as(edit state: State, user_id: Str, hour: Hour) {
  state.record(saved_state.fake_tx(user_id, Moment.epoch()), "run", 0, hour, none)
}

fn may_step(before: State, user_id: Str, hour: Hour) -> Bool {
  is_allowed(before, user_id, state => record_as(edit state, user_id, hour))
}

test "only a counter reports an hour" {
  user = each(Role.all).name
  expect may_step(with_team(), user, :counted(first_count)) == (user == "counter")
  expect may_step(with_team(), user, :gap(:outage)) == (user == "counter")
}

test "each step is signed by whoever took it, and stays in the history" {
  var before = with_team()
  record_as(edit before, "counter", :counted(first_count))
  expect not is_allowed(before, "counter", state => state.hours.put(("run", 0), :gap(:outage)))
  expect not is_allowed(before, "counter", state => record_as(edit state, "manager", :gap(:outage)))
  expect not is_allowed(before, "counter", state => state.history.remove(("run", 0, 0)))
  expect not is_allowed(before, "counter", state => {
    _ = state.history.update(("run", 0, 0), entry => entry.reason = "an afterthought")
  })

  expect not is_allowed(before, "counter", state => state.hours.remove(("run", 0)))
}

test "no entry is added for something that didn't happen, or in another person's name" {
  var before = with_team()
  record_as(edit before, "counter", :counted(first_count))
  (signer, hour) = (each("counter", "manager"), each(Hour.counted(first_count), Hour.gap(:outage)))
  entry = Entry { hour, by: signed_by(before, signer), reason: none }
  expect is_allowed(before, "counter", state => state.history.put(("run", 0, 1), entry))
    == (signer == "counter" and hour is :counted(_))
}

test "a selection keeps the first count" {
  var state = with_team()
  record_as(edit state, "counter", :counted(first_count))
  count = Count { water: each(hour.Water.all), fish: coho(each(20, 21)) }
  expect may_step(state, "manager", :selected(count)) == (count == first_count)
}

test "a second reading follows a selection, is another person's, and keeps the first" {
  second = Hour.reread(first_count, [])
  var state = with_team()
  record_as(edit state, "counter", :counted(first_count))
  expect not may_step(state, "reviewer", second)

  record_as(edit state, "manager", :selected(first_count))
  user = each(Role.all).name
  expect may_step(state, user, second) == (user == "reviewer")
  expect not may_step(state, user, :counted(first_count))
  expect not may_step(state, "reviewer", :reread(Count { ..first_count, water: :murky }, []))

  state.people.put("counter", Person { name: "counter", role: :reviewer })
  expect not may_step(state, "counter", second)
}

test "only a biologist rules, and a gap never becomes observed by a ruling" {
  user = each(Role.all).name
  observed = Hour.ruled(Value { basis: :observed, fish: [] })
  expect may_step(with_team(), user, filled([])) == (user == "biologist")
  expect not may_step(with_team(), user, observed)

  var disputed = with_team()
  record_as(edit disputed, "reviewer", :reread(first_count, coho(21)))
  expect may_step(disputed, user, observed) == (user == "biologist")
}

// The season gets a second day, whose first hour is counted as exactly 20.
fn with_neighbor() -> State {
  var state = with_ready_week()
  last_day = Date.of(2027, 2, 2) else panic("that's a date")
  state.seasons.put("run", Season { ..run_of(state), last_day })
  for index in 25..48 { state.hours.put(("run", index), filled(exactly(2))) }
  state.hours.put(("run", 24), :reread(first_count, coho(20)))
  state
}

test "a ruling on a gap keeps its sources as they were" {
  right = Source { index: 24, fish: exactly(20) }
  sources = each(
    List<Source>(),
    [Source { ..right, index: 25 }],
    [Source { ..right, fish: exactly(21) }],
    [right],
  )
  expect may_step(with_neighbor(), "biologist", filled(exactly(9), sources)) == (sources == [right])
}

test "a week isn't certified while it has an outdated estimate" {
  then = each(20, 21)
  var state = with_neighbor()
  state.hours.put(("run", 0), filled(exactly(2), [Source { index: 24, fish: exactly(then) }]))
  expect is_allowed(state, "manager", after => certify_as(edit after, "manager")) == (then == 20)
}

test "nobody rules on two readings that agree" {
  var agreed = with_team()
  record_as(edit agreed, "reviewer", :reread(first_count, first_count.fish))
  ruled = Hour.ruled(Value { basis: each(fish.Basis.all), fish: [] })
  expect not may_step(agreed, each(Role.all).name, ruled)
}

fn signed_by(state: State, user_id: Str) -> Signature {
  state.signature(saved_state.fake_tx(user_id, Moment.epoch()))
}

fn run_of(state: State) -> Season { state.seasons.get("run") else panic("the season is there") }

fn certify_with(edit state: State, user_id: Str, totals: List<Total>) {
  state.certificates.put(("run", 1), Certificate { by: signed_by(state, user_id), totals })
}

fn certify_as(edit state: State, user_id: Str) {
  certify_with(edit state, user_id, state.week_totals("run", run_of(state), 1))
}

fn exactly(up: fish.Fish) -> List<Figure> { coho(up).map(passage => passage.give_or_take(0)) }

fn total_of(observed: Int, estimated: Int) -> Total {
  net = Amount.units(100 * (observed + estimated))
  Total {
    observed: Tally { up: observed },
    estimated: Tally { up: estimated },
    low: net,
    high: net,
  }
}

// Each of the week's 24 hours is estimated at exactly 2 fish.
fn with_ready_week() -> State {
  var state = with_team()
  for index in 0..24 { state.hours.put(("run", index), filled(exactly(2))) }
  state
}

test "a week is certified by a manager, once it's ready" {
  user = each(Role.all).name
  expect is_allowed(with_ready_week(), user, state => certify_as(edit state, user))
    == (user == "manager")
  expect not is_allowed(with_ready_week(), "manager", state => certify_as(edit state, "counter"))

  var unready = with_ready_week()
  unready.hours.put(
    ("run", 23),
    each(Hour.gap(:outage), Hour.counted(first_count), Hour.selected(first_count)),
  )
  expect not is_allowed(unready, "manager", state => certify_as(edit state, "manager"))
}

test "a week isn't certified until eight of its hours have had a second look" {
  (rereads, is_other_counted) = (each(7, 8), each(false, true))
  var state = with_ready_week()
  for index in 0..rereads {
    state.hours.put(("run", index), :reread(first_count, coho(20)))
  }

  if is_other_counted { state.hours.put(("run", 23), :counted(first_count)) }
  expect is_allowed(state, "manager", after => certify_as(edit after, "manager"))
    == (rereads == 8 or not is_other_counted)
}

// The other hours add 46, so a count of 57 meets the target of 100, and one of 20 can't.
test "a week isn't certified while it has a decisive hour, though no rereads are asked for" {
  up = each(20, 57)
  var state = with_ready_week()
  state.seasons.put("run", Season { ..run_of(state), rereads_per_week: 0 })
  state.hours.put(("run", 23), :counted(Count { water: :clear, fish: coho(up) }))
  expect is_allowed(state, "manager", after => certify_as(edit after, "manager")) == (up == 20)
}

test "a week is certified with the totals of its hours" {
  right = total_of(0, 48)
  for totals in [
    List<Total>(),
    [right, right],
    [total_of(0, 46)],
    [total_of(48, 0)],
    [Total { ..right, low: 47 }],
    [Total { ..right, high: 49 }],
    [right],
  ] {
    expect is_allowed(
      with_ready_week(),
      "manager",
      state => certify_with(edit state, "manager", totals),
    ) == (totals == [right])
  }
}

test "a week is certified once its own hours are ready, whatever the other weeks hold" {
  var state = with_team()
  last_day = Date.of(2027, 2, 8) else panic("that's a date")
  state.seasons.put("run", Season { ..run_of(state), last_day })
  open_hour = each(0, 167, 168, 191)
  for index in 0..192 {
    if index != open_hour { state.hours.put(("run", index), filled(exactly(2))) }
  }

  expect is_allowed(state, "manager", after => certify_with(edit after, "manager", [
    total_of(0, 336),
  ])) == (open_hour >= 168)
}

test "a certified week doesn't change without an amendment" {
  var certified = with_ready_week()
  certify_as(edit certified, "manager")
  expect not may_step(certified, "counter", :counted(first_count))
  expect not is_allowed(certified, "manager", state => state.certificates.remove(("run", 1)))
  expect not is_allowed(certified, "manager", state => certify_as(edit state, "counter"))
}

const new_value: Value = Value { basis: :observed, fish: exactly(50) }

fn with_certified_week() -> State {
  var state = with_ready_week()
  certify_as(edit state, "manager")
  state
}

fn changes_at(indexes: [HourIndex]) -> List<Change> {
  indexes.map(index => Change { index, value: new_value })
}

// That 50 fish were observed in each of the first two hours.
fn fair_proposal(user_id: Str) -> Proposal {
  Proposal {
    week: 1,
    revision: 0,
    reason: "why",
    by: signed_by(with_team(), user_id),
    changes: changes_at([0, 1]),
    totals_before: [total_of(0, 48)],
    totals_after: [total_of(100, 44)],
  }
}

fn add_proposal(edit state: State, proposal: Proposal) {
  state.amendments.put(("run", "a"), Amendment { proposal, decision: none })
}

fn propose_as(edit state: State, user_id: Str) { add_proposal(edit state, fair_proposal(user_id)) }

test "a proposal is for hours of one certified week, and has the totals that they'd give" {
  fair = fair_proposal("biologist")
  expect not is_allowed(with_ready_week(), "biologist", state => add_proposal(edit state, fair))
  for proposal in [
    Proposal { ..fair, totals_after: [] },
    Proposal { ..fair, totals_after: fair.totals_before },
    Proposal { ..fair, totals_after: [total_of(50, 46)] },
    Proposal { ..fair, totals_before: fair.totals_after },
    Proposal { ..fair, revision: 1 },
    Proposal { ..fair, changes: [], totals_after: fair.totals_before },
    Proposal { ..fair, changes: changes_at([0, 1, 0]) },
    Proposal { ..fair, changes: changes_at([0, 1, 24]) },
    Proposal { ..fair, changes: changes_at([0, 1, 168]) },
    fair,
  ] {
    expect is_allowed(
      with_certified_week(),
      "biologist",
      state => add_proposal(edit state, proposal),
    ) == (proposal == fair)
  }
}

fn decide_as(edit state: State, user_id: Str, verdict: Verdict) {
  decision = Decision { verdict, by: signed_by(state, user_id), reason: none }
  _ = state.amendments.update(("run", "a"), amendment => amendment.decision = decision)
}

fn with_pending_amendment() -> State {
  var state = with_certified_week()
  propose_as(edit state, "biologist")
  state
}

test "a biologist proposes an amendment, and another person, a manager, decides it once" {
  user = each(Role.all).name
  expect is_allowed(with_certified_week(), user, state => propose_as(edit state, user))
    == (user == "biologist")

  var pending = with_pending_amendment()
  expect is_allowed(pending, user, state => decide_as(edit state, user, :rejected))
    == (user == "manager")
  expect not is_allowed(pending, user, state => state.amendments.remove(("run", "a")))

  pending.people.put("biologist", Person { name: "biologist", role: :manager })
  expect not is_allowed(
    pending,
    "biologist",
    state => decide_as(edit state, "biologist", :approved),
  )
  decide_as(edit pending, "manager", :rejected)
  expect not is_allowed(pending, "manager", state => decide_as(edit state, "manager", :approved))
}

fn amend_hours(edit state: State, indexes: [HourIndex], value: Value = new_value) {
  tx = saved_state.fake_tx("manager", Moment.epoch())
  for index in indexes {
    state.record(tx, "run", index, :amended("a", Amended { value, sources: [] }), none)
  }
}

fn amend_totals(edit state: State, total: Total) {
  _ = state.certificates.update(("run", 1), certificate => {
    certificate.amendment = "a"
    certificate.totals = [total]
  })
}

test "a certified week takes just what an amendment proposed, as it's approved" {
  (verdict, observed, basis) = (each(Verdict.all), each(100, 101), each(fish.Basis.all))
  is_kept = is_allowed(with_pending_amendment(), "manager", state => {
    decide_as(edit state, "manager", verdict)
    amend_hours(edit state, [0, 1], Value { ..new_value, basis })
    amend_totals(edit state, total_of(observed, 44))
  })

  expect is_kept == (verdict is :approved and observed == 100 and basis is :observed)
  expect not may_step(with_pending_amendment(), "manager", changes_at([0])[0].hour("a"))
}

test "an approval changes all of its hours and no others, and the totals with them" {
  indexes = each(List<HourIndex>(), [0], [0, 1], [0, 1, 2])
  observed = each<Int?>(none, 50, 100)
  is_kept = is_allowed(with_pending_amendment(), "manager", state => {
    decide_as(edit state, "manager", :approved)
    amend_hours(edit state, indexes)
    if observed is some(fish) { amend_totals(edit state, total_of(fish, 48 - fish / 25)) }
  })

  expect is_kept == (indexes == [0, 1] and observed == 100)
}

test "an amendment isn't approved if it's stale, or leaves its week, or doesn't add up" {
  fair = fair_proposal("biologist")
  for proposal in [
    Proposal { ..fair, revision: 1 },
    Proposal { ..fair, totals_before: [total_of(2, 46)] },
    Proposal { ..fair, totals_after: [total_of(900, 44)] },
    Proposal { ..fair, changes: changes_at([0, 1, 168]) },
    fair,
  ] {
    var before = with_certified_week()
    add_proposal(edit before, proposal)
    is_kept = is_allowed(before, "manager", state => {
      decide_as(edit state, "manager", :approved)
      amend_hours(edit state, proposal.changes.map(change => change.index))
      amend_totals(edit state, proposal.totals_after[0])
    })

    expect is_kept == (proposal == fair)
  }
}

// Week 1 is certified, and its first hour's only neighbor is in week 2.
fn with_later_neighbor(up: fish.Fish) -> State {
  var state = with_team()
  end_on(edit state, 8)
  for index in 0..168 { state.hours.put(("run", index), filled(exactly(2))) }
  state.hours.put(("run", 168), :reread(Count { water: :clear, fish: coho(up) }, coho(up)))
  certify_as(edit state, "manager")
  state
}

fn proposed_estimate(sources: List<Source>) -> Proposal {
  Proposal {
    ..fair_proposal("biologist"),
    changes: [Change { index: 0, value: Value { ..new_value, basis: :estimated }, sources }],
    totals_before: [total_of(0, 336)],
    totals_after: [total_of(0, 384)],
  }
}

test "a proposed estimate keeps its sources as they were" {
  right = Source { index: 168, fish: exactly(20) }
  sources = each(List<Source>(), [Source { ..right, fish: exactly(21) }], [right])
  expect is_allowed(
    with_later_neighbor(20),
    "biologist",
    state => add_proposal(edit state, proposed_estimate(sources)),
  ) == (sources == [right])
}

test "an approval keeps its estimates' sources, and leaves none of them outdated" {
  (now, is_kept) = (each(20, 21), each(false, true))
  proposal = proposed_estimate([Source { index: 168, fish: exactly(20) }])
  change = if is_kept { proposal.changes[0] } else { Change { ..proposal.changes[0], sources: [] } }
  var before = with_later_neighbor(now)
  add_proposal(edit before, proposal)
  expect is_allowed(before, "manager", state => {
    decide_as(edit state, "manager", :approved)
    state.record(saved_state.fake_tx("manager", Moment.epoch()), "run", 0, change.hour("a"), none)
    amend_totals(edit state, proposal.totals_after[0])
  }) == (now == 20 and is_kept)
}

test "a clock that's set back hides no recorded hour" {
  var state = with_team()
  state.hours.put(("run", 5), filled([]))
  expect state.sheet("run", run_of(state), Moment.epoch()).rows.size == 6
}

// The week's first hour is counted, and the rest are ruled on.
fn with_certified_count() -> State {
  var state = with_ready_week()
  record_as(edit state, "counter", :counted(first_count))
  certify_as(edit state, "manager")
  state
}

fn audit_as(edit state: State, user_id: Str, audit: Audit?, index: HourIndex = 0) {
  state.record_audit(saved_state.fake_tx(user_id, Moment.epoch()), "run", index, audit, none)
}

fn may_audit_step(before: State, user_id: Str, audit: Audit?) -> Bool {
  is_allowed(before, user_id, state => audit_as(edit state, user_id, audit))
}

fn with_audit(audit: Audit) -> State {
  var state = with_certified_count()
  audit_as(edit state, "manager", audit)
  state
}

test "a biologist or a manager audits a counted hour of a certified week" {
  user = each(Role.all).name
  expect may_audit_step(with_certified_count(), user, :waiting)
    == (user == "biologist" or user == "manager")
  expect not is_allowed(
    with_certified_count(),
    user,
    state => audit_as(edit state, user, :waiting, 1),
  )
  expect not may_audit_step(with_audit(:disputed(coho(21))), user, :waiting)

  var uncertified = with_certified_count()
  uncertified.certificates.remove(("run", 1))
  expect not may_audit_step(uncertified, user, :waiting)
}

test "each step of an audit is signed by whoever took it, and stays in the history" {
  (before, waiting) = (with_certified_count(), with_audit(:waiting))
  expect not is_allowed(before, "manager", state => state.audits.put(("run", 0), :waiting))
  expect not is_allowed(before, "manager", state => audit_as(edit state, "biologist", :waiting))
  expect not may_audit_step(waiting, "manager", :waiting)
  expect not is_allowed(waiting, "manager", state => state.audit_history.remove(("run", 0, 0)))
}

test "an audit is read once, by a reviewer who didn't count it, and says truly whether they agree" {
  (user, same, other) = (each(Role.all).name, coho(20), coho(21))
  var waiting = with_audit(:waiting)
  for reading in [Audit.agreed(same), Audit.disputed(other)] {
    expect may_audit_step(waiting, user, reading) == (user == "reviewer")
    expect not may_audit_step(with_certified_count(), user, reading)
    expect not may_audit_step(with_audit(:disputed(coho(22))), user, reading)
  }

  expect not may_audit_step(waiting, user, :agreed(other))
  expect not may_audit_step(waiting, user, :disputed(same))
  waiting.people.put("counter", Person { name: "counter", role: :reviewer })
  expect not may_audit_step(waiting, "counter", :agreed(same))
}

test "only a manager withdraws an audit, and only before it's read" {
  (user, audit) = (each(Role.all).name, each(Audit.waiting, :agreed(coho(20)), :disputed(coho(21))))
  expect may_audit_step(with_audit(audit), user, none) == (user == "manager" and audit is :waiting)
  expect not is_allowed(with_audit(audit), user, state => state.audits.remove(("run", 0)))
}

// That 50 fish were observed in the first hour, proposed while it had this audit.
fn proposal_over(audit: Audit) -> Proposal {
  read_audit = if audit is :waiting { none } else { some(audit) }
  Proposal {
    ..fair_proposal("biologist"),
    revision: 1,
    changes: [Change { index: 0, value: new_value, read_audit }],
    totals_before: with_audit(audit).week_totals("run", run_of(with_team()), 1),
    totals_after: [total_of(50, 46)],
  }
}

// As it would have been stored before readings were kept.
fn without_reading(proposal: Proposal) -> Proposal {
  Proposal { ..proposal, changes: changes_at([0]), already_reread: [0] }
}

fn is_approval_allowed(audit: Audit, proposal: Proposal, ends_audit: Bool = true) -> Bool {
  var before = with_audit(audit)
  add_proposal(edit before, proposal)
  is_allowed(before, "manager", state => {
    decide_as(edit state, "manager", :approved)
    amend_hours(edit state, [0])
    amend_totals(edit state, total_of(50, 46))
    if ends_audit { state.end_audits("run", proposal.changes) }
  })
}

test "an amendment ends its hour's audit, and isn't approved if the reading came after it" {
  audit = each(Audit.waiting, :agreed(coho(20)), :disputed(coho(21)))
  expect is_approval_allowed(audit, proposal_over(audit))
  expect not is_approval_allowed(audit, proposal_over(audit), ends_audit: false)
  expect is_approval_allowed(audit, proposal_over(:waiting)) == (audit is :waiting)
}

test "a proposal keeps its hours' readings as they were" {
  audit = each(Audit.agreed(coho(20)), :disputed(coho(50)))
  fair = proposal_over(audit)
  for proposal in [without_reading(fair), proposal_over(:disputed(coho(22))), fair] {
    expect is_allowed(with_audit(audit), "biologist", state => add_proposal(edit state, proposal))
      == (proposal == fair)
  }
}

test "a stored proposal that doesn't show a reading is approved only if it gives that reading's fish" {
  up = each(21, 50)
  audit = Audit.disputed(coho(up))
  expect is_approval_allowed(audit, without_reading(proposal_over(audit))) == (up == 50)
  expect not is_approval_allowed(audit, proposal_over(:waiting))
}

// The first release that kept readings went on listing their hours too.
test "a stored proposal that lists an hour as reread is approved only while it is" {
  audit = each(Audit.agreed(coho(20)), :disputed(coho(21)))
  both = Proposal { ..proposal_over(audit), already_reread: [0] }
  expect is_approval_allowed(audit, both)
  expect not is_approval_allowed(:waiting, both)
  expect not is_approval_allowed(:waiting, without_reading(both))
}

fn february(day: Int) -> Date { Date.of(2027, 2, day) else panic("that's a date") }

fn end_on(edit state: State, day: Int) {
  state.seasons.put("run", Season { ..run_of(state), last_day: february(day) })
}

fn move_as(edit state: State, user_id: Str, day: Int) {
  from = run_of(state).last_day
  move = Move { from, to: february(day), reason: "why", by: signed_by(state, user_id) }
  state.moves.put(("run", state.moves.count_under("run")), move)
  end_on(edit state, day)
}

fn may_move(before: State, day: Int) -> Bool {
  is_allowed(before, "manager", state => move_as(edit state, "manager", day))
}

test "only a manager moves a last day, in their own name" {
  (user, signer) = (each(Role.all).name, each(Role.all).name)
  expect is_allowed(with_team(), user, state => move_as(edit state, signer, 2))
    == (user == "manager" and signer == user)
}

test "a move changes no other setting" {
  season = Season { ..run_of(with_team()), last_day: february(2) }
  for moved in [
    Season { ..season, first_day: february(2) },
    Season { ..season, utc_offset_minutes: 60 },
    Season { ..season, species: [Species { name: "coho", target: 99 }] },
    Season { ..season, margins: Margins { clear: 0 } },
    Season { ..season, rereads_per_week: 0 },
    season,
  ] {
    is_kept = is_allowed(with_team(), "manager", state => {
      move_as(edit state, "manager", 2)
      state.seasons.put("run", moved)
    })

    expect is_kept == (moved == season)
  }
}

test "each move is listed as it was made, and stays so" {
  var before = with_team()
  move_as(edit before, "manager", 2)
  expect not is_allowed(before, "manager", state => end_on(edit state, 3))
  expect not may_move(before, 2)
  expect not is_allowed(before, "manager", state => state.moves.remove(("run", 0)))
  expect not is_allowed(before, "manager", state => {
    _ = state.moves.update(("run", 0), move => move.reason = "an afterthought")
  })

  (number, from, to) = (each(0, 1, 2), each(1, 2), each(3, 4))
  by = signed_by(before, "manager")
  is_kept = is_allowed(before, "manager", state => {
    end_on(edit state, 3)
    state.moves.put(("run", number), Move {
      from: february(from),
      to: february(to),
      reason: "why",
      by,
    })
  })

  expect is_kept == (number == 1 and from == 2 and to == 3)
}

test "a move leaves no record beyond the last day" {
  index = each(23, 24, 71)
  var state = with_team()
  end_on(edit state, 3)
  state.hours.put(("run", index), each(Hour.gap(:outage), Hour.counted(first_count), filled([])))
  expect may_move(state, 1) == (index == 23)
}

// The week has no hours stored, so that the rule on records doesn't refuse these moves first.
test "a move leaves each certified week with the same hours" {
  (from, to) = each((6, 5), (6, 7), (6, 14), (7, 6), (7, 8), (8, 7), (8, 6))
  var state = with_team()
  end_on(edit state, from)
  certify_as(edit state, "manager")
  expect may_move(state, to) == (from >= 7 and to >= 7)
}
