// The rules that every change has to follow, in the order of NOTES.md's. All are checked as it
// runs, and those that have a `proved require` are also proved for every route, including any
// that's added later. Rules 1 and 3 are about replies, so they're claims in totals.stet.
part of state

pub State is saved_state.Stored {
  keeps_members = true

  // This runs after every change. If a rule is broken, nothing is saved.
  fn rules(before: State, after: State, edit tx: Tx) {
    // A new table won't compile until it's listed here. Give it rules below.
    State {
      people,
      seasons,
      moves: _,
      hours: _,
      history: _,
      certificates: _,
      amendments: _,
      audits: _,
      audit_history: _,
    } = after

    check_steps(before, after, edit tx)            // rule 2
    check_second_readings(before, after, edit tx)  // rule 4
    check_certifications(before, after, edit tx)   // rule 5
    check_certified_weeks(before, after, edit tx)  // rule 6
    check_histories(before, after, edit tx)        // rule 7
    check_proposals(before, after, edit tx)        // rule 8
    check_sources(before, after, edit tx)          // rule 9
    check_audits(before, after, edit tx)           // rule 9
    check_moves(before, after, edit tx)            // rule 10

    // The others rely on these two. At least one `proved require` has to stay in this function,
    // since that's what passes those of the functions above on to the routes.
    role = before.role_of(tx.user_id)

    // Only an account that the operator names in MANAGER_NAME has a `tx.role` above 0.
    roles_are_given = people.all_changes(before.people, (id, earlier, _) => {
      if id == tx.user_id { earlier is none and tx.role > 0 } else { role == :manager }
    })

    kept_roles_are_given =
      tx.keeps_rule("a role is given by another person, who is a manager", roles_are_given)
    proved require kept_roles_are_given

    // Otherwise a target or a margin could be moved under a certified week.
    settings_are_fixed = seasons.all_changes(before.seasons, (_, from, to) => {
      season = from else return true
      to is some(moved) and season.ending_on(moved.last_day) == moved
    })

    kept_settings_are_fixed =
      tx.keeps_rule("a season changes only in its last day", settings_are_fixed)
    proved require kept_settings_are_fixed
  }
}

// ---- Rule 2: an estimated fish is never shown as an observed one

// Who may take an hour from one stage to another.
table may_record(role: Role, from: Hour, to: Hour) -> Bool {
  :counter                            | :missing or :gap(_) or :counted(_) | :gap(_) or :counted(_) => true
  :counter                            | :filled(_)                         | :counted(_)            => true
  :reviewer or :biologist or :manager | :counted(_)                        | :selected(_)           => true
  :reviewer                           | :selected(_)                       | :reread(_, _)          => true
  :biologist                          | :missing or :gap(_) or :filled(_)  | :filled(_)             => true
  :biologist                          | :selected(_) or :reread(_, _) or :ruled(_) | :ruled(_)      => true
  :manager                            | _                                  | :amended(_, _)         => true
  _                                   | _                                  | _                      => false
}

// An hour takes only these steps, so no ruling makes a gap observed.
fn check_steps(before: State, after: State, edit tx: Tx) {
  State { hours, .. } = after
  role = before.role_of(tx.user_id)

  steps_are_in_order = hours.all_changes(before.hours, (_, from, to) => {
    role is some(mine) and may_record(mine, from else :missing, to else :missing)
  })

  kept_steps_are_in_order =
    tx.keeps_rule("each step of an hour is taken in order, by the right role", steps_are_in_order)
  proved require kept_steps_are_in_order

  agreements_stand = hours.all_changes(before.hours, (_, from, to) => {
    if from is some(:reread(first, second)) and first.fish == second {
      to is some(:amended(_, _))
    } else {
      true
    }
  })

  kept_agreements_stand =
    tx.keeps_rule("only an amendment overrules two readings that agree", agreements_stand)
  proved require kept_agreements_stand
}

// ---- Rule 4: a second reading is independent

fn check_second_readings(before: State, after: State, edit tx: Tx) {
  State { hours, audits, .. } = after

  selections_keep_counts = hours.all_changes(before.hours, (_, from, to) => {
    if to is some(:selected(count)) { from == some(:counted(count)) } else { true }
  })

  kept_selections_keep_counts =
    tx.keeps_rule("a selection keeps the first count", selections_keep_counts)
  proved require kept_selections_keep_counts

  rereads_are_independent = hours.all_changes(before.hours, ((name, index), from, to) => {
    if to is some(:reread(first, _)) {
      from == some(:selected(first)) and not before.has_counted(tx.user_id, name, index)
    } else {
      true
    }
  })

  kept_rereads_are_independent = tx.keeps_rule(
    "a second reading is another person's, and keeps the first",
    rereads_are_independent,
  )
  proved require kept_rereads_are_independent

  audits_are_independent = audits.all_changes(before.audits, ((name, index), _, to) => {
    some(:agreed(second) | :disputed(second)) = to else return true
    hours.get((name, index)) is some(:counted(first))
      and (to is some(:agreed(_))) == (first.fish == second)
      and not before.has_counted(tx.user_id, name, index)
  })

  kept_audits_are_independent = tx.keeps_rule(
    "an audit's reading is another person's, and agrees only if it's the same as the first",
    audits_are_independent,
  )
  proved require kept_audits_are_independent
}

// ---- Rule 5: a week is certified only once its work is done

fn check_certifications(before: State, after: State, edit tx: Tx) {
  State { certificates, .. } = after
  role = before.role_of(tx.user_id)

  managers_certify = certificates.all_changes(before.certificates, (_, from, to) => {
    from is not none or (role == :manager and to?.by.id == tx.user_id)
  })

  kept_managers_certify = tx.keeps_rule("a week is certified by a manager", managers_certify)
  proved require kept_managers_certify

  certified_when_ready = certificates.all_changes(before.certificates, ((name, week), from, _) => {
    from is not none or before.is_ready(name, week, tx.now)
  })

  kept_certified_when_ready =
    tx.keeps_rule("a week is certified once it's ready", certified_when_ready)
  proved require kept_certified_when_ready
}

// ---- Rule 6: a certified week adds up, and changes only by an approved amendment

// Returns the amendment's proposal, if it was pending before a change and is approved after it.
fn just_approved(before: State, after: State, name: Name, id: Str) -> Proposal? {
  pending = try before.amendments.get((name, id))
  decision = try (try after.amendments.get((name, id))).decision
  if pending.decision is none and decision.verdict is :approved { pending.proposal } else { none }
}

// Whether the hour has an amendment that a change has just approved.
fn is_just_amended(before: State, after: State, name: Name, index: HourIndex) -> Bool {
  after.hours.get((name, index)) is some(:amended(id, _))
    and just_approved(before, after, name, id) is not none
}

fn check_certified_weeks(before: State, after: State, edit tx: Tx) {
  State { seasons, hours, certificates, amendments, .. } = after
  role = before.role_of(tx.user_id)

  certificates_add_up = certificates.all_changes(before.certificates, ((name, week), from, to) => {
    from is not none
      or (to is some(new)
        and new.amendment is none
        and seasons.get(name) is some(season)
        and new.totals == after.week_totals(name, season, week))
  })

  kept_certificates_add_up =
    tx.keeps_rule("a week is certified with the totals of its hours", certificates_add_up)
  proved require kept_certificates_add_up

  certificates_hold = certificates.all_changes(before.certificates, ((name, week), from, to) => {
    from is none
      or (to is some(now)
        and now.by == from?.by
        and now.amendment is some(id)
        and just_approved(before, after, name, id) is some(proposal)
        and proposal.week == week
        and proposal.totals_after == now.totals)
  })

  kept_certificates_hold =
    tx.keeps_rule("a certificate changes only by an approved amendment", certificates_hold)
  proved require kept_certificates_hold

  certified_hours_hold = hours.all_changes(before.hours, ((name, index), _, to) => {
    if to is some(:amended(id, _)) {
      just_approved(before, after, name, id) is some(proposal)
        and proposal.week == week_of(index)
        and proposal.changes.any(change => change.index == index and to == change.hour(id))
    } else {
      not after.is_certified(name, week_of(index))
    }
  })

  kept_certified_hours_hold =
    tx.keeps_rule("a certified hour changes only by an approved amendment", certified_hours_hold)
  proved require kept_certified_hours_hold

  amendments_take_two = amendments.all_changes(before.amendments, (_, from, to) => {
    match (from, to) {
      (_, none) => false
      (none, some(new)) =>
        role == :biologist and new.proposal.by.id == tx.user_id and new.decision is none
      (some(pending), some(decided)) => pending.decision is none
        and decided.proposal == pending.proposal
        and role == :manager
        and decided.decision?.by.id == tx.user_id
        and pending.proposal.by.id != tx.user_id
    }
  })

  kept_amendments_take_two = tx.keeps_rule(
    "a biologist proposes an amendment, and another person, a manager, decides it once",
    amendments_take_two,
  )
  proved require kept_amendments_take_two

  proposals_add_up = amendments.all_changes(before.amendments, ((name, id), from, to) => {
    from is not none or (to is some(new) and before.is_current(name, id, new.proposal))
  })

  kept_proposals_add_up = tx.keeps_rule(
    "a proposal is for hours of one certified week, and has the totals that they'd give",
    proposals_add_up,
  )
  proved require kept_proposals_add_up

  approvals_are_whole = amendments.all_changes(before.amendments, ((name, id), _, _) => {
    proposal = just_approved(before, after, name, id) else return true
    proposal.changes.all(change => hours.get((name, change.index)) == change.hour(id))
      and certificates.get((name, proposal.week)) is some(certificate)
      and certificate.amendment == id
      and certificate.totals == proposal.totals_after
      and seasons.get(name) is some(season)
      and certificate.totals == after.week_totals(name, season, proposal.week)
  })

  kept_approvals_are_whole = tx.keeps_rule(
    "an approval changes all of its hours, and the totals with them",
    approvals_are_whole,
  )
  proved require kept_approvals_are_whole
}

// ---- Rule 7: nothing that was recorded is lost, and each entry says who made it

fn check_histories(before: State, after: State, edit tx: Tx) {
  State { hours, history, audits, audit_history, .. } = after

  steps_are_signed = hours.all_changes(before.hours, ((name, index), _, to) => {
    history.get((name, index, before.history.count_under((name, index)))) is some(entry)
      and entry.hour == to
      and entry.by.id == tx.user_id
  })

  tx.guard_rule("each step of an hour is signed in its history", steps_are_signed)

  // A correction may repeat the count, and then the hour itself doesn't change.
  entries_are_true = history.all_changes(before.history, ((name, index, _), _, to) => {
    to is some(entry) and entry.by.id == tx.user_id and hours.get((name, index)) == entry.hour
  })

  tx.guard_rule("an entry says what its hour became, and who made it", entries_are_true)

  history_is_fixed = history.all_old_rows(before.history, _ => false)
  kept_history_is_fixed = tx.keeps_rule("history is never rewritten", history_is_fixed)
  proved require kept_history_is_fixed

  audits_are_signed = audits.all_changes(before.audits, ((name, index), _, to) => {
    number = before.audit_history.count_under((name, index))
    (audit_history.get((name, index, number)) is some(entry) and entry.audit == to)
      or is_just_amended(before, after, name, index)
  })

  tx.guard_rule("each step of an audit is in its hour's history", audits_are_signed)

  audit_entries_are_true = audit_history.all_changes(
    before.audit_history,
    ((name, index, _), _, to) => {
      to is some(entry)
        and entry.by.id == tx.user_id
        and after.audit(name, index) == entry.audit
        and before.audit(name, index) != entry.audit
    },
  )

  tx.guard_rule("an entry says what its audit became, and who made it", audit_entries_are_true)

  audit_history_is_fixed = audit_history.all_old_rows(before.audit_history, _ => false)
  kept_audit_history_is_fixed =
    tx.keeps_rule("an audit's history is never rewritten", audit_history_is_fixed)
  proved require kept_audit_history_is_fixed
}

// ---- Rule 8: an amendment replaces no reading unseen

// A ruling's half of this rule is about its request, so `take_ruling` in rulings.stet claims it.
fn check_proposals(before: State, after: State, edit tx: Tx) {
  State { seasons, amendments, .. } = after

  proposals_are_complete = amendments.all_changes(before.amendments, ((name, _), from, to) => {
    from is not none
      or (to is some(new)
        and seasons.get(name) is some(season)
        and before.keep_sources_and_readings(name, season, new.proposal.changes))
  })

  kept_proposals_are_complete = tx.keeps_rule(
    "a proposal keeps its hours' sources and readings as they were",
    proposals_are_complete,
  )
  proved require kept_proposals_are_complete

  approvals_are_current = amendments.all_changes(before.amendments, ((name, id), _, _) => {
    if just_approved(before, after, name, id) is some(proposal) {
      before.is_current(name, id, proposal)
    } else {
      true
    }
  })

  kept_approvals_are_current =
    tx.keeps_rule("a stale amendment isn't approved", approvals_are_current)
  proved require kept_approvals_are_current
}

// ---- Rule 9: a season isn't final with an outdated estimate or an open audit

// An estimate keeps the sources that can make it outdated. A proposal's are in `check_proposals`.
fn check_sources(before: State, after: State, edit tx: Tx) {
  State { seasons, hours, amendments, .. } = after

  fillings_keep_sources = hours.all_changes(before.hours, ((name, index), _, to) => {
    if to is some(:filled(filling)) {
      seasons.get(name) is some(season)
        and filling.sources == before.sources(name, season, index, [])
    } else {
      true
    }
  })

  kept_fillings_keep_sources =
    tx.keeps_rule("a ruling on a gap keeps its sources as they were", fillings_keep_sources)
  proved require kept_fillings_keep_sources

  approved_estimates_hold = amendments.all_changes(before.amendments, ((name, id), _, _) => {
    proposal = just_approved(before, after, name, id) else return true
    seasons.get(name) is some(season) and before.sources_hold(name, season, proposal.changes)
  })

  kept_approved_estimates_hold =
    tx.keeps_rule("an approval leaves none of its estimates outdated", approved_estimates_hold)
  proved require kept_approved_estimates_hold
}

// The same for an hour's audit.
table may_audit(role: Role, from: Audit?, to: Audit?) -> Bool {
  :biologist or :manager | none           | some(:waiting)                  => true
  :reviewer              | some(:waiting) | some(:agreed(_) | :disputed(_)) => true
  :manager               | some(:waiting) | none                            => true
  _                      | _              | _                               => false
}

// An audit ends only by an amendment, or by a withdrawal before it's read.
fn check_audits(before: State, after: State, edit tx: Tx) {
  State { hours, audits, .. } = after
  role = before.role_of(tx.user_id)

  audits_are_in_order = audits.all_changes(before.audits, ((name, index), from, to) => {
    (role is some(mine) and may_audit(mine, from, to))
      or (to is none and is_just_amended(before, after, name, index))
  })

  kept_audits_are_in_order =
    tx.keeps_rule("each step of an audit is taken in order, by the right role", audits_are_in_order)
  proved require kept_audits_are_in_order

  audits_are_of_counts = audits.all_changes(before.audits, ((name, index), from, _) => {
    from is not none
      or (hours.get((name, index)) is some(:counted(_))
        and before.is_certified(name, week_of(index)))
  })

  kept_audits_are_of_counts =
    tx.keeps_rule("only a counted hour of a certified week is audited", audits_are_of_counts)
  proved require kept_audits_are_of_counts

  amendments_end_audits = hours.all_changes(before.hours, (key, _, to) => {
    to is not some(:amended(_, _)) or not audits.has(key)
  })

  kept_amendments_end_audits =
    tx.keeps_rule("an amendment of an hour ends its audit", amendments_end_audits)
  proved require kept_amendments_end_audits
}

// ---- Rule 10: a move of the last day is a manager's, and loses nothing

fn check_moves(before: State, after: State, edit tx: Tx) {
  State { seasons, moves, .. } = after
  role = before.role_of(tx.user_id)

  moves_are_listed = seasons.all_changes(before.seasons, (name, from, _) => {
    number = before.moves.count_under(name)
    from is none or (moves.has((name, number)) and not before.moves.has((name, number)))
  })

  kept_moves_are_listed = tx.keeps_rule("each move of a last day is listed", moves_are_listed)
  proved require kept_moves_are_listed

  moves_are_true = moves.all_changes(before.moves, ((name, _), earlier, now) => {
    earlier is none
      and now is some(move)
      and role == :manager
      and move.by.id == tx.user_id
      and move.from != move.to
      and before.seasons.get(name)?.last_day == move.from
      and seasons.get(name)?.last_day == move.to
  })

  kept_moves_are_true = tx.keeps_rule(
    "a move is a manager's, says who made it and what it changed, and is never rewritten",
    moves_are_true,
  )
  proved require kept_moves_are_true

  moves_keep_records = seasons.all_changes(before.seasons, (name, from, to) => {
    from is none or (to is some(moved) and after.has_records_within(name, moved))
  })

  kept_moves_keep_records =
    tx.keeps_rule("a move leaves no record beyond the last day", moves_keep_records)
  proved require kept_moves_keep_records

  moves_keep_weeks = seasons.all_changes(before.seasons, (name, from, to) => {
    season = from else return true
    to is some(moved) and after.keeps_certified_weeks(name, season, moved)
  })

  kept_moves_keep_weeks =
    tx.keeps_rule("a move leaves each certified week with the same hours", moves_keep_weeks)
  proved require kept_moves_keep_weeks
}
