// Audits of certified hours, and their histories.
part of state

// The same for an hour's audit, which is none if it was withdrawn.
pub data AuditEntry { audit: Audit?, by: Signature, reason: Reason? }

pub fn State.audit(self, name: Name, index: HourIndex) -> Audit? { @audits.get((name, index)) }

pub fn State.reading(self, name: Name, index: HourIndex) -> Reading? {
  (try @audit(name, index)).reading()
}

pub fn State.is_audit_waiting(self, name: Name, index: HourIndex) -> Bool {
  @audit(name, index) is some(:waiting)
}

pub fn State.week_audits(self, name: Name, season: Season, week: Week) -> List<Audit> {
  (start, end) = season.span(week)
  @audits.all().from((name, start)).through((name, end - 1)).values()
}

// Whether any of the season's audits is waiting for its reader, or has found a difference.
pub fn State.has_open_audit(self, name: Name) -> Bool {
  claim every index: HourIndex {
    if @audits.row((name, index)) is some(:waiting | :disputed(_)) { result }
  }

  @audits.all().under(name).values().any(audit => audit is not :agreed(_))
}

// Oldest first.
pub fn State.audit_entries(self, name: Name, index: HourIndex) -> List<AuditEntry> {
  @audit_history.all().under((name, index)).values()
}

pub fn State.record_audit(
  edit self,
  tx: Tx,
  name: Name,
  index: HourIndex,
  audit: Audit?,
  reason: Reason?,
) {
  entry = AuditEntry { audit, by: @signature(tx), reason }
  @audit_history.insert((name, index, @audit_history.count_under((name, index))), entry)
  if audit is some(next) { @audits.put((name, index), next) } else { @audits.remove((name, index)) }
}

pub spec fn State.only_adds_audit_steps_to(self, earlier: State) -> Bool {
  identical(self, State { ..earlier, audits: @audits, audit_history: @audit_history })
    and every key: (Name, HourIndex, Int) {
      earlier.audit_history.row(key) is none
        or identical(@audit_history.row(key), earlier.audit_history.row(key))
    }
}

pub fn State.audit_all(edit self, tx: Tx, name: Name, chosen: [Candidate]) {
  claim @only_adds_audit_steps_to(old self)
  claim every season: Name, index: HourIndex {
    identical(@audits.row((season, index)), (old @audits).row((season, index)))
      or ((old @audits).row((season, index)) is none
        and @audits.row((season, index)) is some(:waiting)
        and @hours.row((season, index)) is some(:counted(_))
        and @is_certified(season, week_of(index)))
  }

  claim every index: HourIndex {
    if chosen.any(candidate => candidate.index == index) {
      @audits.row((name, index)) is some(:waiting)
    } else {
      identical(@audits.row((name, index)), (old @audits).row((name, index)))
    }
  }

  for candidate in chosen {
    if @hour(name, candidate.index) is not :counted(_)
        or not @is_certified(name, week_of(candidate.index))
        or @audit(name, candidate.index) is not none {
      panic("a chosen hour is counted and certified, and has no audit")
    }

    @record_audit(tx, name, candidate.index, :waiting, reason_for_choosing(candidate))
  }
}

// Returns how many were waiting.
pub fn State.withdraw_audits(
  edit self,
  tx: Tx,
  name: Name,
  season: Season,
  reason: Reason,
) -> Size {
  claim @only_adds_audit_steps_to(old self)
  claim every other: Name, index: HourIndex {
    if other == name
        and index < season.hour_count()
        and (old @audits).row((other, index)) is some(:waiting) {
      @audits.row((other, index)) is none
    } else {
      identical(@audits.row((other, index)), (old @audits).row((other, index)))
    }
  }

  var withdrawn = 0
  for index in 0..season.hour_count() {
    invariant every other: Name, at: HourIndex {
      if other == name and at < index and (old @audits).row((other, at)) is some(:waiting) {
        @audits.row((other, at)) is none
      } else {
        identical(@audits.row((other, at)), (old @audits).row((other, at)))
      }
    }

    if not @is_audit_waiting(name, index) { continue }
    @record_audit(tx, name, index, none, reason)
    withdrawn += 1
  }

  withdrawn
}
