// The stored data. rules.stet has the rules that every change to it has to follow.
part rules

import json { Json }
import time { Date }
import server/saved_state { Tx }
import server/store
import ./audit { Audit }
import ./backlog { Backlog }
import ./estimate
import ./fish { Part, Value }
import ./hour { Amended, Hour }
import ./priority { Candidate }
import ./season { HourIndex, Name, Season, Week, week_of }
import ./sheet { recorded, recorded_totals, Sheet }
import ./source { Source }
import ./total { Total }

// A reviewer is the spec's second reader.
pub type Role = counter | reviewer | biologist | manager
pub Role is Json

// Someone who has left the team has no role.
pub data Person { name: Text, role: Role? }

pub type Reason = Text
  where not it.is_blank() and it.size <= 2_000, "must say why, in up to 2,000 bytes"

// Who did something, and when.
pub data Signature is Json { id: Text, name: Text, at: Moment }

// A change of a season's last day.
pub data Move is Json { from: Date, to: Date, reason: Reason, by: Signature }

// What an hour became, at one step of its history.
pub data Entry { hour: Hour, by: Signature, reason: Reason? }

// The same for an hour's audit, which is none if it was withdrawn.
pub data AuditEntry { audit: Audit?, by: Signature, reason: Reason? }

// `amendment` is the last one that was approved. Earlier totals are kept in the amendments.
pub data Certificate { by: Signature, totals: List<Total>, amendment: Text? = none }

// The last two fields are its grounds, as they were when it was proposed. One that was stored
// before those were kept has neither.
pub data Change {
  index: HourIndex,
  value: Value,
  sources: List<Source> = [],  // an estimate's
  reading: Audit? = none,      // the hour's audit, if that had been read
}

// As its biologist gave it.
pub fn Change.without_grounds(self) -> Change { Change { index: @index, value: @value } }

// Whether it would replace this audit's reading with other fish, and doesn't show it.
fn Change.hides(self, audit: Audit?) -> Bool {
  fish = (audit else return false).fish() else return false
  @reading != audit
    and (@value.basis is :estimated or @value.fish.map(figure => figure.passage) != fish)
}

// What the hour becomes, if the amendment with this id is approved.
fn Change.hour(self, id: Str) -> Hour { :amended(id, Amended { value: @value, sources: @sources }) }

pub data Proposal {
  week: Week,
  revision: Int,
  reason: Reason,
  by: Signature,
  changes: List<Change>,
  totals_before: List<Total>,
  totals_after: List<Total>,
  already_reread: List<HourIndex> = [],  // those of its hours whose audits had been read
}

// There's at least one change, each is to an hour of this week, and no hour has two.
pub fn are_for_week(changes: [Change], season: Season, week: Week) -> Bool {
  not changes.is_empty()
    and changes.all(change => week_of(change.index) == week and change.index < season.hour_count())
    and has_no_repeats(changes)
}

fn has_no_repeats(changes: [Change]) -> Bool {
  every i in 0..changes.size {
    every j in 0..i { changes[j].index != changes[i].index }
  }
}

pub type Verdict = approved | rejected
pub Verdict is Json

pub data Decision { verdict: Verdict, by: Signature, reason: Reason? }
pub data Amendment { proposal: Proposal, decision: Decision? }

pub type State {
  pub people: store.Table<Text, Person> = store.Table(),  // by account id
  pub seasons: store.Table<Name, Season> = store.Table(),
  pub moves: store.Table<(Name, Int), Move> = store.Table(),  // numbered from 0 in each season

  // Only `record` edits these two. An hour's entries are numbered from 0.
  pub readonly hours: store.Table<(Name, HourIndex), Hour> = store.Table(),
  pub readonly history: store.Table<(Name, HourIndex, Int), Entry> = store.Table(),

  pub certificates: store.Table<(Name, Week), Certificate> = store.Table(),
  pub amendments: store.Table<(Name, Text), Amendment> = store.Table(),  // by season and id

  // These are apart from `hours` and `history`, which the figures and revisions are made from.
  pub readonly audits: store.Table<(Name, HourIndex), Audit> = store.Table(),
  pub readonly audit_history: store.Table<(Name, HourIndex, Int), AuditEntry> = store.Table(),
}

pub State is store.Tables

pub const database = saved_state.Database<State>.new()

pub fn State.role_of(self, id: Str) -> Role? { (try @people.get(id)).role }

pub fn State.signature(self, tx: Tx) -> Signature {
  person = @people.get(tx.user_id) else panic("only someone on the team is permitted to sign")
  Signature { id: tx.user_id, name: person.name, at: tx.now }
}

// Whether every hour that has a record would be in the season, if it had this calendar.
pub fn State.has_records_within(self, name: Name, season: Season) -> Bool {
  claim result == every index: HourIndex {
    @hours.row((name, index)) is none
      or index / 24 <= time.days_between(season.first_day, season.last_day)
  }

  @hours.all().under(name).keys().all(((_, index)) => index < season.hour_count())
}

// Whether each certified week has the same hours in both calendars.
pub fn State.keeps_certified_weeks(self, name: Name, season: Season, moved: Season) -> Bool {
  // So it has the hours that its certificate adds up, and no others.
  claim every week: Week {
    if result and @certificates.row((name, week)) is not none {
      @stored_week(name, moved, week) == @stored_week(name, season, week)
    }
  }

  @certified_weeks(name).all(week => moved.span(week) == season.span(week))
}

pub spec fn State.differs_only_in_plans_of(self, earlier: State, name: Name) -> Bool {
  identical(self, State { ..earlier, seasons: @seasons, moves: @moves })
    and @seasons.differs_only_at(earlier.seasons, name)
}

pub fn State.hour(self, name: Name, index: HourIndex) -> Hour {
  @hours.get((name, index)) else :missing
}

// The season's hours that are over. If the clock has been set back, that still includes every hour
// that has a record.
pub fn State.hours_so_far(self, name: Name, season: Season, now: Moment) -> List<Hour> {
  claim every index, hour in result { hour == @stored_hour(name, index) }
  claim every index: HourIndex { index < result.size or @hours.row((name, index)) is none }
  claim season.hours_ended(now) <= result.size <= 366 * 24
  claim result.size == season.hours_ended(now) or @is_recorded(name, result.size - 1)

  var hours = List.filled(season.hours_ended(now), Hour.missing)
  for row in @hours.all().under(name) {
    invariant every i: HourIndex {
      _rest.rows_left().get((name, i)) is not none
        or (hours.get(i) else :missing) == @stored_hour(name, i)
    }

    invariant every i: HourIndex {
      _rest.rows_left().get((name, i)) is not none
        or i < hours.size
        or @hours.row((name, i)) is none
    }

    invariant hours.size >= season.hours_ended(now) and hours.size <= 366 * 24
    invariant hours.size == season.hours_ended(now) or @is_recorded(name, hours.size - 1)

    index = row.key().1
    hours.grow_to(index + 1, :missing)
    hours[index] = row.value()
  }

  hours
}

pub fn State.sheet(self, name: Name, season: Season, now: Moment) -> Sheet {
  Sheet(season, @hours_so_far(name, season, now), @certified_weeks(name))
}

pub fn State.certified_weeks(self, name: Name) -> List<Week> {
  claim every week: Week {
    result.has(week) == (@certificates.row((name, week)) is not none)
  }

  List<Week>.filled_by(53, i => i + 1).filter(week => @is_certified(name, week))
}

// Oldest first.
pub fn State.entries(self, name: Name, index: HourIndex) -> List<Entry> {
  @history.all().under((name, index)).values()
}

// This includes a count that has since been corrected.
pub fn State.has_counted(self, user_id: Str, name: Name, index: HourIndex) -> Bool {
  claim every number: Int {
    if @history.row((name, index, number)) is some(entry)
        and entry.hour is :counted(_)
        and entry.by.id == user_id {
      result
    }
  }

  @entries(name, index).any(entry => entry.hour is :counted(_) and entry.by.id == user_id)
}

pub fn State.record(edit self, tx: Tx, name: Name, index: HourIndex, hour: Hour, reason: Reason?) {
  entry = Entry { hour, by: @signature(tx), reason }
  @history.insert((name, index, @history.count_under((name, index))), entry)
  @hours.put((name, index), hour)
}

// This and `amend_all` say what their loops do, for the proofs of `State.rules`.
pub fn State.select_all(edit self, tx: Tx, name: Name, chosen: [Candidate]) {
  claim @only_adds_steps_to(old self)
  claim every season: Name, index: HourIndex {
    identical(@hours.row((season, index)), (old @hours).row((season, index)))
      or ((old @hours).row((season, index)) is some(:counted(count))
        and @hours.row((season, index)) == some(:selected(count))
        and not @is_certified(season, week_of(index)))
  }

  claim every index: HourIndex {
    if chosen.any(candidate => candidate.index == index) {
      @hours.row((name, index)) is some(:selected(_))
    } else {
      identical(@hours.row((name, index)), (old @hours).row((name, index)))
    }
  }

  for candidate in chosen {
    :counted(count) = @hour(name, candidate.index) else panic("a chosen hour is counted")
    if @is_certified(name, week_of(candidate.index)) { panic("a chosen hour isn't certified") }
    @record(tx, name, candidate.index, :selected(count), "{candidate.priority.stake}")
  }
}

pub fn State.amend_all(edit self, tx: Tx, name: Name, id: Str, proposal: Proposal) {
  claim @only_adds_steps_to(old self)
  claim every season: Name, index: HourIndex {
    identical(@hours.row((season, index)), (old @hours).row((season, index)))
      or (season == name and proposal.changes.any(change => {
        change.index == index and @hours.row((season, index)) == change.hour(id)
      }))
  }

  claim if has_no_repeats(proposal.changes) {
    every change in proposal.changes { @hours.row((name, change.index)) == change.hour(id) }
  }

  claim if @seasons.row(name) is some(season) and has_no_repeats(proposal.changes) {
    @stored_week(name, season, proposal.week)
      == (old self).amended_week(name, season, proposal.week, id, proposal.changes)
  } by {
    prove every index: HourIndex {
      @stored_hour(name, index) == (old self).amended_hour(name, index, id, proposal.changes)
    }
  }

  for change in proposal.changes {
    @record(tx, name, change.index, change.hour(id), proposal.reason)
  }
}

spec fn State.only_adds_steps_to(self, earlier: State) -> Bool {
  identical(self, State { ..earlier, hours: @hours, history: @history })
    and every key: (Name, HourIndex, Int) {
      earlier.history.row(key) is none or identical(@history.row(key), earlier.history.row(key))
    }
}

pub fn State.audit(self, name: Name, index: HourIndex) -> Audit? { @audits.get((name, index)) }

// The hour's audit, if it's been read.
pub fn State.reading(self, name: Name, index: HourIndex) -> Audit? {
  audit = try @audit(name, index)
  if audit is :waiting { none } else { audit }
}

pub fn State.is_audit_waiting(self, name: Name, index: HourIndex) -> Bool {
  @audit(name, index) is some(:waiting)
}

pub fn State.week_audits(self, name: Name, season: Season, week: Week) -> List<Audit> {
  (start, end) = season.span(week)
  @audits.all().from((name, start)).through((name, end - 1)).values()
}

// Whether any of the season's audits is waiting for its reader, or has found a difference.
pub fn State.has_open_audit(self, name: Name) -> Bool {
  claim every index: HourIndex {
    if @audits.row((name, index)) is some(:waiting | :disputed(_)) { result }
  }

  @audits.all().under(name).values().any(audit => audit is not :agreed(_))
}

// Oldest first.
pub fn State.audit_entries(self, name: Name, index: HourIndex) -> List<AuditEntry> {
  @audit_history.all().under((name, index)).values()
}

pub fn State.record_audit(
  edit self,
  tx: Tx,
  name: Name,
  index: HourIndex,
  audit: Audit?,
  reason: Reason?,
) {
  entry = AuditEntry { audit, by: @signature(tx), reason }
  @audit_history.insert((name, index, @audit_history.count_under((name, index))), entry)
  if audit is some(next) { @audits.put((name, index), next) } else { @audits.remove((name, index)) }
}

pub fn State.audit_all(edit self, tx: Tx, name: Name, chosen: [Candidate]) {
  claim @only_adds_audit_steps_to(old self)
  claim every season: Name, index: HourIndex {
    identical(@audits.row((season, index)), (old @audits).row((season, index)))
      or ((old @audits).row((season, index)) is none
        and @audits.row((season, index)) is some(:waiting)
        and @hours.row((season, index)) is some(:counted(_))
        and @is_certified(season, week_of(index)))
  }

  claim every index: HourIndex {
    if chosen.any(candidate => candidate.index == index) {
      @audits.row((name, index)) is some(:waiting)
    } else {
      identical(@audits.row((name, index)), (old @audits).row((name, index)))
    }
  }

  for candidate in chosen {
    if @hour(name, candidate.index) is not :counted(_)
        or not @is_certified(name, week_of(candidate.index))
        or @audit(name, candidate.index) is not none {
      panic("a chosen hour is counted and certified, and has no audit")
    }

    @record_audit(tx, name, candidate.index, :waiting, "{candidate.priority.stake}")
  }
}

// Returns how many were waiting.
pub fn State.withdraw_audits(
  edit self,
  tx: Tx,
  name: Name,
  season: Season,
  reason: Reason,
) -> Size {
  claim @only_adds_audit_steps_to(old self)
  claim every other: Name, index: HourIndex {
    if other == name
        and index < season.hour_count()
        and (old @audits).row((other, index)) is some(:waiting) {
      @audits.row((other, index)) is none
    } else {
      identical(@audits.row((other, index)), (old @audits).row((other, index)))
    }
  }

  var withdrawn = 0
  for index in 0..season.hour_count() {
    invariant every other: Name, at: HourIndex {
      if other == name and at < index and (old @audits).row((other, at)) is some(:waiting) {
        @audits.row((other, at)) is none
      } else {
        identical(@audits.row((other, at)), (old @audits).row((other, at)))
      }
    }

    if not @is_audit_waiting(name, index) { continue }
    @record_audit(tx, name, index, none, reason)
    withdrawn += 1
  }

  withdrawn
}

// Their histories need no entry for this, since they get the amendment's.
pub fn State.end_audits(edit self, name: Name, changes: [Change]) {
  claim identical(self, State { ..old self, audits: @audits })
  claim every season: Name, index: HourIndex {
    if season == name and changes.any(change => change.index == index) {
      @audits.row((season, index)) is none
    } else {
      identical(@audits.row((season, index)), (old @audits).row((season, index)))
    }
  }

  for change in changes { @audits.remove((name, change.index)) }
}

// Those of these hours whose audits have been read. An hour only gets one such reading.
pub fn State.reread_in_audits(self, name: Name, changes: [Change]) -> List<HourIndex> {
  changes.map(change => change.index).filter(index => @reading(name, index) is not none)
}

pub spec fn State.only_adds_audit_steps_to(self, earlier: State) -> Bool {
  identical(self, State { ..earlier, audits: @audits, audit_history: @audit_history })
    and every key: (Name, HourIndex, Int) {
      earlier.audit_history.row(key) is none
        or identical(@audit_history.row(key), earlier.audit_history.row(key))
    }
}

// This goes up with each step of any hour in the week.
pub fn State.revision(self, name: Name, season: Season, week: Week) -> Int {
  claim result == range_list(168 * (week - 1), min(168 * week, season.hour_count()))
    .sum(index => @steps(name, index))

  (start, end) = season.span(week)
  var steps = 0
  for index in start..end { steps += @history.count_under((name, index)) }
  steps
}

// The hour's own value, if these changes were approved.
pub fn State.value_with(
  self,
  name: Name,
  season: Season,
  index: HourIndex,
  changes: [Change],
) -> Value? {
  changes.first_where(change => change.index == index)?.value
    else @hour(name, index).value(season.margins)
}

// The hours that the service would estimate this one from, if it were a gap and these changes were
// approved, as they'd be shown.
fn State.neighbors(
  self,
  name: Name,
  season: Season,
  index: HourIndex,
  changes: [Change],
) -> List<Source> {
  claim every source in result {
    @value_with(name, season, source.index, changes)
      == Value { basis: :observed, fish: source.fish }
  }

  var known = List<Value?>.filled(season.hour_count(), none)
  for other in estimate.within_reach(index, known.size) {
    invariant every i, value in known {
      value is none or (i < 366 * 24 and value == @value_with(name, season, i, changes))
    }

    known[other] = @value_with(name, season, other, changes)
  }

  estimate.neighbors(known, index).map(other => Source {
    index: other,
    fish: (known[other] else panic("a neighbor is observed")).fish,
  })
}

// Those hours, with the figures that an estimate is held to. A disputed hour's range takes in its
// second reading, but the estimate is made from the first, and mustn't outlast a ruling against it.
pub fn State.sources(
  self,
  name: Name,
  season: Season,
  index: HourIndex,
  changes: [Change],
) -> List<Source> {
  claim every source in result {
    kept = Value { basis: :observed, fish: source.fish }
    if @hour(name, source.index) is :reread(first, second) and first.fish != second {
      Hour.counted(first).value(season.margins) == kept
    } else {
      @value_with(name, season, source.index, changes) == kept
    }
  }

  @neighbors(name, season, index, changes).map(neighbor => {
    first = @hour(name, neighbor.index).disputed_count() else return copy neighbor
    Source { ..neighbor, fish: first.figures(season.margins) }
  })
}

// Gives each change its reading, and each estimate its sources, with the others taken as amended.
pub fn State.with_grounds(self, name: Name, season: Season, changes: [Change]) -> List<Change> {
  claim result.size == changes.size and every i, change in changes {
    result[i].index == change.index
      and result[i].value == change.value
      and result[i].reading == @reading(name, change.index)
      and (change.value.basis is :observed
        or result[i].sources == @sources(name, season, change.index, changes))
  }

  changes.map(change => Change {
    ..change,
    sources: if change.value.basis is :estimated {
      @sources(name, season, change.index, changes)
    } else {
      []
    },
    reading: @reading(name, change.index),
  })
}

// Whether these changes have just the grounds that they'd be given now.
pub fn State.are_grounded(self, name: Name, season: Season, changes: [Change]) -> Bool {
  changes == @with_grounds(name, season, changes.map(change => change.without_grounds()))
}

// Whether none of these changes would be outdated as soon as they were approved.
pub fn State.sources_hold(self, name: Name, season: Season, changes: [Change]) -> Bool {
  changes.all(change => change.sources.all(source => {
    source.holds(@value_with(name, season, source.index, changes))
  }))
}

// What a ruling on the hour has to name. It changes with each of the hour's steps, and while it's
// a gap that can be ruled on, with its neighbors.
pub fn State.hour_revision(self, name: Name, season: Season, index: HourIndex) -> Int {
  // So once an hour has a reading, no revision from before its last step is good for a ruling.
  claim result == @steps(name, index) or result >= source.least_fingerprint
  claim if @hour(name, index) is :counted(_) | :selected(_) | :reread(_, _) | :ruled(_) {
    result == @steps(name, index)
  }

  steps = @history.count_under((name, index))
  is_gap = @hour(name, index) is :missing | :gap(_) | :filled(_)
  if not is_gap or @is_certified(name, week_of(index)) { return steps }
  steps + source.fingerprint(@neighbors(name, season, index, []))
}

spec fn State.steps(self, name: Name, index: Int) -> Int {
  if 0 <= index < 366 * 24 { @history.count_in(:under((name, index))) } else { 0 }
}

pub fn State.is_certified(self, name: Name, week: Week) -> Bool { @certificates.has((name, week)) }

// An hour that isn't over is still missing, so a week that isn't over is never ready.
pub fn State.is_ready(self, name: Name, week: Week, now: Moment) -> Bool {
  claim if result and @seasons.row(name) is some(season) {
    every index, row in @sheet(name, season, now).rows {
      index / 168 + 1 != week or index >= season.hour_count() or not row.is_outdated
    }
  }

  // Each of its decisive hours has had a second look.
  claim if result and @seasons.row(name) is some(season) {
    every candidate in priority.ranked(@sheet(name, season, now)) {
      week_of(candidate.index) != week
        or candidate.index >= season.hour_count()
        or candidate.priority.stake is not :decisive
    }
  }

  claim if result {
    @seasons.row(name) is some(season) and every index: HourIndex {
      if week_of(index) == week and index < season.hour_count() {
        backlog.is_settled(@hour(name, index))
      }
    }
  }

  claim result
    == (@seasons.row(name) is some(season)
      and 168 * (week - 1) < season.hour_count()
      and backlog.is_done(@stored_week(name, season, week), season.rereads_per_week)
      and @sheet(name, season, now).outdated(week).is_empty()
      and backlog.decisive_to_select(priority.ranked(@sheet(name, season, now)), week) == 0)

  season = @seasons.get(name) else return false
  if week > season.week_count() { return false }
  (hours, sheet) = (@week_hours(name, season, week), @sheet(name, season, now))
  decisive = backlog.decisive_to_select(priority.ranked(sheet), week)
  outdated = sheet.outdated(week).size
  if not Backlog(hours, season.rereads_per_week, decisive, outdated).is_clear() { return false }
  prove backlog.is_done(hours, season.rereads_per_week) and decisive == 0 and outdated == 0
  prove every index: HourIndex {
    if week_of(index) == week and index < season.hour_count() {
      hours[index - 168 * (week - 1)] == @stored_hour(name, index)
        and backlog.is_settled(@stored_hour(name, index))
    }
  }

  prove every index, row in sheet.rows { row.hour == @stored_hour(name, index) }
  true
}

// The week's hours, worked out apart from the calendar's own functions.
pub spec fn State.stored_week(self, name: Name, season: Season, week: Week) -> [Hour] {
  range_list(168 * (week - 1), min(168 * week, season.hour_count()))
    .map(index => @stored_hour(name, index))
}

pub spec fn State.stored_hour(self, name: Name, index: Int) -> Hour {
  if 0 <= index < 366 * 24 { @hours.row((name, index)) else :missing } else { :missing }
}

pub spec fn State.is_recorded(self, name: Name, index: Int) -> Bool {
  0 <= index < 366 * 24 and @hours.row((name, index)) is not none
}

pub fn State.week_hours(self, name: Name, season: Season, week: Week) -> List<Hour> {
  claim result == @stored_week(name, season, week)

  (start, end) = season.span(week)
  List.filled_by(max(end - start, 0), i => @hour(name, start + i))
}

// What a certificate for the week has to say.
pub fn State.week_totals(self, name: Name, season: Season, week: Week) -> List<Total> {
  claim result.size == season.species.size
  claim every species, total in result {
    every part: Part {
      total.part(part) == recorded(season, @stored_week(name, season, week), species, part)
    }
  }

  recorded_totals(season, @week_hours(name, season, week))
}

// The week's hours as they would be if this amendment were approved.
pub fn State.hours_with(
  self,
  name: Name,
  season: Season,
  week: Week,
  id: Str,
  changes: [Change],
) -> List<Hour> {
  claim result == @amended_week(name, season, week, id, changes)

  (start, end) = season.span(week)
  List.filled_by(max(end - start, 0), i => {
    if changes.first_where(change => change.index == start + i) is some(change) {
      change.hour(id)
    } else {
      @hour(name, start + i)
    }
  })
}

spec fn State.amended_week(
  self,
  name: Name,
  season: Season,
  week: Week,
  id: Str,
  changes: [Change],
) -> [Hour] {
  range_list(168 * (week - 1), min(168 * week, season.hour_count()))
    .map(index => @amended_hour(name, index, id, changes))
}

spec fn State.amended_hour(self, name: Name, index: Int, id: Str, changes: [Change]) -> Hour {
  at = changes.find_where(change => change.index == index) else return @stored_hour(name, index)
  :amended(id, Amended { value: changes[at].value, sources: changes[at].sources })
}

// Whether the proposal starts from its certified week and its hours' readings as they are now,
// changes only that week's hours, and has the totals that they come to.
pub fn State.is_current(self, name: Name, id: Str, proposal: Proposal) -> Bool {
  // So an amendment never ends an audit whose reading came after it was proposed.
  claim every change in proposal.changes {
    if result {
      proposal.already_reread.has(change.index)
        == (@audits.row((name, change.index)) is some(:agreed(_) | :disputed(_)))
    }
  }

  // Nor does it replace a reading that its manager isn't shown.
  claim every change in proposal.changes {
    if result and @audits.row((name, change.index)) is some(:agreed(fish) | :disputed(fish)) {
      change.reading == @audits.row((name, change.index))
        or (change.value.basis is :observed
          and change.value.fish.map(figure => figure.passage) == fish)
    }
  }

  season = @seasons.get(name) else return false
  certificate = @certificates.get((name, proposal.week)) else return false
  hours = @hours_with(name, season, proposal.week, id, proposal.changes)
  are_for_week(proposal.changes, season, proposal.week)
    and proposal.revision == @revision(name, season, proposal.week)
    and proposal.already_reread == @reread_in_audits(name, proposal.changes)
    and not proposal.changes.any(change => change.hides(@audit(name, change.index)))
    and proposal.totals_before == certificate.totals
    and proposal.totals_after == recorded_totals(season, hours)
}
