// The routes that select hours for a second reader, and take the second reading. blind.stet
// proves what their replies can tell a reviewer.
part blind

import error
import json { Json }
import time { Date }
import server/http { Request, Response, SignedIn }
import server/saved_state { Tx }
import server/verbs { Verbs }
import ./access
import ./audit { AuditStatus, Reading }
import ./fish { Passage }
import ./hour { Hour, Status, Water }
import ./hours
import ./place { Place }
import ./priority { Candidate, Stake }
import ./season { HourIndex, HourOfDay, hours_per_day, Name, Season, Week, week_of }
import ./state { database, State }
import ./wire { SentPassage }

pub fn add_routes(edit router: http.Router<Text>) {
  router.write("POST /seasons/:name/selections", select_hours)
  router.read("GET /seasons/:name/rereads", show_queue)
  router.write("POST /seasons/:name/hours/:date/:hour/reread", report_reread)
}

// Reviewers see this, so it mustn't have any fish in it.
pub data Task { date: Date, hour: Int, water: Water, stake: Stake }
pub data TaskList is Json { hours: List<Task> }

pub fn task_list(season: Season, candidates: [Candidate]) -> TaskList {
  claim result.hours.size == candidates.size
  claim every i, candidate in candidates {
    task = result.hours[i]
    task.date == season.date_of(candidate.index)
      and task.hour == candidate.index % 24
      and task.stake == candidate.priority.stake
  }

  tasks = candidates.map(candidate => Task {
    date: season.date_of(candidate.index),
    hour: candidate.index % hours_per_day,
    water: candidate.water,
    stake: candidate.priority.stake,
  })

  TaskList { hours: tasks }
}

pub type BatchSize = Int where 1 <= it <= 1_000
pub data NewSelection is Json { hours: BatchSize, week: Week? }

// A selection takes hours before their week is certified, and an audit takes them afterward.
pub type Purpose = selection | audit

// Whether a selection or an audit, of this week or of any, may take the hour.
spec fn is_open(
  state: State,
  name: Name,
  purpose: Purpose,
  week: Week?,
  candidate: Candidate,
) -> Bool {
  its_week = week_of(candidate.index)
  certificate = state.certificates.row((name, its_week))
  not candidate.is_selected
    and (week else its_week) == its_week
    and if purpose is :selection {
      certificate is none
    } else {
      certificate is not none and state.audits.row((name, candidate.index)) is none
    }
}

pub fn choose(
  state: State,
  name: Name,
  season: Season,
  purpose: Purpose,
  new: NewSelection,
  now: Moment,
) -> List<Candidate> {
  spec open = priority.ranked(state.sheet(name, season, now))
    .filter(candidate => is_open(state, name, purpose, new.week, candidate))
  claim if succeeds { result == open[..min(new.hours, open.size)] }

  // No hour is passed over for one that matters less.
  claim if succeeds {
    every passed_over in open[result.size..] {
      every chosen in result { chosen.comes_before(passed_over) }
    }
  }

  if new.week is some(week) {
    _ = place.find_week(state, name, week)
    match purpose {
      :selection => place.check_uncertified(state, name, week)
      :audit => _ = place.find_certificate(state, name, week)
    }
  }

  var chosen = priority.ranked(state.sheet(name, season, now)).filter(candidate => {
    week = week_of(candidate.index)
    is_wanted = new.week is none or new.week == week
    is_wanted and not candidate.is_selected and match purpose {
      :selection => not state.is_certified(name, week)
      :audit => state.is_certified(name, week) and state.audit(name, candidate.index) is none
    }
  })

  chosen.truncate(new.hours)
  chosen
}

fn select_hours(
  caller: SignedIn<Text>,
  request: Request,
  name: Name,
  new: NewSelection,
) -> Response {
  database.write(request, caller, (state, tx) => {
    access.permit(state, tx.user_id, :select)
    http.json_of(200, make_selection(edit state, tx, name, place.find_season(state, name), new))
  })
}

fn make_selection(
  edit state: State,
  tx: Tx,
  name: Name,
  season: Season,
  new: NewSelection,
) -> TaskList {
  // The chosen hours are selected and listed, and no others.
  claim if succeeds {
    chosen = choose(old state, name, season, :selection, new, tx.now)
    result == task_list(season, chosen) and every index: HourIndex {
      if chosen.any(candidate => candidate.index == index) {
        state.stored_hour(name, index) is :selected(_)
      } else {
        state.stored_hour(name, index) == (old state).stored_hour(name, index)
      }
    }
  }

  chosen = choose(state, name, season, :selection, new, tx.now)
  state.select_all(tx, name, chosen)
  task_list(season, chosen)
}

fn show_queue(caller: SignedIn<Text>, request: Request, name: Name) -> TaskList {
  now = Clock.now()
  database.read(request, state => {
    access.permit(state, caller.id, :see_plans)
    queue(state, name, place.find_season(state, name), now)
  })
}

spec fn is_queued(state: State, name: Name, candidate: Candidate) -> Bool {
  candidate.is_selected or state.audits.row((name, candidate.index)) is some(:waiting)
}

// The order follows the totals as they are now, and not as they were at the selection.
fn queue(state: State, name: Name, season: Season, now: Moment) -> TaskList {
  claim result == task_list(
    season,
    priority.ranked(state.sheet(name, season, now))
      .filter(candidate => is_queued(state, name, candidate)),
  )

  waiting = priority.ranked(state.sheet(name, season, now))
    .filter(candidate => candidate.is_selected or state.is_audit_waiting(name, candidate.index))
  task_list(season, waiting)
}

data NewReread is Json { fish: Map<Name, SentPassage> }

fn report_reread(
  caller: SignedIn<Text>,
  request: Request,
  name: Name,
  date: Date,
  hour: HourOfDay,
  new: NewReread,
) -> Response {
  database.write(request, caller, (state, tx) => {
    access.permit(state, tx.user_id, :reread)
    at = place.find_hour(state, name, date, hour)
    if not state.is_audit_waiting(name, at.index) { place.check_open(state, at, tx.now) }
    take_reread(edit state, tx, at, new)
  })
}

fn take_reread(edit state: State, tx: Tx, at: Place, new: NewReread) -> Response {
  claim if (old state).is_audit_waiting(at.name, at.index) {
    state.only_adds_audit_steps_to(old state)
  }

  if state.is_audit_waiting(at.name, at.index) {
    :counted(first) = state.hour(at.name, at.index) else fail not_selected()
    reading = Reading(first, read_second(state, tx, at, new))
    state.record_audit(tx, at.name, at.index, reading.audit(), none)
    hours.receipt(at, if reading.agrees { :agreed } else { :disputed })
  } else {
    :selected(first) = state.hour(at.name, at.index) else fail not_selected()
    reread = Hour.reread(first, read_second(state, tx, at, new))
    state.record(tx, at.name, at.index, reread, none)
    hours.receipt(at, reread.status())
  }
}

fn not_selected() -> error.Error {
  error.conflict("That hour isn't waiting for a second reader.", code: "not_selected")
}

// The fish that were sent, unless their sender counted the hour.
fn read_second(state: State, tx: Tx, at: Place, new: NewReread) -> List<Passage> {
  // A counter may have become a reviewer since.
  if state.has_counted(tx.user_id, at.name, at.index) {
    fail error.forbidden("Nobody rereads their own count.", code: "own_count")
  }

  wire.read_passages(at.season, new.fish)
}
