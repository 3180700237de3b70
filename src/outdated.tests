// What becomes of a ruling on a gap when the hours that it came from change.
import tasks
import server/scenarios { kill, start }
import ./scene {
  date, hour_6, Plan, refusal, Seen, source_days, Team, totals_in, two_species, week_of_day,
  with_season,
}
import ./wire { FishView }

// Hour 6 of each of the first week's days but the one that's counted, from one reading.
fn six_gaps(team: Team, counted_day: Int = 1) -> List<Seen> {
  team.look_at_week(1).filter(seen => seen.hour == 6 and seen.date != date(counted_day))
}

fn accept_six(team: Team, counted_day: Int = 1) {
  for seen in six_gaps(team, counted_day) { expect team.accept(seen).status() == 201 }
}

fn expect_six(team: Team, status: Str, fish: Str, counted_day: Int = 1) {
  expect six_gaps(team, counted_day)
      .count(seen => seen.status == status and seen.estimate() == fish)
    == 6
}

// One count of 400, and six estimates that were accepted from it.
fn with_typo(scene: fn(Team)) {
  with_season(Plan { days: 7, target: 100 }, team => {
    team.count_quiet_hours(7, (_, hour) => hour == 6)
    _ = team.count(1, 6, 400)
    accept_six(team)
    expect_six(team, "ruled", team.figures(400, 200, 600))
    scene(team)
  })
}

test "estimates that were accepted from a typo are made again when it's corrected" with scenarios {
  with_typo(team => {
    revision = team.show_week(1).int_at("revision")
    _ = team.correct(1, 6, 4)
    kill()
    start([])

    totals = "4 observed, 24 estimated, 15.80 to 40.20"
    expect team.totals() == totals and team.outcome() == "missed"
    expect_six(team, "outdated", team.figures(4, 2, 6))
    week = team.show_week(1)
    expect week.int_at("backlog.gaps_to_rule") == 6 and totals_in(week) == totals
    expect refusal(team.certify(1)) == "409 not_ready"

    // The only step was the correction.
    expect week.int_at("revision") == revision + 1
    expect team.statuses_in_history(2, 6) == ["ruled"]

    accept_six(team)
    expect totals_in(team.certify(1)) == totals
    expect team.is_final() and team.outcome() == "missed"
  })
}

test "a ruling is outdated only while its source is outside its old range, or isn't observed"
    with scenarios {
  with_typo(team => {
    for (up, status, estimated) in [
      (380, "ruled", 2_400),
      (421, "outdated", 2_526),
      (420, "ruled", 2_400),
      (379, "outdated", 2_274),
    ] {
      _ = team.correct(1, 6, up)
      expect six_gaps(team).all(seen => seen.status == status)
      expect team.show_totals().int_at("totals.coho.estimated.net") == estimated
    }

    _ = team.report_gap(1, 6, reason: "why")
    expect team.show_week(1).int_at("backlog.gaps_to_rule") == 7
    expect team.show_totals().int_at("hours_without_estimate") == 7
    expect team.outcome() == "undecided"

    _ = team.correct(1, 6, 400)
    expect_six(team, "ruled", team.figures(400, 200, 600))
    expect team.show_totals().int_at("totals.coho.estimated.net") == 2_400
  })
}

test "estimates that were accepted during a dispute don't outlast the ruling on it" with scenarios {
  with_season(Plan { days: 7, target: 600 }, team => {
    team.count_quiet_hours(7, (_, hour) => hour == 6)
    _ = team.count(7, 6, 400)
    _ = team.select(1)
    expect team.reread(7, 6, 100).text_at("status") == "disputed"
    accept_six(team, counted_day: 7)
    expect_six(team, "ruled", team.figures(400, 100, 600), counted_day: 7)
    expect team.biologist.get(team.path(7, 6)).json_at("observed") == team.figures(400, 100, 420)

    for (up, status, estimated) in [
      (380, "ruled", 2_400),
      (379, "outdated", 2_274),
      (100, "outdated", 600),
    ] {
      expect team.rule(7, 6, "observed", team.exactly(up)).status() == 201
      expect six_gaps(team, counted_day: 7).all(seen => seen.status == status)
      expect team.show_totals().int_at("totals.coho.estimated.net") == estimated
    }

    expect team.show_week(1).int_at("backlog.gaps_to_rule") == 6
    expect refusal(team.certify(1)) == "409 not_ready"
    accept_six(team, counted_day: 7)
    expect totals_in(team.certify(1)) == "100 observed, 600 estimated, 400.00 to 1000.00"
    expect team.outcome() == "undecided" and team.is_final()
  })
}

type Reading = Int where 12 <= it <= 28

// Day 2 is ruled on before day 1 is reread, and day 3 afterward. Both estimates are of the first
// count, so the second reading shouldn't let one outlast the other.
test "a dispute lets no estimate stand that's further from the ruling than its count's margin" (
  first: Reading,
  is_murky: Bool,
  second: Reading,
  rulings: [Reading; 4],
) with scenarios {
  if first == second { return }
  with_season(Plan { days: 3 }, team => {
    _ = team.count(1, 6, first, if is_murky { "murky" } else { "clear" })
    _ = team.select(1)
    expect team.accept(team.look(2, 6)).status() == 201
    _ = team.reread(1, 6, second)
    expect team.accept(team.look(3, 6)).status() == 201
    expect [2, 3].all(day => team.look(day, 6).status == "ruled")

    for up in rulings {
      expect team.rule(1, 6, "observed", team.exactly(up)).status() == 201
      stands = 100 * (up - first).abs() <= first * if is_murky { 25 } else { 5 }
      status = if stands { "ruled" } else { "outdated" }
      for day in [2, 3] { expect team.look(day, 6).status == status }
    }
  })
}

test "estimates don't keep fish that were corrected away, though the net is the same"
    with scenarios {
  with_season(Plan { days: 7, target: 300 }, team => {
    team.count_quiet_hours(7, (_, hour) => hour == 6)
    _ = team.count(7, 6, 1_100, down: 1_000)
    accept_six(team, counted_day: 7)
    for (down, status) in [(790, "ruled"), (789, "outdated"), (0, "outdated")] {
      _ = team.correct(7, 6, down + 100, down: down)
      expect six_gaps(team, counted_day: 7).all(seen => seen.status == status)
    }

    expect team.show_week(1).int_at("backlog.gaps_to_rule") == 6
    expect team.totals() == "100 observed, 600 estimated, 395.00 to 1005.00"

    accept_six(team, counted_day: 7)
    _ = team.select(1)
    expect team.reread(7, 6, 100).text_at("status") == "agreed"
    expect totals_in(team.certify(1)) == "100 observed, 600 estimated, 400.00 to 1000.00"
    expect team.show_totals().int_at("totals.coho.estimated.down") == 0
    expect team.outcome() == "met" and team.is_final()
  })
}

test "a certified week keeps an outdated estimate, and isn't final until that's amended"
    with scenarios {
  with_season(Plan { days: 8 }, team => {
    team.count_quiet_hours(8, (day, hour) => day >= 7 and hour == 6)
    _ = team.report_gap(7, 6)
    _ = team.count(8, 6, 300)
    seen = team.look(7, 6)
    expect seen.estimate() == team.figures(100, 0, 315) and team.accept(seen).status() == 201
    certified = team.certify(1)
    hours = team.look_at_week(1)

    _ = team.correct(8, 6, 3)
    expect team.certify(2).status() == 201
    expect not team.is_final()
    expect certified.json_at("outdated_estimates") == "[]"
    expect team.show_week(1).body
      == certified.body.replace("[]", `[{"date":"2026-09-07","hour":6}]`)
    expect team.look_at_week(1) == hours and team.look(7, 6).status == "ruled"

    team.amend(7, 6, "estimated", `{"coho":{"up":1,"down":0,"low":0,"high":3.15}}`)
    team.expect_outdated(1, [])
    expect team.totals() == "3 observed, 1 estimated, 2.85 to 6.30" and team.is_final()
  })
}

test "a ruling is outdated by an audit's difference only once that's amended" with scenarios {
  with_season(Plan { days: 8 }, team => {
    team.count_quiet_hours(8, (day, hour) => day >= 7 and hour == 6)
    _ = team.report_gap(7, 6)
    _ = team.count(8, 6, 300)
    _ = team.accept(team.look(7, 6))
    expect team.certify(1).int_at("totals.coho.estimated.net") == 100
    expect refusal(team.audit(1, week: 2)) == "409 not_certified"

    expect team.certify(2).status() == 201
    expect team.audit(1).json_at("hours")
      == `[{"date":"2026-09-08","hour":6,"water":"clear","stake":"routine"}]`
    expect team.reread(8, 6, 3).status() == 201
    team.expect_outdated(1, [])

    team.amend(8, 6, "observed", team.exactly(3))
    team.expect_outdated(1, [7])
    expect not team.is_final()
  })
}

test "a ruling's sources are at most seven days away" with scenarios {
  with_season(Plan { days: 9 }, team => {
    _ = team.count(1, 6, 400)
    for day in [8, 9] { _ = team.rule(day, 6, "estimated", team.exactly(9)) }

    _ = team.correct(1, 6, 4)
    expect [8, 9].map(day => team.look(day, 6).status) == ["outdated", "ruled"]
  })
}

fn count_chum(team: Team, up: Int, down: Int) {
  fish = "\{\"coho\":\{\"up\":5,\"down\":0},\"chum\":\{\"up\":{up},\"down\":{down}}}"
  body = "\{\"water\":\"clear\",\"reason\":\"why\",\"fish\":{fish}}"
  expect team.counter.post("{team.path(1, 0)}/count", body).status() == 201
}

test "a ruling follows each species' net, up and down, whatever figures it gave" with scenarios {
  with_season(two_species, team => {
    count_chum(team, 20, 0)
    expect team.rule(2, 0, "estimated", team.exactly(70)).status() == 201
    for (up, down, status) in [(120, 100, "outdated"), (22, 2, "ruled"), (20, 2, "outdated")] {
      count_chum(team, up, down)
      expect team.look(2, 0).status == status
    }

    // A counter can't throw the ruling away, since it may hold again.
    expect refusal(team.report_gap(2, 0)) == "409 ruled"
  })
}

test "of a certification and a correction in the next week, the estimate is flagged either way"
    with scenarios {
  with_season(Plan { days: 8 }, team => {
    team.count_quiet_hours(7, (day, hour) => day == 7 and hour == 6)
    _ = team.count(8, 6, 300)
    _ = team.accept(team.look(7, 6))
    revision = team.show_week(1).int_at("revision")
    replies = simulate(only: [], () => tasks.map_index(2, i => {
      if i == 0 { team.certify_revision(1, revision) } else { team.correct(8, 6, 3) }
    }))

    expect replies[1].status() == 201
    week = team.show_week(1)
    if replies[0].status() == 201 {
      expect week.int_at("outdated_estimates.size") == 1
    } else {
      expect refusal(replies[0]) == "409 not_ready" and week.int_at("backlog.gaps_to_rule") == 1
    }
  })
}

// The rest of this file does any work on hour 6 of the days around a week's end, and compares the
// server with a model. That keeps what each ruling's biologist could see, and follows README.md.

type Day = Int where 6 <= it <= 9
type Few = Int where 18 <= it <= 22  // A count of 20 has a range of 19 to 21.
type Week = Int where 1 <= it <= 2

type Work =
  | count(Day, Few)
  | gap(Day)
  | rule(Day)
  | estimate_a_selected_hour
  | certify(Week)
  | amend(Day, Few, is_observed: Bool)

type Spell = List<Work> where it.size <= 12

// For each gap that has a ruling, or hour that was amended to an estimate, its sources' days and
// figures at the time.
type Rulings = Map<Int, List<(Int, FishView)>>

const ruled_fish = `{"coho":{"up":500,"down":0,"net":500,"low":500.00,"high":500.00}}`

fn all_hours(team: Team) -> List<Seen> { team.look_at_week(1) + team.look_at_week(2) }

fn observed_on(hours: [Seen], day: Int) -> FishView? { hour_6(hours, day).observed?.coho }

fn sources_of(hours: [Seen], day: Int) -> List<(Int, FishView)> {
  source_days(hours, day)
    .map(other => (other, observed_on(hours, other) else panic("a source is observed")))
}

fn is_certified(team: Team, week: Int) -> Bool {
  team.show_week(week).text_at("status") == "certified"
}

// Some of it is refused.
fn carry_out(team: Team, work: Work, edit rulings: Rulings) {
  match work {
    :count(day, up) => if team.correct(day, 6, up).status() == 201 { _ = rulings.swap_remove(day) }
    :gap(day) => _ = team.report_gap(day, 6, reason: "why")
    :rule(day) => {
      _ = team.report_gap(day, 6, reason: "why")
      hours = all_hours(team)
      was_selected = team.history(day, 6).contains(`"selected"`)
      if team.rule_as_seen(hour_6(hours, day), "estimated", ruled_fish).status() == 201
          and not was_selected {
        rulings[day] = sources_of(hours, day)
      }
    }
    :estimate_a_selected_hour => {
      _ = team.select(1)
      for seen in all_hours(team).filter(seen => seen.status == "selected") {
        expect team.rule_as_seen(seen, "estimated", ruled_fish).status() == 201
      }
    }
    :certify(week) => {
      is_held_up = outdated_days(all_hours(team), rulings, week).size > 0
      if team.certify(week).status() == 201 { expect not is_held_up }
    }
    :amend(day, up, is_observed) => if is_certified(team, week_of_day(day)) {
      if is_observed {
        team.amend(day, 6, "observed", team.exactly(up))
        _ = rulings.swap_remove(day)
      } else {
        rulings[day] = sources_of(all_hours(team), day)
        team.amend(day, 6, "estimated", ruled_fish)
      }
    }
  }
}

fn outdated_days(hours: [Seen], rulings: Rulings, week: Int) -> List<Int> {
  outdated = rulings.filter((_, sources) => sources.any(((day, then)) => {
    now = observed_on(hours, day) else return true
    (low, high) = (then.low else panic("it has a range"), then.high else panic("it has a range"))
    not (low.units <= 100 * now.net <= high.units)
  }))

  outdated.keys().filter(day => week_of_day(day) == week).sorted()
}

fn expect_as_modeled(team: Team, rulings: Rulings) {
  hours = all_hours(team)
  var is_final = true, reopened = List<Int>()
  for week in 1..=2 {
    (shown, outdated) = (team.show_week(week), outdated_days(hours, rulings, week))
    if is_certified(team, week) {
      team.expect_outdated(week, outdated)
      is_final = is_final and outdated.is_empty()
    } else {
      gaps = team.look_at_week(week).count(seen => seen.status == "gap")
      expect shown.int_at("backlog.gaps_to_rule") == gaps + outdated.size
      is_final = false
      reopened.extend(outdated)
    }
  }

  for day in 1..=9 {
    seen = hour_6(hours, day)
    expect (seen.status == "outdated") == reopened.has(day)
    if reopened.has(day) {
      ups = sources_of(hours, day).map(source => source.1.up)
      mean = if ups.is_empty() { none } else { some((2 * ups.sum() + ups.size) / (2 * ups.size)) }
      expect seen.estimated?.coho.up == mean
    } else if rulings.has(day) {
      was_amended = team.history(day, 6).contains(`"amended"`)
      expect seen.status == if was_amended { "amended" } else { "ruled" }
      expect seen.estimate() == ruled_fish
    }
  }

  expect team.is_final() == is_final
  expect team.show_totals().int_at("totals.coho.estimated.up")
    == hours.sum(seen => seen.estimated?.coho.up else 0)
}

test "no ruling outlasts the figures that it came from, and no other is reopened" (
  certified_first: Week?,
  spell: Spell,
) with scenarios {
  set_time_limit(5m)
  with_season(Plan { days: 9 }, team => {
    team.count_quiet_hours(9, (_, hour) => hour == 6)
    for day in 1..=9 {
      _ = team.count(day, 6, if day >= 6 { 20 } else { 0 })
    }

    if certified_first is some(week) { expect team.certify(week).status() == 201 }
    var rulings = Rulings()
    for work in spell {
      carry_out(team, work, edit rulings)
      expect_as_modeled(team, rulings)
    }
  })
}
