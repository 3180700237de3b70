// Helpers for scenes in a season called "fall", which starts on 2026-09-01 and has coho alone. No
// fish go down, unless a count says so.
import json { Json }
import server/scenarios { Reply }
import ./team { Team, with_team }
import ./wire { FishView }

pub fn with_season(days: Int, target: Int?, rereads_per_week: Int, scene: fn(Team)) {
  with_team(team => {
    species = if target is some(fish) { ",\"target\":{fish}" } else { "" }
    season = "\{\"name\":\"fall\",\"first_day\":\"{date(1)}\",\"last_day\":\"{date(days)}\","
      + "\"rereads_per_week\":{rereads_per_week},\"species\":[\{\"name\":\"coho\"{species}}]}"
    expect team.manager.post("/seasons", season).status() == 201
    scene(team)
  })
}

// One day that's certified, whose first ten hours are each counted as 100 in murky water.
pub fn with_close_season(target: Int, scene: fn(Team)) {
  with_season(1, target, 0, team => {
    for hour in 0..10 { _ = count(team, 1, hour, 100, "murky") }
    count_quiet_hours(team, 1, (_, hour) => hour < 10)
    expect certify(team, 1).int_at("revision") == 24
    scene(team)
  })
}

pub fn date(day: Int) -> Text { "2026-09-{day.zero_pad(2)}" }

pub fn path(day: Int, hour: Int) -> Text { "/seasons/fall/hours/{date(day)}/{hour}" }

fn coho(up: Int, down: Int) -> Text { "\"fish\":\{\"coho\":\{\"up\":{up},\"down\":{down}}}" }

// This gives a reason, so it can also correct a count.
pub fn count(
  team: Team,
  day: Int,
  hour: Int,
  up: Int,
  water: Str = "clear",
  down: Int = 0,
) -> Reply {
  body = "\{\"water\":\"{water}\",\"reason\":\"why\",{coho(up, down)}}"
  team.counter.post("{path(day, hour)}/count", body)
}

pub fn select(team: Team, hours: Int) -> Reply {
  team.manager.post("/seasons/fall/selections", "\{\"hours\":{hours}}")
}

pub fn reread(team: Team, day: Int, hour: Int, up: Int) -> Reply {
  team.reviewer.post("{path(day, hour)}/reread", "\{{coho(up, 0)}}")
}

pub data Coho is Json { coho: FishView }

// An hour, as the biologist was shown it.
pub data Seen is Json {
  date: Text,
  hour: Int,
  status: Text,
  revision: Int,
  observed: Coho?,
  estimated: Coho?,
}

pub fn look(team: Team, day: Int, hour: Int) -> Seen {
  json.decode<Seen>(team.biologist.get(path(day, hour)).body)
}

pub fn history_size(team: Team, day: Int, hour: Int) -> Int {
  team.biologist.get("{path(day, hour)}/history").int_at("entries.size")
}

pub fn figures(up: Int, low: Int, high: Int) -> Text {
  "\{\"coho\":\{\"up\":{up},\"down\":0,\"net\":{up},\"low\":{low}.00,\"high\":{high}.00}}"
}

pub fn Seen.estimate(self) -> Text { json.encode(@estimated else panic("it has an estimate")) }

// Rules on the hour without reading it again.
pub fn rule(team: Team, seen: Seen, fish: Str, basis: Str = "estimated") -> Reply {
  body = "\{\"revision\":{seen.revision},\"reason\":\"why\",\"{basis}\":{fish}}"
  team.biologist.post("/seasons/fall/hours/{seen.date}/{seen.hour}/ruling", body)
}

pub fn rule_exactly(team: Team, day: Int, hour: Int, up: Int) -> Reply {
  rule(team, look(team, day, hour), figures(up, up, up), "observed")
}

pub fn accept(team: Team, seen: Seen) -> Reply { rule(team, seen, seen.estimate()) }

data SeenWeek is Json { hours: List<Seen> }

pub fn look_at_week(team: Team, week: Int) -> List<Seen> {
  json.decode<SeenWeek>(team.biologist.get("/seasons/fall/weeks/{week}/hours").body).hours
}

pub fn report_gap(team: Team, day: Int, hour: Int) -> Reply {
  team.counter.post("{path(day, hour)}/gap", `{"cause":"outage","reason":"why"}`)
}

// The days whose hour 6 a gap on this day is estimated from, by README.md. `hours` begins with the
// season's first.
pub fn source_days(hours: [Seen], day: Int) -> List<Int> {
  observed = List
    .filled_by(hours.size / 24, i => i + 1)
    .filter(other => (other - day).abs() <= 7 and hours[24 * other - 18].observed is not none)
  observed.filter(other => other < day).last_items(2)
    + observed.filter(other => other > day).first_items(2)
}

// Counts every hour as 0, but for those that are left out.
pub fn count_quiet_hours(team: Team, days: Int, is_left_out: fn(Int, Int) -> Bool) {
  for day in 1..=days {
    for hour in 0..24 {
      if not is_left_out(day, hour) { expect count(team, day, hour, 0).status() == 201 }
    }
  }
}

pub fn show_week(team: Team, week: Int) -> Reply { team.manager.get("/seasons/fall/weeks/{week}") }

pub fn certify(team: Team, week: Int) -> Reply {
  body = "\{\"revision\":{show_week(team, week).int_at("revision")}}"
  team.manager.post("/seasons/fall/weeks/{week}/certification", body)
}

pub fn show_totals(team: Team) -> Reply { team.manager.get("/seasons/fall/totals") }

// The season's coho, as in "4 observed, 24 estimated, 15.80 to 40.20".
pub fn totals_in(reply: Reply) -> Text {
  coho = "totals.coho"
  "{reply.int_at("{coho}.observed.net")} observed, {reply.int_at("{coho}.estimated.net")} estimated, "
    + "{reply.json_at("{coho}.low")} to {reply.json_at("{coho}.high")}"
}

// An item in a proposal's `hours`.
pub fn change(day: Int, hour: Int, basis: Str, fish: Str, seen_audit: Str? = none) -> Text {
  rest = if seen_audit is some(status) { ",\"audit\":\"{status}\"" } else { "" }
  "\{\"date\":\"{date(day)}\",\"hour\":{hour},\"{basis}\":{fish}{rest}}"
}

pub fn propose_changes(team: Team, week: Int, changes: [Text]) -> Reply {
  body = "\{\"reason\":\"why\",\"hours\":[{changes.join(",")}]}"
  team.biologist.post("/seasons/fall/weeks/{week}/amendments", body)
}

// Reads one hour, proposes these figures for it, and returns the amendment's id.
pub fn propose(team: Team, day: Int, hour: Int, basis: Str, fish: Str) -> Text {
  seen = json.parse(team.biologist.get(path(day, hour)).body).at("audit").opt_text()
  propose_changes(team, (day + 6) / 7, [change(day, hour, basis, fish, seen)]).text_at("id")
}

pub fn approve(team: Team, id: Str) -> Reply {
  team.manager.post("/seasons/fall/amendments/{id}/decision", `{"verdict":"approved"}`)
}

pub fn amend(team: Team, day: Int, hour: Int, basis: Str, fish: Str) {
  expect approve(team, propose(team, day, hour, basis, fish)).status() == 201
}

pub fn outcome(team: Team) -> Text { show_totals(team).text_at("targets.coho.outcome") }

pub fn is_final(team: Team) -> Bool { show_totals(team).json_at("is_final") == "true" }

pub fn audit(team: Team, hours: Int) -> Reply {
  team.biologist.post("/seasons/fall/audits", "\{\"hours\":{hours}}")
}

// How many of the week's audits are waiting, agreed and disputed.
pub fn audit_counts(team: Team, week: Int) -> (Int, Int, Int) {
  shown = show_week(team, week)
  (shown.int_at("audits.waiting"), shown.int_at("audits.agreed"), shown.int_at("audits.disputed"))
}

// The hour of the day of each item in the reviewers' queue.
pub fn queued(team: Team) -> List<Int> {
  queue = team.reviewer.get("/seasons/fall/rereads")
  List.filled_by(queue.int_at("hours.size"), i => queue.int_at("hours.{i}.hour"))
}

pub fn withdraw(team: Team) -> Reply {
  team.manager.post("/seasons/fall/audits/withdrawal", `{"reason":"the tapes are lost"}`)
}

pub fn propose_with_audits(team: Team, week: Int, changes: [Text]) -> Reply {
  body = "\{\"reason\":\"why\",\"with_audits\":true,\"hours\":[{changes.join(",")}]}"
  team.biologist.post("/seasons/fall/weeks/{week}/amendments", body)
}
