// Takes the largest season through the built server: 366 days of 20 species, at the most fish that
// an hour may have. It's run in an empty folder, with the program's path in PROGRAM, a free port in
// PORT, and its address in URL. `main` lists the steps.
import error
import exec
import json { Json }
import settings
import tasks
import time { Date }
import web

const password = "a long password"
const longest_reason = "\"reason\":\"{"a".repeat(2000)}\""

data Login is Json { name: Text, password: Text }
data Joined is Json { id: Text, token: Text }

// Starts the server, and waits until it says that it's ready.
fn start() -> exec.Child {
  program = settings.program("PROGRAM") else panic("PROGRAM isn't set")
  options = exec.Start {
    output: :pipe,
    error: :inherit,
    overrides: exec.any_environment(),
    settings: [
      exec.EnvVar { name: "MANAGER_NAME", value: "manager" },
      exec.EnvVar { name: "MANAGER_PASSWORD", value: password },
    ],
  }

  :started(server) = exec.start(program, options) else panic("the server didn't start")
  if Exec.stream(server, :output)?.next() is none { panic("the server didn't start") }
  server
}

fn enter(path: Url, name: Str) -> (Text, web.Client) {
  url = settings.url("URL") else panic("URL isn't set")
  var api = web.Client { site: web.site(url) }
  joined = api.post_json<Joined>(path, json.encode(Login { name, password }))
  api.auth = web.bearer_from_secret(copy joined.token, url)
  (joined.id, api)
}

// Fails unless the reply is a 2xx.
fn send(api: web.Client, method: Str, path: Url, body: Str) {
  request = web.Request { method, body: :bytes("application/json", body) }
  _ = api.request(path, request)
}

fn hire(manager: web.Client, role: Str) -> web.Client {
  (id, api) = enter("/join", role)
  send(manager, "PUT", "/people/{id}", "\{\"role\":\"{role}\"}")
  api
}

fn species(i: Int) -> Text { "species-{i.zero_pad(32)}" }

fn for_each_species(fish: Str) -> Text {
  "\{{List.filled_by(20, i => "\"{species(i)}\":{fish}").join(",")}}"
}

fn date_of(index: Int) -> Date {
  Date.of(2024, 1, 1)?.plus_days(index / 24) else panic("that's a date")
}

fn check(holds: Bool, what: LogLine) {
  if not holds { fail error.other(what) }
}

data Team { manager: web.Client, counter: web.Client, reviewer: web.Client, biologist: web.Client }

fn hire_team() -> Team {
  manager = enter("/login", "manager").1
  (counter, reviewer, biologist) =
    (hire(manager, "counter"), hire(manager, "reviewer"), hire(manager, "biologist"))
  Team { manager, counter, reviewer, biologist }
}

fn Team.open_season(self, name: Str, rereads_per_week: Int) {
  listed = List.filled_by(20, i => "\{\"name\":\"{species(i)}\",\"target\":1000000000}").join(",")
  plan =
    `"first_day":"2024-01-01","last_day":"2024-12-31",` + "\"rereads_per_week\":{rereads_per_week}"
  send(@manager, "POST", "/seasons", "\{\"name\":\"{name}\",{plan},\"species\":[{listed}]}")
}

fn Team.show(self, path: Url) -> json.Tree { @manager.get_json<json.Tree>(path) }

fn Team.count(self, season: Str, index: Int, fish: Str) {
  body = "\{\"water\":\"murky\",\"fish\":{fish}}"
  send(@counter, "POST", "/seasons/{season}/hours/{date_of(index)}/{index % 24}/count", body)
}

fn Team.reread(self, season: Str, index: Int, fish: Str) {
  body = "\{\"fish\":{fish}}"
  send(@reviewer, "POST", "/seasons/{season}/hours/{date_of(index)}/{index % 24}/reread", body)
}

fn Team.queue_size(self, season: Str) -> Int {
  @reviewer.get_json<json.Tree>("/seasons/{season}/rereads").at("hours").items().count()
}

fn Team.certify(self, season: Str, week: Int, revision: Int) {
  body = "\{\"revision\":{revision}}"
  send(@manager, "POST", "/seasons/{season}/weeks/{week}/certification", body)
}

// Returns the amendment's id.
fn Team.propose(self, season: Str, week: Int, body: Text) -> Text {
  @biologist.post_json<json.Tree>("/seasons/{season}/weeks/{week}/amendments", body).at("id").text()
}

// Sends as many as a page may have, each with these changes.
fn Team.propose_a_page(self, season: Str, week: Int, changes: [Text]) {
  body = "\{{longest_reason},\"hours\":[{changes.join(",")}]}"
  for _ in 0..20 {
    send(@biologist, "POST", "/seasons/{season}/weeks/{week}/amendments", body)
  }
}

fn Team.approve(self, season: Str, id: Str) {
  send(@manager, "POST", "/seasons/{season}/amendments/{id}/decision", `{"verdict":"approved"}`)
}

// ---- The season "big", which has gaps, and meets its targets

const most_fish = for_each_species(`{"up":1000000,"down":1}`)

// Every tenth day is left to be estimated.
fn count_all_but_the_last_day(team: Team) {
  team.open_season("big", 8)
  _ = tasks.map_index(365 * 24, 32, index => {
    if index / 24 % 10 != 9 { team.count("big", index, most_fish) }
  })
}

// The last day is dropped and added again, 50 times, before it's counted.
fn move_the_last_day(team: Team) {
  for i in 0..100 {
    move = "\{\"last_day\":\"2024-12-{30 + i % 2}\",{longest_reason}}"
    send(team.manager, "POST", "/seasons/big/last_day", move)
  }

  for index in 365 * 24..366 * 24 { team.count("big", index, most_fish) }
}

// All of the hours tie, so the earliest are selected.
fn reread_and_certify_week_1(team: Team) {
  send(team.reviewer, "POST", "/seasons/big/selections", `{"hours":1000}`)
  check(team.queue_size("big") == 1000, "the queue is wrong")
  for index in 0..168 { team.reread("big", index, most_fish) }
  team.certify("big", 1, team.show("/seasons/big/weeks").at("weeks").item(0).at("revision").int())
}

// Each proposal replaces the whole week, and the first is approved.
fn amend_week_1(team: Team) {
  figures =
    for_each_species(`{"up":0,"down":1000000,"net":-1000000,"low":-2000000.00,"high":2000000.00}`)
  changes = List.filled_by(168, i => {
    "\{\"date\":\"{date_of(i)}\",\"hour\":{i % 24},\"estimated\":{figures}}"
  })

  team.propose_a_page("big", 1, changes)
  team.approve("big", team.show("/seasons/big/amendments").at("amendments").item(0).at("id").text())
}

fn check_what_was_saved(team: Team) {
  hours = team.show("/seasons/big/weeks/2/hours")
  check(hours.at("hours").items().count() == 168, "hours are missing")
  moves = team.show("/seasons/big/last_day")
  check(moves.at("changes").items().count() == 100, "moves are missing")
  totals = team.show("/seasons/big/totals")
  total = totals.at("totals").at(species(19))
  check(total.at("observed").at("net").int() == (366 - 36 - 7) * 24 * 999_999, "observed is wrong")
  check(
    total.at("estimated").at("net").int() == 36 * 24 * 999_999 - 168 * 1_000_000,
    "estimated is wrong",
  )
  check(totals.at("targets").at(species(19)).at("outcome").text() == "met", "the outcome is wrong")
}

data Seen is Json { date: Date, hour: Int, revision: Int, estimated: json.RawJson? }
data HourList is Json { hours: List<Seen> }
data Ruling is Json { revision: Int, estimated: json.RawJson, reason: Text }

fn accept_every_estimate(team: Team) {
  for week in 2..=53 {
    for seen in team.biologist.get_json<HourList>("/seasons/big/weeks/{week}/hours").hours {
      estimated = seen.estimated else continue
      ruling = json.encode(Ruling { revision: seen.revision, estimated, reason: "accepted" })
      send(team.biologist, "POST", "/seasons/big/hours/{seen.date}/{seen.hour}/ruling", ruling)
    }
  }
}

// It's a source of one estimate, which is in week 52.
fn correct_a_source(team: Team) {
  correction =
    "\{\"water\":\"murky\",\"reason\":\"a slip\",\"fish\":{for_each_species(`{"up":1,"down":1}`)}}"
  send(team.counter, "POST", "/seasons/big/hours/{date_of(360 * 24)}/0/count", correction)
  weeks = team.show("/seasons/big/weeks").at("weeks")
  for week in 2..=53 {
    gaps = weeks.item(week - 1).at("backlog").at("gaps_to_rule").int()
    check(gaps == if week == 52 { 1 } else { 0 }, "the wrong estimates are outdated")
  }
}

// ---- The season "close", which is as large, and ends undecided

const close_fish = for_each_species(`{"up":120000,"down":0}`)

fn rereads_to_settle(team: Team) -> Int {
  team.show("/seasons/close/totals").at("targets").at(species(19)).at("rereads_to_settle").int()
}

fn count_and_certify_every_week(team: Team) {
  team.open_season("close", 0)
  _ = tasks.map_index(366 * 24, 32, index => team.count("close", index, close_fish))
  for week in 1..=53 {
    team.certify("close", week, if week == 53 { 48 } else { 168 })
  }

  // The low total is 209,440,000 short, and each hour would add 30,000.
  check(rereads_to_settle(team) == 6_982, "rereads_to_settle is wrong")
}

fn audit_every_hour(team: Team) {
  for _ in 0..9 {
    send(team.biologist, "POST", "/seasons/close/audits", `{"hours":1000}`)
  }

  check(team.queue_size("close") == 366 * 24, "audits are missing from the queue")
}

fn read_two_weeks_and_withdraw_the_rest(team: Team) {
  for index in 0..2 * 168 { team.reread("close", index, close_fish) }
  body: Text = "\{{longest_reason}}"
  reply = team.manager.post_json<json.Tree>("/seasons/close/audits/withdrawal", body)
  check(reply.at("withdrawn").int() == 366 * 24 - 2 * 168, "the wrong audits were withdrawn")
}

fn take_in_the_readings_of_week_1(team: Team) {
  team.approve("close", team.propose("close", 1, "\{{longest_reason},\"with_audits\":true}"))
  check(rereads_to_settle(team) == 6_982 - 168, "the readings weren't taken in")
}

const widest_figures =
  for_each_species(`{"up":1000000,"down":1000000,"low":-2000000.00,"high":2000000.00}`)

// Each proposal gives every hour an estimate, with sources on both sides and a reading. The first
// is approved.
fn amend_week_2_over_its_readings(team: Team) {
  changes = List.filled_by(168, i => {
    "\{\"date\":\"{date_of(168 + i)}\",\"hour\":{i % 24},\"audit\":\"agreed\",\"estimated\":{widest_figures}}"
  })

  team.propose_a_page("close", 2, changes)

  // Each is large enough to fill a page, and the first page is week 1's.
  next = team.show("/seasons/close/amendments").at("next").text()
  shown = team.show("/seasons/close/amendments?from={next}").at("amendments").item(0)
  reading = shown.at("hours").item(167).at("audit_reading")
  check(reading.at(species(19)).at("up").int() == 120_000, "a reading isn't shown")
  team.approve("close", shown.at("id").text())
}

// It's a source of seven of those estimates.
fn amend_a_source(team: Team) {
  change = "\{\"date\":\"{date_of(2 * 168)}\",\"hour\":0,\"observed\":{widest_figures}}"
  team.approve("close", team.propose("close", 3, "\{\"reason\":\"a slip\",\"hours\":[{change}]}"))
  week = team.show("/seasons/close/weeks/2")
  check(week.at("outdated_estimates").items().count() == 7, "the wrong amendments are outdated")
}

// A failure belongs to the last step that was logged.
fn step<E>(name: LogLine, work: fn() fails E) {
  Log.line("step: {name}")
  work()
}

fn main() {
  var server = start()
  team = hire_team()

  step("count a season with gaps", () => count_all_but_the_last_day(team))
  step("move its last day", () => move_the_last_day(team))
  step("reread and certify week 1", () => reread_and_certify_week_1(team))
  step("amend week 1", () => amend_week_1(team))
  step("kill the server, and see what it saved", () => {
    _ = exec.stop(server, :kill, 0s)
    server = start()
    check_what_was_saved(team)
  })

  step("accept every estimate", () => accept_every_estimate(team))
  step("correct a ruling's source", () => correct_a_source(team))

  step("count and certify a close season", () => count_and_certify_every_week(team))
  step("audit every hour", () => audit_every_hour(team))
  step("read some audits, and withdraw the rest", () => read_two_weeks_and_withdraw_the_rest(team))
  step("take in the readings of week 1", () => take_in_the_readings_of_week_1(team))
  step("amend week 2 over its readings", () => amend_week_2_over_its_readings(team))
  step("amend an amendment's source", () => amend_a_source(team))

  step("stop the server", () => {
    check(exec.stop(server, :term, 10s) is :exited(0), "the server didn't stop cleanly")
  })
}
