// Takes the largest season through the built server: 366 days of 20 species, at the most fish that
// an hour may have. It's run in an empty folder, with the program's path in PROGRAM, a free port in
// PORT, and its address in URL.
import error
import exec
import json { Json }
import settings
import tasks
import time { Date }
import web

const password = "a long password"

data Login is Json { name: Text, password: Text }
data Joined is Json { id: Text, token: Text }

// Starts the server, and waits until it says that it's ready.
fn start() -> exec.Child {
  program = settings.program("PROGRAM") else panic("PROGRAM isn't set")
  options = exec.Start {
    output: :pipe,
    error: :inherit,
    overrides: exec.any_environment(),
    settings: [
      exec.EnvVar { name: "MANAGER_NAME", value: "manager" },
      exec.EnvVar { name: "MANAGER_PASSWORD", value: password },
    ],
  }

  :started(server) = exec.start(program, options) else panic("the server didn't start")
  if Exec.stream(server, :output)?.next() is none { panic("the server didn't start") }
  server
}

fn enter(path: Url, name: Str) -> (Text, web.Client) {
  url = settings.url("URL") else panic("URL isn't set")
  var api = web.Client { site: web.site(url) }
  joined = api.post_json<Joined>(path, json.encode(Login { name, password }))
  api.auth = web.bearer_from_secret(copy joined.token, url)
  (joined.id, api)
}

// Fails unless the reply is a 2xx.
fn send(api: web.Client, method: Str, path: Url, body: Str) {
  request = web.Request { method, body: :bytes("application/json", body) }
  _ = api.request(path, request)
}

fn hire(manager: web.Client, role: Str) -> web.Client {
  (id, api) = enter("/join", role)
  send(manager, "PUT", "/people/{id}", "\{\"role\":\"{role}\"}")
  api
}

fn species(i: Int) -> Text { "species-{i.zero_pad(32)}" }

fn for_each_species(fish: Str) -> Text {
  "\{{List.filled_by(20, i => "\"{species(i)}\":{fish}").join(",")}}"
}

fn date_of(index: Int) -> Date {
  Date.of(2024, 1, 1)?.plus_days(index / 24) else panic("that's a date")
}

fn check(holds: Bool, what: LogLine) {
  if not holds { fail error.other(what) }
}

data Seen is Json { date: Date, hour: Int, revision: Int, estimated: json.RawJson? }
data HourList is Json { hours: List<Seen> }
data Ruling is Json { revision: Int, estimated: json.RawJson, reason: Text }

fn accept_estimates(biologist: web.Client, week: Int) {
  for seen in biologist.get_json<HourList>("/seasons/big/weeks/{week}/hours").hours {
    estimated = seen.estimated else continue
    ruling = json.encode(Ruling { revision: seen.revision, estimated, reason: "accepted" })
    send(biologist, "POST", "/seasons/big/hours/{seen.date}/{seen.hour}/ruling", ruling)
  }
}

fn open_season(manager: web.Client, name: Str, rereads_per_week: Int) {
  listed = List.filled_by(20, i => "\{\"name\":\"{species(i)}\",\"target\":1000000000}").join(",")
  plan =
    `"first_day":"2024-01-01","last_day":"2024-12-31",` + "\"rereads_per_week\":{rereads_per_week}"
  send(manager, "POST", "/seasons", "\{\"name\":\"{name}\",{plan},\"species\":[{listed}]}")
}

fn rereads_to_settle(manager: web.Client) -> Int {
  totals = manager.get_json<json.Tree>("/seasons/close/totals")
  totals.at("targets").at(species(19)).at("rereads_to_settle").int()
}

fn approve(manager: web.Client, id: Str) {
  send(manager, "POST", "/seasons/close/amendments/{id}/decision", `{"verdict":"approved"}`)
}

// Another season as large, which ends undecided, and has every hour audited.
fn audit_a_close_season(
  manager: web.Client,
  counter: web.Client,
  reviewer: web.Client,
  biologist: web.Client,
) {
  open_season(manager, "close", 0)
  fish = for_each_species(`{"up":120000,"down":0}`)
  _ = tasks.map_index(366 * 24, 32, index => {
    body = "\{\"water\":\"murky\",\"fish\":{fish}}"
    send(counter, "POST", "/seasons/close/hours/{date_of(index)}/{index % 24}/count", body)
  })

  for week in 1..=53 {
    revision = if week == 53 { 48 } else { 168 }
    send(manager, "POST", "/seasons/close/weeks/{week}/certification", "\{\"revision\":{revision}}")
  }

  // The low total is 209,440,000 short, and each hour would add 30,000.
  check(rereads_to_settle(manager) == 6_982, "rereads_to_settle is wrong")
  for _ in 0..9 {
    send(biologist, "POST", "/seasons/close/audits", `{"hours":1000}`)
  }

  queue = reviewer.get_json<json.Tree>("/seasons/close/rereads")
  check(queue.at("hours").items().count() == 366 * 24, "audits are missing from the queue")
  for index in 0..2 * 168 {
    send(
      reviewer,
      "POST",
      "/seasons/close/hours/{date_of(index)}/{index % 24}/reread",
      "\{\"fish\":{fish}}",
    )
  }

  reason = "\"reason\":\"{"a".repeat(2000)}\""
  withdrawal: Text = "\{{reason}}"
  reply = manager.post_json<json.Tree>("/seasons/close/audits/withdrawal", withdrawal)
  check(reply.at("withdrawn").int() == 366 * 24 - 2 * 168, "the wrong audits were withdrawn")

  body: Text = "\{{reason},\"with_audits\":true}"
  id = biologist.post_json<json.Tree>("/seasons/close/weeks/1/amendments", body).at("id").text()
  approve(manager, id)
  check(rereads_to_settle(manager) == 6_982 - 168, "the readings weren't taken in")
}

// Amendments that each give every hour of that season's week 2 an estimate, with sources on both
// sides and a reading. One is approved, and then a source is amended.
fn amend_over_readings(manager: web.Client, biologist: web.Client) {
  figures = for_each_species(`{"up":1000000,"down":1000000,"low":-2000000.00,"high":2000000.00}`)
  changes = List.filled_by(168, i => {
    "\{\"date\":\"{date_of(168 + i)}\",\"hour\":{i % 24},\"audit\":\"agreed\",\"estimated\":{figures}}"
  })

  amendment = "\{\"reason\":\"{"a".repeat(2000)}\",\"hours\":[{changes.join(",")}]}"
  for _ in 0..20 {
    send(biologist, "POST", "/seasons/close/weeks/2/amendments", amendment)
  }

  // Each is large enough to fill a page, and the first is week 1's.
  next = manager.get_json<json.Tree>("/seasons/close/amendments").at("next").text()
  page = manager.get_json<json.Tree>("/seasons/close/amendments?from={next}")
  shown = page.at("amendments").item(0)
  reading = shown.at("hours").item(167).at("audit_reading")
  check(reading.at(species(19)).at("up").int() == 120_000, "a reading isn't shown")
  approve(manager, shown.at("id").text())

  change = "\{\"date\":\"{date_of(2 * 168)}\",\"hour\":0,\"observed\":{figures}}"
  body: Text = "\{\"reason\":\"a slip\",\"hours\":[{change}]}"
  approve(
    manager,
    biologist.post_json<json.Tree>("/seasons/close/weeks/3/amendments", body).at("id").text(),
  )
  week = manager.get_json<json.Tree>("/seasons/close/weeks/2")
  check(week.at("outdated_estimates").items().count() == 7, "the wrong amendments are outdated")
}

fn main() {
  var server = start()
  manager = enter("/login", "manager").1
  (counter, reviewer, biologist) =
    (hire(manager, "counter"), hire(manager, "reviewer"), hire(manager, "biologist"))
  open_season(manager, "big", 8)

  // Every tenth day is left to be estimated.
  fish = for_each_species(`{"up":1000000,"down":1}`)
  count = "\{\"water\":\"murky\",\"fish\":{fish}}"
  _ = tasks.map_index(365 * 24, 32, index => {
    if index / 24 % 10 == 9 { return }
    send(counter, "POST", "/seasons/big/hours/{date_of(index)}/{index % 24}/count", count)
  })

  // The last day is dropped and added again, 50 times, before it's counted.
  for i in 0..100 {
    move = "\{\"last_day\":\"2024-12-{30 + i % 2}\",\"reason\":\"{"a".repeat(2000)}\"}"
    send(manager, "POST", "/seasons/big/last_day", move)
  }

  for hour in 0..24 {
    send(counter, "POST", "/seasons/big/hours/2024-12-31/{hour}/count", count)
  }

  // All of the hours tie, so the earliest are selected.
  send(reviewer, "POST", "/seasons/big/selections", `{"hours":1000}`)
  check(
    reviewer.get_json<json.Tree>("/seasons/big/rereads").at("hours").items().count() == 1000,
    "the queue is wrong",
  )
  for index in 0..168 {
    send(
      reviewer,
      "POST",
      "/seasons/big/hours/{date_of(index)}/{index % 24}/reread",
      "\{\"fish\":{fish}}",
    )
  }

  revision =
    manager.get_json<json.Tree>("/seasons/big/weeks").at("weeks").item(0).at("revision").int()
  send(manager, "POST", "/seasons/big/weeks/1/certification", "\{\"revision\":{revision}}")

  // A full page of amendments, each of which replaces the whole week.
  figures =
    for_each_species(`{"up":0,"down":1000000,"net":-1000000,"low":-2000000.00,"high":2000000.00}`)
  changes = List.filled_by(
    168,
    i => "\{\"date\":\"{date_of(i)}\",\"hour\":{i % 24},\"estimated\":{figures}}",
  )
  amendment = "\{\"reason\":\"{"a".repeat(2000)}\",\"hours\":[{changes.join(",")}]}"
  for _ in 0..20 {
    send(biologist, "POST", "/seasons/big/weeks/1/amendments", amendment)
  }

  id = manager.get_json<json.Tree>("/seasons/big/amendments")
    .at("amendments")
    .item(0)
    .at("id")
    .text()
  send(manager, "POST", "/seasons/big/amendments/{id}/decision", `{"verdict":"approved"}`)

  _ = exec.stop(server, :kill, 0s)
  server = start()
  check(
    manager.get_json<json.Tree>("/seasons/big/weeks/2/hours").at("hours").items().count() == 168,
    "hours are missing",
  )
  moves = manager.get_json<json.Tree>("/seasons/big/last_day")
  check(moves.at("changes").items().count() == 100, "moves are missing")
  totals = manager.get_json<json.Tree>("/seasons/big/totals")
  total = totals.at("totals").at(species(19))
  check(total.at("observed").at("net").int() == (366 - 36 - 7) * 24 * 999_999, "observed is wrong")
  check(
    total.at("estimated").at("net").int() == 36 * 24 * 999_999 - 168 * 1_000_000,
    "estimated is wrong",
  )
  check(totals.at("targets").at(species(19)).at("outcome").text() == "met", "the outcome is wrong")

  // Every estimate is accepted, and then a source of one in week 52 is corrected.
  for week in 2..=53 { accept_estimates(biologist, week) }
  correction =
    "\{\"water\":\"murky\",\"reason\":\"a slip\",\"fish\":{for_each_species(`{"up":1,"down":1}`)}}"
  send(counter, "POST", "/seasons/big/hours/{date_of(360 * 24)}/0/count", correction)
  weeks = manager.get_json<json.Tree>("/seasons/big/weeks").at("weeks")
  for week in 2..=53 {
    gaps = weeks.item(week - 1).at("backlog").at("gaps_to_rule").int()
    check(gaps == if week == 52 { 1 } else { 0 }, "the wrong estimates are outdated")
  }

  audit_a_close_season(manager, counter, reviewer, biologist)
  amend_over_readings(manager, biologist)
  check(exec.stop(server, :term, 10s) is :exited(0), "the server didn't stop cleanly")
}
