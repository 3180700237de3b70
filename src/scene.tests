// Helpers for the scenes, which run the real server on a simulated network, disk and clock.
import json { Json }
import server/scenarios { Reply, TestClient, anonymous, as_user }
import ./main
import ./wire { FishView }

// ---- Accounts

pub const server_settings: List<Text> = ["MANAGER_NAME=meg", "MANAGER_PASSWORD=meg password"]

pub data User { id: Text, client: TestClient }

fn enter(path: Str, name: Str) -> User {
  reply = anonymous().post(path, "name={name}&password={name}+password", :form)
  User { id: reply.text_at("id"), client: as_user(name).with_login(reply) }
}

pub fn sign_up(name: Str) -> User { enter("/join", name) }
pub fn log_in(name: Str) -> User { enter("/login", name) }

pub fn give_role(manager: TestClient, user: User, role: Str) -> Reply {
  manager.put("/people/{user.id}", "\{\"role\":\"{role}\"}")
}

pub fn hire(manager: TestClient, name: Str, role: Str) -> User {
  user = sign_up(name)
  expect give_role(manager, user, role).status() == 200
  user
}

// ---- Setting a scene

// A season of coho that starts on 2026-09-01. Scenes begin on 2027-03-01, so it's over.
pub data Plan {
  name: Text = "fall",
  days: Int,
  target: Int? = none,
  has_chum: Bool = false,      // That's a second species, with no target.
  rereads_per_week: Int? = 0,  // With none, it's left to the server.
  margins: Text? = none,       // These are in JSON.
}

// Its second week has three days.
pub const two_species = Plan { days: 10, target: 100, has_chum: true, rereads_per_week: none }

// One person in each role, and the season that they work on. Each method sends its request as the
// person whose job that is.
pub data Team {
  manager: TestClient,
  counter: TestClient,
  reviewer: TestClient,
  biologist: TestClient,
  plan: Plan,
}

// Has this client send the request, whoever's job it is.
pub fn Team.done_by(self, client: TestClient) -> Team {
  Team { manager: client, counter: client, reviewer: client, biologist: client, plan: @plan }
}

pub fn with_season(plan: Plan, scene: fn(Team)) {
  scenarios.run(main.main, settings: server_settings, () => {
    manager = log_in("meg").client
    team = Team {
      manager,
      counter: hire(manager, "cal", "counter").client,
      reviewer: hire(manager, "rae", "reviewer").client,
      biologist: hire(manager, "bea", "biologist").client,
      plan,
    }

    expect team.open(plan).status() == 201
    scene(team)
  })
}

// One day that's certified, whose first ten hours are each counted as 100 in murky water. So its
// total is 750 to 1,250.
pub fn with_close_season(target: Int = 820, scene: fn(Team)) {
  with_season(Plan { days: 1, target }, team => {
    for hour in 0..10 { _ = team.count(1, hour, 100, "murky") }
    team.count_quiet_hours(1, (_, hour) => hour < 10)
    expect team.certify(1).int_at("revision") == 24
    scene(team)
  })
}

pub fn Team.open(self, plan: Plan) -> Reply {
  dates = "\"first_day\":\"{date(1)}\",\"last_day\":\"{date(plan.days)}\""
  coho = "\{\"name\":\"coho\"{number_field("target", plan.target)}}"
  species = if plan.has_chum { "[{coho},\{\"name\":\"chum\"}]" } else { "[{coho}]" }
  rest = number_field("rereads_per_week", plan.rereads_per_week)
    + if plan.margins is some(margins) { ",\"margins\":{margins}" } else { "" }
  @manager.post("/seasons", "\{\"name\":\"{plan.name}\",{dates},\"species\":{species}{rest}}")
}

// ---- The parts of a request

// A day of the season, from 1.
pub fn date(day: Int) -> Text { "2026-09-{day.zero_pad(2)}" }

pub fn week_of_day(day: Int) -> Int { (day + 6) / 7 }

fn Team.route(self, rest: Str) -> Text { "/seasons/{@plan.name}/{rest}" }

pub fn Team.path(self, day: Int, hour: Int) -> Text { @route("hours/{date(day)}/{hour}") }

// These two give a field to go after another one, or nothing.
fn number_field(name: Str, value: Int?) -> Text { ",\"{name}\":{value else return ""}" }
fn text_field(name: Str, value: Str?) -> Text { ",\"{name}\":\"{value else return ""}\"" }

// A reading of these coho, and of no chum.
pub fn Team.fish(self, up: Int, down: Int = 0) -> Text {
  chum = if @plan.has_chum { `,"chum":{"up":0,"down":0}` } else { "" }
  "\{\"coho\":\{\"up\":{up},\"down\":{down}}{chum}}"
}

// These coho going up, with a low and a high, and no chum.
pub fn Team.figures(self, up: Int, low: Int, high: Int) -> Text {
  chum = if @plan.has_chum { `,"chum":{"up":0,"down":0,"low":0,"high":0}` } else { "" }
  "\{\"coho\":\{\"up\":{up},\"down\":0,\"net\":{up},\"low\":{low}.00,\"high\":{high}.00}{chum}}"
}

pub fn Team.exactly(self, up: Int) -> Text { @figures(up, up, up) }

// An item in a proposal's `hours`.
pub fn change(day: Int, hour: Int, basis: Str, fish: Str, seen_audit: Str? = none) -> Text {
  "\{\"date\":\"{date(day)}\",\"hour\":{hour},\"{basis}\":{fish}{text_field("audit", seen_audit)}}"
}

// ---- Counting and rereading

pub fn Team.count(
  self,
  day: Int,
  hour: Int,
  up: Int,
  water: Str = "clear",
  down: Int = 0,
  reason: Str? = none,
) -> Reply {
  body = "\{\"water\":\"{water}\",\"fish\":{@fish(up, down)}{text_field("reason", reason)}}"
  @counter.post("{@path(day, hour)}/count", body)
}

// A count with a reason, which replaces any that the hour has.
pub fn Team.correct(self, day: Int, hour: Int, up: Int, down: Int = 0) -> Reply {
  @count(day, hour, up, down: down, reason: "why")
}

// Counts every hour of the first days as 0, but for those that are left out.
pub fn Team.count_quiet_hours(self, days: Int, is_left_out: fn(Int, Int) -> Bool) {
  for day in 1..=days {
    for hour in 0..24 {
      if not is_left_out(day, hour) { expect @count(day, hour, 0).status() == 201 }
    }
  }
}

// It takes a reason to replace a count.
pub fn Team.report_gap(self, day: Int, hour: Int, reason: Str? = none) -> Reply {
  @counter.post("{@path(day, hour)}/gap", "\{\"cause\":\"outage\"{text_field("reason", reason)}}")
}

pub fn Team.select(self, hours: Int, week: Int? = none) -> Reply {
  @manager.post(@route("selections"), "\{\"hours\":{hours}{number_field("week", week)}}")
}

pub fn Team.reread(self, day: Int, hour: Int, up: Int, down: Int = 0) -> Reply {
  @reviewer.post("{@path(day, hour)}/reread", "\{\"fish\":{@fish(up, down)}}")
}

// The hour of the day of each item in the reviewers' queue.
pub fn Team.queued(self) -> List<Int> { hours_in(@reviewer.get(@route("rereads"))) }

// ---- Looking at hours, and ruling on them

pub data Coho is Json { coho: FishView }

// An hour, as the biologist was shown it.
pub data Seen is Json {
  date: Text,
  hour: Int,
  status: Text,
  revision: Int,
  observed: Coho?,
  estimated: Coho?,
}

pub fn Seen.estimate(self) -> Text { json.encode(@estimated else panic("it has an estimate")) }

pub fn Team.look(self, day: Int, hour: Int) -> Seen {
  json.decode<Seen>(@biologist.get(@path(day, hour)).body)
}

data SeenWeek is Json { hours: List<Seen> }

pub fn Team.look_at_week(self, week: Int) -> List<Seen> {
  json.decode<SeenWeek>(@biologist.get(@route("weeks/{week}/hours")).body).hours
}

pub fn Team.history(self, day: Int, hour: Int) -> Reply {
  @counter.get("{@path(day, hour)}/history")
}

pub fn Team.statuses_in_history(self, day: Int, hour: Int) -> List<Text> {
  history = @history(day, hour)
  List.filled_by(history.int_at("entries.size"), i => history.text_at("entries.{i}.status"))
}

// Rules on the hour without reading it again.
pub fn Team.rule_as_seen(self, seen: Seen, basis: Str, fish: Str) -> Reply {
  body = "\{\"revision\":{seen.revision},\"reason\":\"why\",\"{basis}\":{fish}}"
  @biologist.post(@route("hours/{seen.date}/{seen.hour}/ruling"), body)
}

pub fn Team.accept(self, seen: Seen) -> Reply { @rule_as_seen(seen, "estimated", seen.estimate()) }

// Reads the hour, and rules on it.
pub fn Team.rule(self, day: Int, hour: Int, basis: Str, fish: Str) -> Reply {
  @rule_as_seen(@look(day, hour), basis, fish)
}

// Scenes about estimates keep to hour 6, since a gap's neighbors are the same hour of other days.
// `hours` begins with the season's first.
pub fn hour_6(hours: [Seen], day: Int) -> Seen { hours[24 * (day - 1) + 6] }

// The days whose hour 6 a gap on this day is estimated from, by README.md.
pub fn source_days(hours: [Seen], day: Int) -> List<Int> {
  observed = List
    .filled_by(hours.size / 24, i => i + 1)
    .filter(other => (other - day).abs() <= 7 and hour_6(hours, other).observed is not none)
  observed.filter(other => other < day).last_items(2)
    + observed.filter(other => other > day).first_items(2)
}

// ---- Weeks and totals

pub fn Team.show_week(self, week: Int) -> Reply { @manager.get(@route("weeks/{week}")) }

pub fn Team.certify_revision(self, week: Int, revision: Int) -> Reply {
  @manager.post(@route("weeks/{week}/certification"), "\{\"revision\":{revision}}")
}

// Reads the week, and certifies it.
pub fn Team.certify(self, week: Int) -> Reply {
  @certify_revision(week, @show_week(week).int_at("revision"))
}

// Counts 2 coho in each of the week's hours but the last, which is ruled to be 1 to 3. The first
// eight are reread.
pub fn Team.make_ready(self, week: Int) {
  (first_day, last_day) = (7 * week - 6, min(7 * week, @plan.days))
  for i in 0..(last_day - first_day + 1) * 24 - 1 {
    expect @count(first_day + i / 24, i % 24, 2).status() == 201
  }

  expect @rule(last_day, 23, "estimated", @figures(2, 1, 3)).status() == 201
  _ = @select(8, week)
  for hour in 0..8 { expect @reread(first_day, hour, 2).status() == 201 }
}

// The certified week lists hour 6 of these days as outdated, and no other hour.
pub fn Team.expect_outdated(self, week: Int, days: [Int]) {
  listed = days.map(day => "\{\"date\":\"{date(day)}\",\"hour\":6}")
  expect @show_week(week).json_at("outdated_estimates") == "[{listed.join(",")}]"
}

pub fn Team.show_totals(self) -> Reply { @manager.get(@route("totals")) }

pub fn Team.totals(self) -> Text { totals_in(@show_totals()) }

pub fn Team.outcome(self) -> Text { @show_totals().text_at("targets.coho.outcome") }

pub fn Team.is_final(self) -> Bool { json.parse(@show_totals().body).at("is_final").bool() }

// ---- Audits and amendments

pub fn Team.audit(self, hours: Int, week: Int? = none) -> Reply {
  @biologist.post(@route("audits"), "\{\"hours\":{hours}{number_field("week", week)}}")
}

// Audits as many of the first day's hours as there are readings, and rereads them in order.
pub fn Team.audit_and_read(self, readings: [Int]) {
  expect @audit(readings.size).int_at("hours.size") == readings.size
  for hour, up in readings { expect @reread(1, hour, up).status() == 201 }
}

// How many of the week's audits are waiting, agreed and disputed.
pub fn Team.audit_counts(self, week: Int) -> (Int, Int, Int) {
  shown = @show_week(week)
  (shown.int_at("audits.waiting"), shown.int_at("audits.agreed"), shown.int_at("audits.disputed"))
}

pub fn Team.withdraw_audits(self) -> Reply {
  @manager.post(@route("audits/withdrawal"), `{"reason":"the tapes are lost"}`)
}

pub fn Team.propose(self, week: Int, changes: [Text], with_audits: Bool = false) -> Reply {
  rest = if with_audits { `,"with_audits":true` } else { "" }
  body = "\{\"reason\":\"why\",\"hours\":[{changes.join(",")}]{rest}}"
  @biologist.post(@route("weeks/{week}/amendments"), body)
}

// Reads one hour, and proposes these figures for it.
pub fn Team.propose_hour(self, day: Int, hour: Int, basis: Str, fish: Str) -> Reply {
  seen = json.parse(@biologist.get(@path(day, hour)).body).at("audit").opt_text()
  @propose(week_of_day(day), [change(day, hour, basis, fish, seen)])
}

// Proposes that exactly this many coho were observed in one hour, and returns the amendment's id.
pub fn Team.propose_exactly(self, day: Int, hour: Int, up: Int) -> Text {
  @propose_hour(day, hour, "observed", @exactly(up)).text_at("id")
}

fn Team.decide(self, id: Str, verdict: Str, reason: Str?) -> Reply {
  body = "\{\"verdict\":\"{verdict}\"{text_field("reason", reason)}}"
  @manager.post(@route("amendments/{id}/decision"), body)
}

pub fn Team.approve(self, id: Str) -> Reply { @decide(id, "approved", none) }

pub fn Team.reject(self, id: Str, reason: Str? = none) -> Reply { @decide(id, "rejected", reason) }

// Proposes these figures for one hour, and approves them.
pub fn Team.amend(self, day: Int, hour: Int, basis: Str, fish: Str) {
  expect @approve(@propose_hour(day, hour, basis, fish).text_at("id")).status() == 201
}

// ---- Reading a reply

// The status and the error's code, as in "409 certified".
pub fn refusal(reply: Reply) -> Text { "{reply.status()} {reply.text_at("error")}" }

// The hour of the day of each item in its `hours`.
pub fn hours_in(reply: Reply) -> List<Int> {
  List.filled_by(reply.int_at("hours.size"), i => reply.int_at("hours.{i}.hour"))
}

// Its coho, as in "4 observed, 24 estimated, 15.80 to 40.20".
pub fn totals_in(reply: Reply) -> Text {
  coho = "totals.coho"
  "{reply.int_at("{coho}.observed.net")} observed, {reply.int_at("{coho}.estimated.net")} estimated, "
    + "{reply.json_at("{coho}.low")} to {reply.json_at("{coho}.high")}"
}
