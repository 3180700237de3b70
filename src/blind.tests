// What a reviewer can tell about a first count. These don't use server/two_worlds, which tries
// every word in each part of a path, and doesn't finish on paths that have three. A new route is
// covered by main.tests, which fails if a reviewer may call one that isn't listed there.
import server/scenarios { Reply }
import ./scene { Plan, two_species, with_season }

// A reply's status, the names of its headers, and its body.
fn seen(reply: Reply) -> Text {
  headers = reply.header_text.lines().map(line => line.cut(':').0)
  "{reply.status()} {headers} {reply.body}"
}

// All that a reviewer is sent on a new server, where the second hour's first count is this one.
fn session(up: Int, down: Int, third_up: Int = 2) -> List<Text> {
  var replies = List<Text>()
  with_season(two_species, team => {
    people = team.reviewer.get("/people").body
    for (hour, hour_up, hour_down) in [(0, 1, 0), (1, up, down), (2, third_up, 0)] {
      expect team.count(1, hour, hour_up, down: hour_down).status() == 201
    }

    (reviewer, as_reviewer) = (team.reviewer, team.done_by(team.reviewer))
    replies.push(seen(team.reread(1, 1, 12)))
    replies.push(seen(as_reviewer.select(2)))
    for round in 0..2 {
      for route in [
        "/seasons",
        "/seasons/fall/rereads",
        "/seasons/fall/totals",
        "/seasons/fall/weeks",
        "/seasons/fall/weeks/1",
        "/seasons/fall/weeks/1/hours",
        "/seasons/fall/amendments",
        team.path(1, 1),
        "{team.path(1, 1)}/history",
      ] {
        replies.push(seen(reviewer.get(route)))
      }

      // A guess that's refused mustn't say whether it was right.
      for guess in [team.fish(11).replace("chum", "pink"), `{"coho":{"up":11,"down":0}}`] {
        replies.push(seen(reviewer.post("{team.path(1, 1)}/reread", "\{\"fish\":{guess}}")))
      }

      replies.push(seen(as_reviewer.count(1, 1, 11)))
      replies.push(seen(team.reread(1, 1, if round == 0 { 12 } else { 11 })))
    }

    expect reviewer.get("/people").body == people
  })

  replies
}

test "a reviewer can't tell two first counts apart, if they rank the same" with scenarios {
  expect session(11, 0) == session(14, 3)           // contested
  expect session(22, 0) == session(23, 0)           // decisive
  expect session(400, 0) == session(73_737, 9_000)  // decisive, by a long way

  // It's routine if the third hour meets the target without it.
  routine = session(400, 0, third_up: 300)
  expect routine[1].contains(`"hour":1,"water":"clear","stake":"routine"`)
  expect routine == session(73_737, 9_000, third_up: 300)
}

test "a reviewer is told an hour's stake, and then whether they agreed" with scenarios {
  (small, large, agreed) = (session(11, 0), session(22, 0), session(12, 0))
  expect small[1].contains(`"hour":1,"water":"clear","stake":"contested"`)
  expect large[1].contains(`"hour":1,"water":"clear","stake":"decisive"`)

  told = small.find_where(reply => reply.contains(`"status":"disputed"`)) else panic("it's told")
  expect agreed[..told] == small[..told]
  expect agreed[told] == small[told].replace("disputed", "agreed")
}

// The two rank the same at first. After a second reading of 12, only one of them meets the target.
test "a reviewer can see the stakes of other hours move with a first count" with scenarios {
  (one, other) = (session(22, 0), session(27, 2))
  expect one[1] == other[1]
  (queue, other_queue) = (last_queue(one), last_queue(other))
  expect queue.contains(`"hour":2,"water":"clear","stake":"decisive"`)
  expect other_queue == queue.replace("decisive", "contested")
}

fn last_queue(replies: [Text]) -> Text {
  replies.last_where(reply => reply.contains("stake")) else panic("the queue was read")
}

// All that a reviewer is sent about one hour, which is either audited or selected as usual.
fn reading_session(up: Int, is_audit: Bool) -> List<Text> {
  var replies = List<Text>()
  with_season(Plan { days: 1 }, team => {
    _ = team.count(1, 0, up)
    team.count_quiet_hours(1, (_, hour) => hour == 0)
    if is_audit { expect team.certify(1).status() == 201 }
    _ = if is_audit { team.audit(1) } else { team.select(1) }

    hour = team.path(1, 0)
    for route in ["/seasons/fall/rereads", hour, "{hour}/history"] {
      replies.push(seen(team.reviewer.get(route)))
    }

    wrong_species = `{"fish":{"coho":{"up":11,"down":0},"chum":{"up":0,"down":0}}}`
    replies.push(seen(team.reviewer.post("{hour}/reread", wrong_species)))
    replies.push(seen(team.reread(1, 0, 12)))
    replies.push(seen(team.reviewer.get("/seasons/fall/rereads")))
  })

  replies
}

test "an audit tells a reviewer just what any second reading does" with scenarios {
  expect reading_session(12, true) == reading_session(12, false)
  expect reading_session(11, true) == reading_session(73_737, false)
}
