# Certifying the Salmon Count

An HTTP service that takes fish ladder counts through rereading and certification. Counters report each hour. The service estimates the gaps, keeps a low and a high total for each species, and sends the hours that matter most to a second reader. A biologist rules on differences and estimates, and a manager certifies each week.

## Running it

    stet build
    MANAGER_NAME=meg MANAGER_PASSWORD='a long password' tmp/main

It listens on `HOST` and `PORT` (127.0.0.1:8080), and keeps its data in `DATA` (data/). The two `MANAGER_` settings make the first manager. Everyone else joins, and can do nothing until a manager gives them a role. In another shell:

```sh
call() { curl -s -X "$2" "127.0.0.1:8080$3" -H "Authorization: Bearer $1" ${4:+--json "$4"}; echo; }
field() { sed "s/.*\"$1\":\"\([^\"]*\)\".*/\1/"; }

meg=$(curl -s 127.0.0.1:8080/login --json '{"name":"meg","password":"a long password"}' | field token)
joined=$(curl -s 127.0.0.1:8080/join --json '{"name":"cal","password":"another password"}')
cal=$(echo "$joined" | field token)
call $meg PUT /people/$(echo "$joined" | field id) '{"role":"counter"}'

call $meg POST /seasons '{"name":"fall","first_day":"2026-09-01","last_day":"2026-09-02",
  "utc_offset_minutes":-480,"species":[{"name":"coho","target":150}]}'
call $cal POST /seasons/fall/hours/2026-09-01/6/count '{"water":"murky","fish":{"coho":{"up":100,"down":4}}}'
call $meg GET /seasons/fall/totals
call $meg POST /seasons/fall/selections '{"hours":8}'
```

The totals show 96 coho observed and 96 estimated, for the same hour of the next day. The low total is 114, so the target of 150 is `undecided`, and that hour is selected as `decisive`.

## Routes

Bodies are JSON. `S` is `/seasons/:name`, and `H` is `S/hours/:date/:hour`, with an hour from 0 to 23. A `?` marks a field that may be left out. A refusal looks like `{"error":"certified","message":"…"}`, and a write may carry an `idempotency-key` header.

| Route | Who | Body or reply |
|-|-|-|
| `POST /join`, `/login` | anyone | `name`, `password`. Replies with an `id` and a `token` |
| `POST /logout`, `/password` | any account | The second takes `old_password` and `new_password` |
| `PUT /people/:id` | manager | `role`: `counter`, `reviewer`, `biologist`, `manager` or null |
| `POST /seasons` | manager | `name`, `first_day`, `last_day`, `species`: `[{name, target?}]`, `utc_offset_minutes?`, `margins?`: `{clear, murky, estimate}`, `rereads_per_week?` |
| `POST H/count` | counter | `water`: `clear` or `murky`, `fish`: `{SPECIES: {up, down}}`, and a `reason` if it corrects a count |
| `POST H/gap` | counter | `cause`: `murky_water` or `outage`, and a `reason` if it replaces a count |
| `POST S/selections` | all but counters | `hours`: how many more to select, `week?` |
| `POST H/reread` | reviewer | `fish` |
| `POST H/ruling` | biologist | `reason`, and either `observed` or `estimated`: `{SPECIES: {up, down, low, high}}`. To accept an estimate, send it back as it was shown |
| `POST S/weeks/:week/certification` | manager | `revision`, from the week as it was read |
| `POST S/weeks/:week/amendments` | biologist | `reason`, `hours`: `[{date, hour, observed or estimated}]` |
| `POST S/amendments/:id/decision` | manager | `verdict`: `approved` or `rejected`, `reason?` |
| `GET /people`, `/seasons` | every role | |
| `GET S/rereads` | every role | The hours that wait for a second reader, most important first |
| `GET S/totals` | all but reviewers | Each species' totals, and whether its target is `met`, `undecided` or `missed` |
| `GET S/weeks`, `S/weeks/:week` | all but reviewers | Status, totals, revision and what's left to do |
| `GET S/weeks/:week/hours`, `H`, `H/history` | all but reviewers | Each hour's status and figures, and who did what to it |
| `GET S/amendments?from=NEXT`, `S/amendments/:id` | all but reviewers | With the week's totals before and after |

Any list of fish has to give each of the season's species. A season has up to 366 days and 20 species, an hour up to 1,000,000 fish each way, and a selection up to 1,000 hours. `GET /healthz` is a readiness check.

## How the figures are made

| An hour that's | Counts as | With a low and a high of |
|-|-|-|
| read once | observed | its net, give or take 5% of its fish (up plus down), or 25% in murky water |
| read twice alike | observed | exactly its net |
| disputed | observed, as first read | the first reading's, stretched to take in the second |
| a gap | estimated: the mean of the same hour on the two nearest observed days each side, within seven days | its net, give or take 50%, stretched to take in each of those days' ranges |
| ruled on or amended | what the biologist gave | what the biologist gave |

The percentages are the season's `margins`. A target is met when the low total reaches it, and missed when every hour of the season has a figure and the high total is short of it.

Hours are selected in this order:
1. `decisive`: a second reading within the hour's range could change an outcome, or a target that's met wouldn't be without this hour. The widest range comes first.
2. `contested`: the hour is uncertain about a species whose target is undecided. The one that could make up the largest share of the shortfall comes first.
3. `routine`: the widest range comes first.

A week can be certified when `rereads_per_week` of its hours have been selected, none is waiting for a reader, and every difference and gap has a ruling.

## What's proved, and what's only tested

Proved for every route that saves, and also checked on each change:
- A certified week's hours and totals change only as an amendment is approved, and only to what it proposed. A biologist proposes it, and a manager who is another person decides it, once.
- Only a manager certifies a week, and only when none of its hours is waiting for a reader or a ruling.
- Only a counter counts, a reviewer rereads and a biologist rules. A reviewer never rereads an hour whose history shows that they counted it, and a ruling can't make a gap observed.
- An hour's history and a season's settings are never rewritten.

Proved of the functions that work the figures out:
- Net is upstream minus downstream. A total's observed and estimated fish are the sums of the hours of that kind, its low and high are the sums of theirs, and its net lies between them.
- A target is met exactly when the low total reaches it.
- An estimate by the service is never marked observed. Its neighbors are observed hours at the same time of day, within seven days, and its range takes in theirs. No hour but an unruled gap depends on other hours.
- A dispute never raises an hour's low.
- For each species, an hour is decisive if a count within its range would change the outcome, leaving aside its effect on estimates. The ranking lists decisive hours first, and then contested ones.

Checked on each change, but not proved: each step of an hour is added to its history, signed by whoever took it.

Only tested: how those functions are joined up, the margins and the estimate's mean (against a plain model), the calendar, which hours go into a week's or a season's total, that a certificate's totals match its hours, that a selection takes the top of the ranking, who may read what (which keeps the second reading blind), the JSON that's sent, and what survives races, crashes and disk faults. test/run.stet takes the largest season through the built server.

The service tells people apart by their accounts, so it can't stop a manager from giving one person two.
