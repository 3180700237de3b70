# Certifying the Salmon Count

This HTTP service tells the staff of a fish ladder whether enough salmon have passed to meet a spawning target. Some hours are hard to read and some are missed, so it estimates the gaps and keeps a low and a high total for each species. A target is only met when the low total reaches it.

Four roles take each week from its first counts to a certificate:
1. A **counter** reports the fish that went up and down in each hour, or reports a gap.
2. A **reviewer** rereads the hours that matter most to the target, without seeing their first counts.
3. A **biologist** rules on each hour whose two readings differ, and on the estimate for each gap.
4. A **manager** certifies the week. Managers also open seasons, and give everyone else their role.

After that, a week changes only by an amendment, which a biologist proposes and a manager approves. If a season ends too close to call, its certified hours can be audited, which sends them to a reviewer.

Start with [the example](#running-a-season). The later sections say [what's proved](#whats-proved-and-whats-only-tested), and give [the rules](#the-rules), [the limits](#limits) and [the routes](#routes).

## Running a season

    stet build
    MANAGER_NAME=meg MANAGER_PASSWORD='a long password' tmp/main

The server listens on `HOST` and `PORT` (127.0.0.1:8080), and keeps its data in `DATA` (data/). The two `MANAGER_` settings make the first manager. Run the rest in another shell. A line that begins with `#>` shows part of the reply to the command above it.

Everyone else joins, and can do nothing until a manager gives them a role. Here Meg takes on three people.

```sh
url=127.0.0.1:${PORT:-8080}
call() { curl -s -X "$2" "$url$3" -H "Authorization: Bearer $1" --json "$4"; echo; }
show() { curl -s "$url$2" -H "Authorization: Bearer $1"; echo; }
field() { grep -o "\"$1\":[^,}]*" | head -n 1 | cut -d : -f 2 | tr -d '"'; }
hire() {
  joined=$(curl -s "$url/join" --json '{"name":"'"$1"'","password":"another password"}')
  call $meg PUT /people/$(echo "$joined" | field id) '{"role":"'"$2"'"}' >/dev/null
  echo "$joined" | field token
}

meg=$(curl -s "$url/login" --json '{"name":"meg","password":"a long password"}' | field token)
cal=$(hire cal counter); rae=$(hire rae reviewer); bea=$(hire bea biologist)
```

**Count.** Meg opens a season of two days, with a target of 150 coho. Fish only run in hour 6. Cal counts 100 in murky water on the first day, and loses that hour of the second day to an outage.

```sh
call $meg POST /seasons '{"name":"fall","first_day":"2026-09-01","last_day":"2026-09-02",
  "utc_offset_minutes":-480,"rereads_per_week":1,"species":[{"name":"coho","target":150}]}'
S=/seasons/fall; first=$S/hours/2026-09-01; second=$S/hours/2026-09-02

for hour in $(seq 0 5) $(seq 7 23); do
  for day in $first $second; do
    call $cal POST $day/$hour/count '{"water":"clear","fish":{"coho":{"up":0,"down":0}}}' >/dev/null
  done
done
call $cal POST $first/6/count '{"water":"murky","fish":{"coho":{"up":100,"down":0}}}'
call $cal POST $second/6/gap '{"cause":"outage"}'
show $meg $S/totals
#> "low":125.00,"high":275.00
#> "outcome":"undecided"
```

**Reread.** The gap is estimated from the first day, so that one count could decide the target. It's selected first, and Rae's reading differs from Cal's.

```sh
call $rae POST $S/selections '{"hours":1}'
#> {"date":"2026-09-01","hour":6,"water":"murky","stake":"decisive"}
call $rae POST $first/6/reread '{"fish":{"coho":{"up":104,"down":0}}}'
#> "status":"disputed"
```

**Rule.** Bea settles the difference, and then accepts the gap's new estimate by sending it back. Each ruling names the revision that she read, so she can't rule on something that she hasn't seen.

```sh
call $bea POST $first/6/ruling '{"revision":'"$(show $bea $first/6 | field revision)"',
  "reason":"I watched the tape","observed":{"coho":{"up":104,"down":0,"low":104,"high":104}}}'
#> "status":"ruled"
show $bea $second/6
#> "estimated":{"coho":{"up":104,"down":0,"net":104,"low":52.00,"high":156.00}}
call $bea POST $second/6/ruling '{"revision":'"$(show $bea $second/6 | field revision)"',
  "reason":"A fair estimate","estimated":{"coho":{"up":104,"down":0,"low":52,"high":156}}}'
#> "status":"ruled"
```

**Certify.** The week has no work left, so Meg certifies it. The target is met, and the season is final.

```sh
show $meg $S/weeks/1
#> "status":"ready"
call $meg POST $S/weeks/1/certification '{"revision":'"$(show $meg $S/weeks/1 | field revision)"'}'
#> "status":"certified"
show $meg $S/totals
#> "is_final":true
#> "low":156.00,"high":260.00
#> "outcome":"met"
```

### Settling a close season

This goes on in the same shell. Ten murky hours of 100 are certified at 750 to 1,250, against a target of 820. Bea has three of them audited, and an amendment takes in the readings.

```sh
call $meg POST /seasons '{"name":"close","first_day":"2026-09-01","last_day":"2026-09-01",
  "rereads_per_week":0,"species":[{"name":"coho","target":820}]}'
S=/seasons/close; day=$S/hours/2026-09-01
for hour in $(seq 0 23); do
  call $cal POST $day/$hour/count \
    '{"water":"murky","fish":{"coho":{"up":'$((hour < 10 ? 100 : 0))',"down":0}}}' >/dev/null
done
call $meg POST $S/weeks/1/certification '{"revision":24}'
show $meg $S/totals
#> "outcome":"undecided","rereads_to_settle":3

call $bea POST $S/audits '{"hours":3}'
for hour in 0 1 2; do
  call $rae POST $day/$hour/reread '{"fish":{"coho":{"up":100,"down":0}}}'
done
id=$(call $bea POST $S/weeks/1/amendments '{"reason":"audited","with_audits":true}' | field id)
call $meg POST $S/amendments/$id/decision '{"verdict":"approved"}'
show $meg $S/totals
#> "low":825.00,"high":1175.00
#> "outcome":"met"
```

Had a reading differed, the proposal would have had to list that hour, with Bea's figures for it and `"audit":"disputed"`.

## What's proved, and what's only tested

*Proved* means that the compiler has shown it for every possible case. *Tested* means that it has been tried on chosen and random cases. The proofs are about what's stored, and assume that the storage library works. They say nothing of a request that crashes or never finishes.

### Proved

**The totals**
- A season's totals add up its stored hours by [the table below](#figures). Net passage is upstream minus downstream, and the fish that are shown lie between the low and the high.
- Those totals, an hour, its history and an amendment never show estimated fish as observed.
- A gap is estimated from the right days, whenever there are any, and a dispute never raises an hour's low.
- A target is met exactly when its low total reaches it. It's missed exactly when every hour has a figure and the high total is short of it.
- An estimate is outdated exactly when its stored sources make it so. A season is never final while one is, or while an audit is waiting or disputed.

**Second readings**
- Selections and audits take the highest ranked hours that are open to them, and the reviewers' queue keeps that order.
- Nobody rereads an hour whose history shows that they counted it, and a second reading keeps the first.
- The queue and a selection tell a reviewer only which hours are listed, their order, their water and their stakes. The reply to a reading tells only whether it agreed, and a refusal doesn't even tell that.
- An audit is of a counted hour in a certified week. It's read once, agrees only if the two readings are the same, and moves no figure. It ends only when its hour is amended, or when a manager withdraws it unread.

**Rulings and certificates**
- Only a counter counts, a reviewer rereads, a biologist rules and a manager certifies. Only a biologist or a manager starts an audit.
- A ruling is refused unless it names the hour's present revision, so it can't replace a reading that came in later. It can't make a gap observed, or overrule two readings that agree.
- The sources that are stored with an estimate are observed hours, with the figures that [the rules](#rulings-and-outdated-estimates) hold it to.
- A week is certified only once [its work is done](#certifying-a-week). Its certificate is the sum of its hours, then and after each amendment, and is what the week shows.

**Changes afterward**
- A certified week changes only by an amendment. A biologist proposes it, and another person, a manager, decides it once.
- A proposal lists hours of one certified week, each once, and has the totals before and after. An approval makes all of its changes and no others, and leaves none of its estimates outdated. That the week hasn't changed since the proposal is checked on every approval.
- A proposal has to name the audit of each reread hour that it lists, and shows those readings. It isn't approved if one of its hours has been reread since, or if it would replace a reading that it doesn't show with other fish. One `with_audits` leaves out no audit of its week, and adds only those that agreed.
- Only a manager moves a last day, and each move is stored with who made it and why. It ends the season on the day that was sent, changes nothing else, loses no record, and leaves each certified week with the same hours.
- Histories and the list of moves are never rewritten, and no other setting of a season ever changes.

### Only tested

- **That the fish that are stored are the ones that were sent,** under the right season, hour and person, and as observed or estimated. Only keeping each figure under its own species is proved.
- **How far an hour would move the estimates that are made from it.** The ranking is proved to follow from that, so an hour's rank, and whether it's decisive, are only partly proved.
- **Finding all of an estimate's sources.** One that was left out couldn't make it outdated.
- **That a gap's revision changes with its neighbors.** It uses a hash, which could miss a change by a chance of 1 in 2^48.
- **That valid work is accepted,** since a server that refused everything would keep most of the rules above. That includes showing a season as final once it is.
- **Who may read what.** Every route is tried as each role, and a reviewer's replies are compared under different first counts. Nothing checks how long a reply takes.
- **The calendar,** which says how many hours a season has, their dates and which are over.
- **The rest of what's shown and refused.** That includes an uncertified week's totals, status and backlog, `rereads_to_settle`, how audits, moves and outdated estimates are listed, refusing a wrong `audit` for an hour that hasn't been reread, and one approval making the week's other amendments stale.
- **What survives** crashes, disk faults and people who act at the same time.

That each step of an hour or its audit is added to its history, with what changed and who changed it, isn't proved either. The server checks that on every change.

The tests also break each rule on stored data on purpose, compare random work with plain models of this page, take the largest season through the built server, and run the examples above.

## The rules

NOTES.md has the finer points.

### Figures

| An hour that's | Counts as | With a low and a high of |
|-|-|-|
| read once | observed | its net, give or take 5% of its fish (up plus down), or 25% in murky water |
| read twice alike | observed | exactly its net |
| disputed | observed, as first read | the first reading's, stretched to take in the second |
| a gap | estimated: the mean of the same hour on the two nearest observed days each side, within seven days | its net, give or take 50%, stretched to take in each of those days' ranges |
| ruled on or amended | what the biologist gave | what the biologist gave |

The percentages are the season's `margins`. A target is `met` when the low total reaches it, `missed` when every hour of the season has a figure and the high total is short of it, and otherwise `undecided`.

A season `is_final` once every week is certified, no estimate is outdated, and no audit is waiting or disputed. An outcome can change until then, and afterward only by an amendment, or by a move of the last day that adds a week.

An undecided target shows `rereads_to_settle`, unless no number would do. That's the fewest `counted` or `selected` hours, certified or not, that would settle it if each became exact at its net and no other figure moved.

### Selecting hours

Hours that have been read once are selected in this order, leaving out those that are already selected or certified:
1. An hour is `decisive` if settling it at one end of its range would change an outcome, or if a target that's met or missed wouldn't be without its fish. The widest range comes first.
2. It's `contested` if it's uncertain about a species whose target is undecided. The one that could make up the largest share of the shortfall comes first.
3. Any other is `routine`, and the widest range comes first.

An hour ranks by the species for which it ranks highest. What it could change, or make up, includes the estimates that are made from it, until a biologist rules on those. But in judging whether a met or missed target rests on an hour, the rulings and amended estimates that would be outdated without its fish are taken as replaced by the service's estimates, even in certified weeks. A certified one that's already outdated counts only for its sources and its neighbors.

### Rulings and outdated estimates

A ruling is refused as `stale` if its hour has had another step since the revision that it names. For a gap, it's also stale if the hours that it would be estimated from, or their figures, are different. An hour's revision is a number to send back, and a later one needn't be larger.

A ruling on a gap keeps its *sources*, which are the hours that the service would have estimated it from, whatever figures the biologist gave. It's *outdated* while a source is no longer observed, or has moved too far for any species. Too far means a net outside the low and high that it had then, or an up or a down that has moved by more than that range's width. A source that was disputed then is held to its first reading's range alone.
- In a week that isn't certified, the hour's status is `outdated`. It's a gap again until it's ruled on or counted, or its sources are put back. That adds nothing to its history or the week's revision.
- A certified week keeps its figures and statuses, and lists such hours in `outdated_estimates`.
- An hour that an amendment gives as `estimated` has sources too. They're taken when it's proposed, with the proposal's other hours taken as amended, and approval is `stale` while it would be outdated at once. After that it stays `amended`, and counts as a certified ruling does. An hour that's amended as `observed` is never outdated.
- Stored rulings keep the sources that they were given. Rulings and amendments from before sources were kept have none, and never become outdated.

### Certifying a week

A week's work is done when all of these hold:
- At least `rereads_per_week` of its hours (8 by default) have had a second look, or else every counted hour has. That's a second reading, or a ruling on a selected hour.
- Each hour that's `decisive` at that moment has had one too, and no hour is waiting for a reader.
- Every difference and every gap has a ruling that isn't outdated.

### Audits and amendments

An audit takes the highest ranked `counted` hours of certified weeks that have no audit. They join the reviewers' queue, and are reread once, by the same route and rules as any other.
- The hour shows its `audit` as `waiting`, `agreed` or `disputed`, and its week counts those in `audits`. Each step is in the hour's history, with `audit` true. No step moves a figure, a stake, a revision or a status.
- A manager can withdraw the waiting audits, and their hours can be audited again. Approving an amendment of an hour ends its audit, and nothing else ends one that's been read.
- A proposal `with_audits` gets each `agreed` hour of the week that it doesn't list, earliest first, as observed and exact. It's refused as `not_ready` if it leaves out a `waiting` or `disputed` hour of the week, or would change no hour.
- A listed hour takes `audit`, as the biologist saw it, and needs it once its audit has been read. The proposal is refused as `stale` if that's needed and left out, or isn't the hour's present one. Any other refusal comes first.
- An amendment shows `audit` and `audit_reading` for each hour whose audit had been read when it was proposed, even after the decision. It's `stale` if one of its hours has been reread since, or if its week has been amended.
- An amendment that was stored before readings were kept shows none. If it's still pending, it's `stale` unless it gives each reread hour as observed, with that reading's fish.

### Moving the last day

A manager can move a season's last day either way, and its weeks, estimates, totals and ranking then follow the new day. Added days start with nothing reported, and sending the present day changes nothing. A move is refused with a 409, as `certified` if a certified week would gain or lose a day, or as `recorded` if an hour after the new day has a count, a gap or a ruling.

## Limits

A season has 1 to 366 days and up to 20 species. An hour has up to 1,000,000 fish each way, and a selection or an audit takes up to 1,000 hours.

**Figures**
- The totals are bounds under the season's margins, and not a confidence interval.
- A counter who couldn't see should report a gap, and not 0. A count of 0 has no range, even in murky water, so it's taken as certain.
- A biologist's figures needn't lie between the two readings. A count of 40 that's reread as 41 can be ruled to be 410, and that hour isn't selected or audited again.
- An estimate isn't reopened by neighbors that are counted later. Only its sources can make it outdated, so it stands whatever a nearer day shows.

**Decisive hours**
- The ends of an hour's range take rulings as fixed. So a count that was corrected after a ruling may not be `decisive`, though a reading within its new margin would reopen that ruling and change an outcome.
- An hour that only becomes decisive after its week is certified doesn't reopen the week. That can happen when a count in another week is corrected, or the last day is moved. So a final result can rest on it unread, unless someone asks for an audit.

**Certificates and amendments**
- A week's revision doesn't move when a ruling holds again. So if a manager reads a week while it's held up, and a source in another week is then put back, that revision certifies the biologist's figures and not the ones that were shown.
- Nor does it move with the last day. So if a manager reads a week while its unreported last days hold it up, and those are then dropped, that revision certifies the shorter week.
- Once a short last week is certified, the season can't be made longer. If the last week has all seven days, it can.
- A pending amendment doesn't stop a season being final. It shows in neither the totals nor its week until it's approved.
- A proposal doesn't notice a neighbor that changed before it was sent. Its sources are taken as they are when it arrives, and not as its biologist last saw them.

**Independence.** The service tells people apart by their accounts, so it can't stop a manager from giving one person two. And though a reviewer is never sent a number of fish, the second reading isn't wholly blind:
- The order of the selected hours follows the sizes of their counts. Clear first counts of 5, 80, 0, 33 and 12 are listed as 80, 33, 12, 5, 0.
- Every role knows the targets and margins, so an hour's stake bounds its count and the season's total. A reviewer can narrow those bounds by watching the stakes and the order move after their own readings. One who sends false readings for a few dozen other hours can find a first count to within a fish, though each shows as a dispute in their name.
- The reply to a second reading says whether it agreed. By then it's recorded, and they can't send another.
- They can tell which hours have been counted and in what water, which are waiting, which weeks are certified and so which hours are audits, and whether they counted an hour themselves.

## Routes

Bodies are JSON. `S` is `/seasons/:name`, and `H` is `S/hours/:date/:hour`, with an hour from 0 to 23. A `?` marks a field that may be left out, and any list of fish has to give each of the season's species. A refusal looks like `{"error":"certified","message":"…"}`, and a write may carry an `idempotency-key` header. `GET /healthz` is a readiness check.

| Route | Who | Body or reply |
|-|-|-|
| `POST /join`, `/login` | anyone | `name`, `password`. Replies with an `id` and a `token` |
| `POST /logout`, `/password` | any account | The second takes `old_password` and `new_password` |
| `PUT /people/:id` | manager | `role`: `counter`, `reviewer`, `biologist`, `manager` or null |
| `POST /seasons` | manager | `name`, `first_day`, `last_day`, `species`: `[{name, target?}]`, `utc_offset_minutes?`, `margins?`: `{clear, murky, estimate}`, `rereads_per_week?` |
| `POST S/last_day` | manager | `last_day`, `reason`. Replies as `GET S/last_day` does |
| `POST H/count` | counter | `water`: `clear` or `murky`, `fish`: `{SPECIES: {up, down}}`, and a `reason` if it corrects a count |
| `POST H/gap` | counter | `cause`: `murky_water` or `outage`, and a `reason` if it replaces a count |
| `POST S/selections` | all but counters | `hours`: how many more to select, `week?` |
| `POST H/reread` | reviewer | `fish` |
| `POST H/ruling` | biologist | `revision`, from the hour as it was read, `reason`, and either `observed` or `estimated`: `{SPECIES: {up, down, low, high}}`. To accept an estimate, send it back as it was shown |
| `POST S/weeks/:week/certification` | manager | `revision`, from the week as it was read |
| `POST S/audits` | biologist, manager | `hours`, `week?`, as for a selection, but of certified weeks |
| `POST S/audits/withdrawal` | manager | `reason`. Ends the season's waiting audits, and replies with how many were `withdrawn` |
| `POST S/weeks/:week/amendments` | biologist | `reason`, `hours`: `[{date, hour, observed or estimated, audit?}]`, `with_audits?`. If that's true, `hours` may be empty or left out |
| `POST S/amendments/:id/decision` | manager | `verdict`: `approved` or `rejected`, `reason?` |
| `GET /people`, `/seasons` | every role | |
| `GET S/rereads` | every role | The hours that wait for a second reader, audits included, most important first |
| `GET S/last_day` | all but reviewers | `last_day`, and its `changes`, oldest first: `[{from, to, reason, by}]` |
| `GET S/totals` | all but reviewers | Each species' totals, and whether its target is `met`, `undecided` or `missed` |
| `GET S/weeks`, `S/weeks/:week` | all but reviewers | Status, totals and revision, and what's left to do or, once it's certified, `outdated_estimates` and `audits` |
| `GET S/weeks/:week/hours`, `H`, `H/history` | all but reviewers | Each hour's status, revision and figures, and who did what to it |
| `GET S/amendments?from=NEXT`, `S/amendments/:id` | all but reviewers | With the week's totals before and after |
