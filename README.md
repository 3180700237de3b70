# Certifying the Salmon Count

An HTTP service that takes fish ladder counts through rereading and certification. Counters report each hour. The service estimates the gaps, keeps a low and a high total for each species, and sends the hours that matter most to a second reader. A biologist rules on differences and estimates, and a manager certifies each week. If a season ends too close to call, certified hours can be audited.

## Running it

    stet build
    MANAGER_NAME=meg MANAGER_PASSWORD='a long password' tmp/main

It listens on `HOST` and `PORT` (127.0.0.1:8080), and keeps its data in `DATA` (data/). The two `MANAGER_` settings make the first manager. Everyone else joins, and can do nothing until a manager gives them a role. In another shell:

```sh
call() { curl -s -X "$2" "127.0.0.1:8080$3" -H "Authorization: Bearer $1" ${4:+--json "$4"}; echo; }
field() { sed "s/.*\"$1\":\"\([^\"]*\)\".*/\1/"; }

meg=$(curl -s 127.0.0.1:8080/login --json '{"name":"meg","password":"a long password"}' | field token)
joined=$(curl -s 127.0.0.1:8080/join --json '{"name":"cal","password":"another password"}')
cal=$(echo "$joined" | field token)
call $meg PUT /people/$(echo "$joined" | field id) '{"role":"counter"}'

call $meg POST /seasons '{"name":"fall","first_day":"2026-09-01","last_day":"2026-09-02",
  "utc_offset_minutes":-480,"species":[{"name":"coho","target":150}]}'
call $cal POST /seasons/fall/hours/2026-09-01/6/count '{"water":"murky","fish":{"coho":{"up":100,"down":4}}}'
call $meg GET /seasons/fall/totals
call $meg POST /seasons/fall/selections '{"hours":8}'
```

The totals show 96 coho observed and 96 estimated, for the same hour of the next day. The low total is 114, so the target of 150 is `undecided`, and that hour is selected as `decisive`.

### Settling a close season

This goes on in the same shell. Ten murky hours of 100 give a total of 750 to 1,250, against a target of 820.

```sh
hire() {
  joined=$(curl -s 127.0.0.1:8080/join --json "{\"name\":\"$1\",\"password\":\"another password\"}")
  call $meg PUT /people/$(echo "$joined" | field id) "{\"role\":\"$2\"}" >/dev/null
  echo "$joined" | field token
}
rae=$(hire rae reviewer); bea=$(hire bea biologist)
S=/seasons/close

call $meg POST /seasons '{"name":"close","first_day":"2026-09-01","last_day":"2026-09-01",
  "rereads_per_week":0,"species":[{"name":"coho","target":820}]}'
for hour in $(seq 0 23); do
  call $cal POST $S/hours/2026-09-01/$hour/count \
    '{"water":"murky","fish":{"coho":{"up":'$((hour < 10 ? 100 : 0))',"down":0}}}'
done
call $meg POST $S/weeks/1/certification '{"revision":24}'
call $meg GET $S/totals                     # final and undecided, with rereads_to_settle 3

call $bea POST $S/audits '{"hours":3}'      # hours 0, 1 and 2
for hour in 0 1 2; do
  call $rae POST $S/hours/2026-09-01/$hour/reread '{"fish":{"coho":{"up":100,"down":0}}}'
done

proposed=$(call $bea POST $S/weeks/1/amendments '{"reason":"audited","with_audits":true}')
id=$(echo "$proposed" | cut -d '"' -f 4)
call $meg POST $S/amendments/$id/decision '{"verdict":"approved"}'
call $meg GET $S/totals                     # 825.00 to 1175.00, met and final
```

Had a reading differed, the proposal would have had to list that hour, with the biologist's figures for it and `"audit":"disputed"`.

## Routes

Bodies are JSON. `S` is `/seasons/:name`, and `H` is `S/hours/:date/:hour`, with an hour from 0 to 23. A `?` marks a field that may be left out. A refusal looks like `{"error":"certified","message":"…"}`, and a write may carry an `idempotency-key` header.

| Route | Who | Body or reply |
|-|-|-|
| `POST /join`, `/login` | anyone | `name`, `password`. Replies with an `id` and a `token` |
| `POST /logout`, `/password` | any account | The second takes `old_password` and `new_password` |
| `PUT /people/:id` | manager | `role`: `counter`, `reviewer`, `biologist`, `manager` or null |
| `POST /seasons` | manager | `name`, `first_day`, `last_day`, `species`: `[{name, target?}]`, `utc_offset_minutes?`, `margins?`: `{clear, murky, estimate}`, `rereads_per_week?` |
| `POST S/last_day` | manager | `last_day`, `reason`. Replies as `GET S/last_day` does |
| `POST H/count` | counter | `water`: `clear` or `murky`, `fish`: `{SPECIES: {up, down}}`, and a `reason` if it corrects a count |
| `POST H/gap` | counter | `cause`: `murky_water` or `outage`, and a `reason` if it replaces a count |
| `POST S/selections` | all but counters | `hours`: how many more to select, `week?` |
| `POST H/reread` | reviewer | `fish` |
| `POST H/ruling` | biologist | `revision`, from the hour as it was read, `reason`, and either `observed` or `estimated`: `{SPECIES: {up, down, low, high}}`. To accept an estimate, send it back as it was shown |
| `POST S/weeks/:week/certification` | manager | `revision`, from the week as it was read |
| `POST S/audits` | biologist, manager | `hours`, `week?`, as for a selection, but of certified weeks |
| `POST S/audits/withdrawal` | manager | `reason`. Ends the season's waiting audits, and replies with how many were `withdrawn` |
| `POST S/weeks/:week/amendments` | biologist | `reason`, `hours`: `[{date, hour, observed or estimated, audit?}]`, `with_audits?`. If that's true, `hours` may be empty or left out |
| `POST S/amendments/:id/decision` | manager | `verdict`: `approved` or `rejected`, `reason?` |
| `GET /people`, `/seasons` | every role | |
| `GET S/rereads` | every role | The hours that wait for a second reader, audits included, most important first |
| `GET S/last_day` | all but reviewers | `last_day`, and its `changes`, oldest first: `[{from, to, reason, by}]` |
| `GET S/totals` | all but reviewers | Each species' totals, and whether its target is `met`, `undecided` or `missed` |
| `GET S/weeks`, `S/weeks/:week` | all but reviewers | Status, totals and revision, and what's left to do or, once it's certified, `outdated_estimates` and `audits` |
| `GET S/weeks/:week/hours`, `H`, `H/history` | all but reviewers | Each hour's status, revision and figures, and who did what to it |
| `GET S/amendments?from=NEXT`, `S/amendments/:id` | all but reviewers | With the week's totals before and after |

A ruling is refused as `stale` if its hour has had another step since that revision, or if it's a gap, and the hours that it would be estimated from, or their figures, are different. An hour's revision is a number to send back, and a later one needn't be larger.

Any list of fish has to give each of the season's species. A season has up to 366 days and 20 species, an hour up to 1,000,000 fish each way, and a selection or an audit up to 1,000 hours. `GET /healthz` is a readiness check.

## How the figures are made

| An hour that's | Counts as | With a low and a high of |
|-|-|-|
| read once | observed | its net, give or take 5% of its fish (up plus down), or 25% in murky water |
| read twice alike | observed | exactly its net |
| disputed | observed, as first read | the first reading's, stretched to take in the second |
| a gap | estimated: the mean of the same hour on the two nearest observed days each side, within seven days | its net, give or take 50%, stretched to take in each of those days' ranges |
| ruled on or amended | what the biologist gave | what the biologist gave |

The percentages are the season's `margins`, so the totals are bounds under those, and not a confidence interval. A target is met when the low total reaches it, and missed when every hour of the season has a figure and the high total is short of it. Either can change until `is_final` is true, and after that only by an amendment, or a move of the last day that adds a week.

An `undecided` target shows `rereads_to_settle`: the fewest `counted` or `selected` hours, certified or not, that would make it `met` or `missed` if each became exact at its net and no other figure moved. It's left out if no number would do.

**A counter who couldn't see should report a gap, and not 0.** A count of 0 has no range, even in murky water, so it's taken as certain.

A ruling on a gap keeps its *sources*: the hours that the service would have estimated it from, whatever figures the biologist gave. It's *outdated* while a source is no longer observed, or has, for any species, a net outside the low and high that it had then, or an up or a down that has moved by more than that range's width (high less low).
- A source that was disputed then keeps the low and high of its first reading alone, though the hour and its estimates show a range that takes in the second.
- In a week that isn't certified, the hour's status is `outdated`, and it's a gap again until it's ruled on or counted, or its sources are put back. That adds nothing to its history or the week's revision.
- **A week's revision doesn't move when a ruling holds again.** So if a manager reads a week while it's held up, and a source in another week is then put back, that revision certifies the biologist's figures and not the ones that were shown.
- A certified week keeps its figures and statuses, and lists such hours in `outdated_estimates`. The season's `is_final` is false while any is listed.
- An hour that an amendment gives as `estimated` has sources too. They're taken when it's proposed, with the proposal's other hours taken as amended, and approval is `stale` while it would be outdated at once. After that it stays `amended`, and counts as a certified ruling does. An hour that's amended as `observed` is never outdated.
- Stored rulings keep the sources that they were given. Rulings and amendments from before theirs were kept have none, and never become outdated.

Hours are selected in this order:
1. `decisive`: settling the hour at one end of its range would change an outcome, or a target that's met or missed wouldn't be without this hour's fish. The widest range comes first.
2. `contested`: the hour is uncertain about a species whose target is undecided. The one that could make up the largest share of the shortfall comes first.
3. `routine`: the widest range comes first.

An hour ranks by the species for which it ranks highest. What it could change, or make up, includes the estimates that are made from it. Once a biologist has ruled on an estimate, that no longer moves within the hour's range. But in judging whether a met or missed target rests on the hour, the rulings that would be outdated without its fish are taken as replaced by the service's estimates, even in certified weeks, and so are amended estimates. A certified one that's already outdated counts only for its sources and its neighbors.

**The ends of an hour's range take rulings as fixed.** So a count that was corrected after a ruling may not be `decisive`, though a reading within its new margin would reopen that ruling and change an outcome.

A week can be certified when `rereads_per_week` of its hours (8 by default) have been selected, and so has each one that's `decisive`, none is waiting for a reader, and every difference and gap has a ruling that isn't outdated. Stakes are judged at that moment. So an hour that only becomes decisive later, as when a count in another week is corrected or the last day is moved, doesn't reopen its week, and a final result can rest on it unread, unless someone asks for an audit.

## Audits

An audit takes the highest ranked `counted` hours of certified weeks that have no audit. They join the reviewers' queue, and are reread once, by the same route and rules as any other.
- The hour shows `audit`: `waiting`, `agreed` or `disputed`, and its week counts those in `audits`. Each step is in the hour's history, with `audit` true.
- No step moves a figure, a stake, a revision or a status. But `is_final` is false while any audit is `waiting` or `disputed`.
- A withdrawn hour can be audited again. An audit that's been read ends only when an amendment of its hour is approved, which also ends a waiting one.
- A proposal `with_audits` gets each `agreed` hour of the week that it doesn't list, earliest first, as observed and exact. It's refused as `not_ready` if it leaves out a `waiting` or `disputed` hour of the week, or would change no hour.
- A listed hour takes `audit`, as the biologist saw it, and needs it once its audit has been read. The proposal is refused as `stale` if that's needed and left out, or isn't the hour's present one. Any other refusal comes first.
- Wherever an amendment is shown, each of its hours whose audit had been read when it was proposed has `audit`, and that reading's fish in `audit_reading`. They stay after the decision.
- An amendment is `stale` if one of its own hours has been reread since it was proposed.
- An amendment that was stored before readings were kept shows none. If it's still pending, it's `stale` unless it gives each reread hour as observed, with that reading's fish.

## Moving the last day

A manager can move a season's last day either way, so long as it still lasts 1 to 366 days. Its weeks, estimates, totals and ranking then follow the new day. Added days start with nothing reported, and sending the present day changes nothing. Two kinds of move are refused, with a 409:
- `certified`, if a certified week would gain or lose a day. **So once a short last week is certified, the season can't be made longer.** If the last week has all seven days, it can.
- `recorded`, if an hour after the new day has a count, a gap or a ruling.

**A move doesn't change a week's revision.** So if a manager reads a week while its unreported last days hold it up, and those are then dropped, that revision certifies the shorter week.

## Limits

- **An estimate isn't reopened by neighbors that are counted later.** Only its sources can make it outdated, so it stands whatever a nearer day shows.
- **A biologist's figures needn't lie between the two readings.** A count of 40 that's reread as 41 can be ruled to be 410, and that hour isn't selected or audited again.
- **A pending amendment doesn't stop a season being final.** It shows in neither the totals nor its week until it's approved.
- **A proposal doesn't notice a neighbor that changed before it was sent.** Its sources are taken as they are when it arrives, and not as its biologist last saw them.

## What a reviewer can learn

A reviewer is never sent a number of fish, but the second reading isn't wholly blind. They can learn:
- **The order of the hours that are selected.** A range is a share of the count, so the order follows the counts' sizes: clear first counts of 5, 80, 0, 33 and 12 are listed as 80, 33, 12, 5, 0.
- **Each selected hour's stake.** The targets and margins are known to every role, so a stake bounds the count and the season's total. Stakes and order follow the totals, so a reviewer can also watch them move after their own readings, and narrow those bounds. One who sends false readings for a few dozen other hours can find a first count to within a fish, though each of those shows as a dispute in their name.
- **Whether they agreed,** in the reply to a second reading. By then it's recorded, and they can't send another.
- **How the work stands:** which hours have been counted and in what water, which are waiting, which weeks are certified and so which hours are audits, and whether they counted an hour themselves.

## What's proved, and what's only tested

The proofs say nothing of a request that crashes or never finishes, and they assume that the storage library works. Many of the rules below share two gaps:
- **That the fish that are stored are the ones that were sent is only tested.** So is storing them under the right hour, and as observed or estimated. The rules are proved of what's stored.
- **An hour's rank, and whether it's `decisive`, are only partly proved.** Both depend on how far the hour would move the estimates, rulings and amended estimates that are made from it, and working that out is only tested.

### Stored data

Proved for every route that saves, and also checked on each change:
- Only a manager certifies a week. At that moment, none of its hours is waiting for a reader or a ruling, none of its rulings is outdated, and none of its hours that were read just once is `decisive`.
- At least `rereads_per_week` of its hours have then had a second look, or else every counted hour has. That's a second reading, or a ruling on a selected hour.
- A certificate's totals are the sums of its week's hours, when it's made and after each amendment.
- A certified week's hours and totals change only as an amendment is approved. A biologist proposes it, and a manager who is another person decides it, once.
- A proposal lists hours of one certified week, and none twice. It holds the week's certified totals, and the totals that its changes would give.
- An approval makes all of its changes and no others, and moves the totals with them. It's refused if the week's revision or totals have changed since the proposal, which is checked on every approval.
- Only a counter counts, a reviewer rereads and a biologist rules. A selection and a second reading both keep the first count. A reviewer never rereads an hour whose history shows that they counted it.
- A ruling can't make a gap observed, or overrule two readings that agree.
- A ruling on a gap, or a proposed estimate, is stored with its sources. Those are observed hours with the figures that they had then, or that the proposal gives them, or their first reading's if they were disputed. Finding all the right sources is only tested, and an estimate can't be outdated by one that was left out.
- An approval keeps each estimate's sources with its hour, and leaves none of its estimates outdated.
- Only a biologist or a manager starts an audit, and only of a counted hour in a certified week. It's read once, by a reviewer whose count isn't in the hour's history, and is `agreed` exactly when the two readings are the same.
- Approving an amendment of an hour ends its audit. The only other way to end one is for a manager to withdraw it while it's waiting.
- A proposal is stored with the reading of each of its hours whose audit has been read. It isn't approved if one of its hours has been reread since, or if it would replace a reading that it doesn't have with other fish.
- Only a manager moves a season's last day. Each move is stored with both days, a reason and that manager's id. It leaves no recorded hour beyond the last day, and each certified week with the same hours.
- An hour's history and a season's list of moves are never rewritten. A season's settings never change, except for its last day.

Checked on each change, but not proved: each step of an hour or its audit is added to its history, and the entry says what changed and who changed it.

Proved of rulings: one is saved only if it names the hour's present revision. Once an hour has a reading, its revision is the number of steps in its history, so a biologist who read it before the last step is refused. That a gap's revision changes with its sources is only tested. It uses a hash, which could miss a change by a chance of 1 in 2^48.

Proved of moving a last day: unless that's refused, the season ends on the day that was sent, and the move keeps the reason that was sent. It changes no other season, and no hour, certificate, amendment or audit. A refusal, or sending the present day, changes nothing. That every allowed move succeeds is only tested.

Proved of audits: starting, reading or withdrawing one changes nothing but audits and their history. A proposal `with_audits` keeps the hours that it lists, and is refused unless it can take in every other audited hour of the week. Those have to be `agreed`, and go in as observed and exact. No other hour is added. Their order is only tested.

Proved of proposals: one that lists a reread hour is refused unless it names that hour's present `audit`, and an amendment shows each reading that it has. Refusing a wrong `audit` for an hour that hasn't been reread is only tested.

A server that refused everything would keep these rules, so the tests take valid requests through every step. src/state.tests breaks each rule on purpose.

### Figures

Proved of `GET S/totals`:
- Each total adds up all the stored hours by the table above, with estimates for the gaps. An outdated ruling counts as a gap, unless its week is certified. No estimate is among the observed fish.
- A ruling or an amended estimate is outdated exactly when its stored sources make it so by the rule above, and `is_final` is never true while one is, or while an audit is `waiting` or `disputed`.
- Each net is upstream minus downstream, and the observed and estimated nets add up to a number between the low and the high.
- A target is `met` exactly when its own species' low total, as shown, reaches it. It's `missed` exactly when every hour up to the present last day has a figure and the high total is short of it.
- A gap's neighbors are the two nearest observed days on each side, within seven days, and it has an estimate whenever there's one. The estimate is their rounded mean, with the range in the table. Only a gap or an outdated ruling takes its figures from its neighbors.
- A dispute never raises an hour's low.

Proved of the two functions that read fish from a request: they keep each figure as it was given, under its own species.

Proved of the other replies: an hour and an amendment show observed fish as `observed` and estimated fish as `estimated`, a history shows no estimate as observed, and a certified week shows its certificate's totals.

### Second readings

Proved:
- The ranking has every `counted` or `selected` hour, audited or not, and no other. Apart from the gap noted at the top, their stakes and their order follow the rules for selecting hours, over all the species, ties included.
- A selection takes the top of that ranking, leaving out hours that are already selected, certified or outside the week that was asked for. It selects and lists just those. An audit chooses in the same way among the counted hours of certified weeks that have no audit.
- The queue is that ranking's hours that are selected or have a waiting audit.
- The queue and a selection's reply tell a reviewer nothing about the counts but which hours are listed, their order, their water and their stakes.
- The reply to a second reading, an audit's included, tells nothing about the first count's fish but whether the two agree. A refusal doesn't even tell that.

### Only tested

- Reading and writing JSON, and that each route gives the proved code the right season, hour and caller.
- The calendar: how many hours a season has, which of them are over, and the date that's shown for each.
- The totals of a week that isn't certified, its `status` and `backlog`, a certified week's `outdated_estimates` and `audits`, and that `is_final` is otherwise true just when every week is certified.
- `rereads_to_settle`, which is compared with trying every set of a day's hours.
- How a season's moves are listed, and their order.
- How an audit is shown in an hour and its history, and the number that a withdrawal replies with.
- Who may read what. A test tries every route as each role, and fails if a reviewer may call a new one. Another compares the replies that a reviewer gets under different first counts. Nothing checks how long a reply takes.
- That a fresh proposal can be approved, and that a pending one goes stale when another is.
- What survives races, crashes and disk faults.

The totals and the ranking are also compared with plain models. One changes each hour in turn and estimates the whole season again, to check that every hour that should be `decisive` is. Others send random work to a running server, and check which rulings and amendments are stale or outdated, which weeks are ready, and what audits and amendments do. Another checks that a season that was moved shows just what one that was opened with its last day does. test/run.stet takes the largest season through the built server, and selects every hour of another for an audit.

The service tells people apart by their accounts, so it can't stop a manager from giving one person two.
