# Notes

## Open questions about the spec

There are none.

## Rules that must always hold

1. Net passage is exactly upstream minus downstream.
2. An estimated fish is never shown as an observed one.
3. A target is never met unless the low total reaches it, and never missed while an hour up to the present last day has no figure.
4. Second readers get the hours that could change the outcome first, never read their own count, and aren't shown the first one. An audit's reading is as independent and as blind as any other.
5. A week isn't certified until its rereads are done, each of its decisive hours has had a second look, and a biologist has ruled on each difference and estimate. None of those estimates is outdated.
6. A certified week's totals are those of its hours, and it changes only by an amendment that a second person has approved, whatever an audit finds.
7. Nothing that was recorded is lost, and each entry says who made it.
8. A ruling never replaces a reading that its biologist wasn't shown. An amendment never replaces an audit's reading that its biologist and its manager weren't shown, or one that came after it was proposed.
9. A season is never final while a ruled or amended estimate is outdated, or while an audit is waiting for its reader or has found a difference that no approved amendment has settled.
10. Only a manager moves a season's last day, and each move says who made it and why. No move leaves a record beyond the last day, adds hours to a certified week or takes any away.

## Other rules

These are the rules that neither SPEC.md nor README.md gives.

### People

- Nobody sets their own role. Accounts aren't deleted, since the records name them. Someone who forgets their password joins again under a new name.
- Someone who was a counter, a biologist or a manager may become a reviewer, though they may have seen other people's counts.

### Counts and estimates

- An hour can be reported once it's over by the ladder's clock, which keeps one UTC offset all season.
- Any counter may correct a count, or replace it with a gap, until the hour is selected for a second reader.
- Every hour of the day needs a count or a ruling. One that's over and hasn't been reported is estimated just as a gap is.
- An estimate's upstream and downstream are each rounded to the nearest fish, and a half rounds up. Lows and highs aren't rounded.
- An hour with no estimate adds nothing to any total, and the reply says how many there are.

### Second readings

- Two readings agree only if every species has the same upstream and the same downstream.
- Among hours that rank the same, murky water comes first, and then the earlier hour.
- A selection can be made at any time, so one that's made early in a week doesn't see the week's later counts.
- The ends of an hour's range needn't be whole fish, so an hour can be `decisive` by a fraction of one. Its estimates are made again from the nearest whole fish within its margin, each way.
- "Without this hour's fish" means with none of any species. So a ruling that would be outdated by one species is replaced for all of them, and one that's outdated now but would then hold is counted as it was given.
- An hour isn't `decisive` if replacing a certified ruling or an amended estimate with the service's estimate would make up for its fish. If that count is then corrected, the target may stop being met, or missed, until the estimate is amended.
- `rereads_to_settle` is for each target alone, and counts toward `missed` only once every hour has a figure. It counts an audited hour until that's amended, whatever the audit found. An audit goes by rank over all the species, so it may take more hours than that.

### Rulings

- A biologist may rule on a gap, a difference or a selected hour that can't be reread, even if the count was once their own. They may revise a ruling until the week is certified.
- A ruling on a selected hour has no sources, but an amended estimate has them even if its hour had been counted. An estimate with no neighbors has none.
- A gap that's been ruled on is still a gap for its `revision`, so revising the ruling is stale once its neighbors' figures differ. A neighbor that's corrected and then put back doesn't make a ruling stale. In a certified week, an hour's revision moves only with an amendment.
- A count that arrives after its gap was ruled on replaces the ruling, until the week is certified. A report of a gap is refused there, even while the ruling is outdated.
- A ruling that an earlier release stored with sources is held to their up and down as well as their net. So it may be outdated after an upgrade, and keep its season from being final.

### Weeks and the last day

- Weeks are runs of seven days from the season's first day, and the last may be shorter. They can be certified in any order.
- Sending the present last day takes a manager and a reason, and succeeds even if the last week is certified.

### Audits and amendments

- The reply to an audit's reading says `agreed` or `disputed`, though the hour stays `counted`. Another reading of that hour is refused as `certified`.
- A withdrawal when nothing is waiting succeeds, with `withdrawn` 0.
- A proposal without `with_audits` may list any of its week's hours, whatever their audits found, and may amend a waiting hour before it's read.
- An `audit` that's sent is checked even if it isn't needed, so `waiting` is stale once that audit has been withdrawn. An agreed hour that `with_audits` adds needs none, since it takes the reading's fish.
- `with_audits` is judged when the proposal is made. An audit that's selected or read later, of another hour, isn't added to it and doesn't stop its approval.
- An amendment may replace an estimate with observed fish, as when a recording is found, and needs no second reader.
- The manager who certified a week may approve its amendments, and one can be approved after its biologist has left.
- A stale amendment can still be rejected, and has to be proposed again.
- An amendment can move the estimates in a neighboring week that isn't certified, and can make rulings and amended estimates outdated, even in its own week.
