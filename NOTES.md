# Notes

## Open questions about the spec

- **Should a target still rest on an hour through rulings that are certified?** Here it doesn't, as the owner asked. So if a count's accepted estimates are in the week before it, and that week is certified first, the count can turn `routine` and be certified unread. Counting those rulings too would close that.
- **Should the ends of an hour's range take in rulings that would become outdated, or hold again?** Here only the test of having no fish does. It matters only for a count that was corrected after the ruling. Such an hour may not be `decisive`, though a reading within its new margin would reopen the ruling and change an outcome.
- **Should a week's revision move when a ruling holds again?** Here it doesn't, as the owner asked. So if a manager reads a week while it's held up by an outdated estimate, and the source in another week is then put back, that revision certifies the biologist's figures and not the ones that were shown.

## Rules that must always hold

1. Net passage is exactly upstream minus downstream.
2. An estimated fish is never shown as an observed one.
3. The target is never declared met unless the low total reaches it.
4. Second readers get the hours that could change the outcome first, never read their own count, and aren't shown the first one.
5. A week isn't certified until its rereads are done, each of its decisive hours has had a second look, and a biologist has ruled on each difference and estimate. None of those estimates is outdated.
6. A certified week's totals are those of its hours, and it changes only by an amendment that a second person has approved.
7. Nothing that was recorded is lost, and each entry says who made it.
8. A ruling never replaces a reading that its biologist wasn't shown.

## Other rules

- An hour can be reported once it's over by the ladder's clock, which keeps one UTC offset all season.
- Any counter may correct a count, or replace it with a gap, by giving a reason, until the hour is selected for a second reader.
- Every hour of the day needs a count or a ruling. One that's over and hasn't been reported is estimated just as a gap is.
- An estimate's upstream and downstream are each rounded to the nearest fish, and a half rounds up. Lows and highs aren't rounded.
- An hour with no estimate adds nothing to any total, and the reply says how many there are. A target can be met while there are some, but not missed.
- The ends of an hour's range needn't be whole fish, so an hour can be `decisive` by a fraction of one. Its estimates are made again from the nearest whole fish within its margin, each way.
- "Without this hour's fish" means with none of any species. So a ruling that would be outdated by one species is replaced for all of them, and one that's outdated now but would then hold is counted as it was given.
- Two readings agree only if every species has the same upstream and the same downstream.
- A reviewer can't reread an hour that they ever counted. Someone who was a counter, a biologist or a manager may have seen other people's counts before they became a reviewer.
- A biologist may rule on a gap, a difference or a selected hour that can't be reread, and may revise a ruling until the week is certified. A ruling on a gap is always an estimate. Only its sources can make it outdated, and not a nearer day that's counted later. A ruling on a selected hour, or on a gap with no neighbors, has no sources.
- A gap that's been ruled on is still a gap for its `revision`, so revising the ruling is stale once its neighbors' figures differ. A neighbor that's corrected and then put back doesn't make a ruling stale. In a certified week, an hour's revision moves only with an amendment.
- A biologist may stand in for the second reader, and may rule on their own earlier count.
- A count that arrives after its gap was ruled on replaces the ruling, until the week is certified. A report of a gap is refused there, even while the ruling is outdated.
- Weeks are runs of seven days from the season's first day, and the last may be shorter. They can be certified in any order.
- A week with fewer counted hours than `rereads_per_week` needs all of them selected. A selected hour that a biologist rules on counts toward that number, and as a decisive hour's second look.
- The manager who certified a week may approve its amendments.
- Approving an amendment makes the week's other pending ones stale. They can still be rejected, and have to be proposed again.
- An amendment may replace an estimate with observed fish, as when a recording is found, and needs no second reader. It can still be approved after its biologist has left.
- An amendment can move the estimates in a neighboring week that isn't certified, and can make rulings outdated, even in its own week.
- A season's dates, species, targets and margins can't be changed once it's opened.
- Nobody sets their own role. Accounts aren't deleted, since the records name them. Someone who forgets their password joins again under a new name.
- Among hours that rank the same, murky water comes first, and then the earlier hour. A selection can be made at any time, so one that's made early in a week doesn't see the week's later counts. Any of those that's decisive has to be selected as well.
