# Notes

## Open questions about the spec

- **How uncertain is an hour?** The spec asks for a low and a high total, and gives no method. Here each season has a percentage for a clear count, a murky count and an estimate. The defaults (5, 25 and 50) are guesses that a biologist should look at. The totals add up each hour's low and high, so they're bounds under those percentages, and not a confidence interval. A count of 0 has no range at all, even in murky water, so such hours are read last and can make a target `missed`. Each could be given a least range in fish.
- **May a target be called met before the season is certified?** Here it may, as soon as the low total reaches it, and the reply says whether that's final. Until then it can go back to undecided, as when fish slip back.
- **Who approves an amendment?** Here a biologist proposes it, and a manager who is another person approves it. That may be the manager who certified the week.
- **May a biologist stand in for the second reader?** Here they may, so that a lost recording can't hold up a week. So one biologist can select eight hours and rule on them, and the week is certified with no second reading at all. A counter who becomes a biologist may also rule on a dispute over their own count. Either could be refused, but a small team might then be unable to finish a week.
- **How blind should a second reading be?** Here a reviewer sees the hours in ranked order, with their stakes, which says something of the counts, and one who sends false readings can work a count out (README.md says how closely). Showing them by date and without stakes would hide most of that, but they'd no longer know which to read first.
- **Is the ladder counted around the clock?** Here it is, so every hour without a count is a gap that needs a ruling.

## Rules that must always hold

1. Net passage is exactly upstream minus downstream.
2. An estimated fish is never shown as an observed one.
3. The target is never declared met unless the low total reaches it.
4. Second readers get the hours that could change the outcome first, never read their own count, and aren't shown the first one.
5. A week isn't certified until its rereads are done, each of its decisive hours has had a second look, and a biologist has ruled on each difference and estimate. None of those estimates is outdated.
6. A certified week's totals are those of its hours, and it changes only by an amendment that a second person has approved.
7. Nothing that was recorded is lost, and each entry says who made it.
8. A ruling never replaces a reading that its biologist wasn't shown.

## Other rules

- An hour can be reported once it's over by the ladder's clock, which keeps one UTC offset all season.
- Any counter may correct a count, or replace it with a gap, by giving a reason, until the hour is selected for a second reader.
- An hour that's over and hasn't been reported is estimated just as a gap is.
- An estimate's upstream and downstream are each rounded to the nearest fish, and a half rounds up. Lows and highs aren't rounded.
- An hour with no estimate adds nothing to any total, and the reply says how many there are. A target can be met while there are some, but not missed.
- The ends of an hour's range needn't be whole fish, so an hour can be `decisive` by a fraction of one. Its estimates are made again from the nearest whole fish within its margin, each way.
- "Without this hour's fish" means with none of any species. So a ruling that would be outdated by one species is replaced for all of them, and one that's outdated now but would then hold is counted as it was given.
- Two readings agree only if every species has the same upstream and the same downstream.
- A reviewer can't reread an hour that they ever counted. Someone who was a counter, a biologist or a manager may have seen other people's counts before they became a reviewer.
- A biologist may rule on a gap, a difference or a selected hour that can't be reread, and may revise a ruling until the week is certified. A ruling on a gap is always an estimate. Only its sources can make it outdated, and not a nearer day that's counted later. A ruling on a selected hour, or on a gap with no neighbors, has no sources.
- A gap that's been ruled on is still a gap for its `revision`, so revising the ruling is stale once its neighbors' figures differ. A neighbor that's corrected and then put back doesn't make a ruling stale. In a certified week, an hour's revision moves only with an amendment.
- A count that arrives after its gap was ruled on replaces the ruling, until the week is certified. A report of a gap is refused there, even while the ruling is outdated.
- Weeks are runs of seven days from the season's first day, and the last may be shorter. They can be certified in any order.
- A week with fewer counted hours than `rereads_per_week` needs all of them selected. A selected hour that a biologist rules on counts toward that number.
- Approving an amendment makes the week's other pending ones stale. They can still be rejected, and have to be proposed again.
- An amendment may replace an estimate with observed fish, as when a recording is found, and needs no second reader. It can still be approved after its biologist has left.
- An amendment can move the estimates in a neighboring week that isn't certified, and can make rulings outdated, even in its own week.
- A season's dates, species, targets and margins can't be changed once it's opened.
- Nobody sets their own role. Accounts aren't deleted, since the records name them. Someone who forgets their password joins again under a new name.
- Among hours that rank the same, murky water comes first, and then the earlier hour. A selection can be made at any time, so one that's made early in a week doesn't see the week's later counts.
