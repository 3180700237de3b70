# Reviews

## 2027-01-09, at d387c26

**No bug found.** The program did what README.md and NOTES.md say in every case tried. Some of those rules can still put a misleading result on a final season, and they're listed below.

Tried on the built server:
- 673 drawn seasons, of 60 steps each, against a separate model written from README.md and NOTES.md. It compared totals, outcomes, stakes, backlogs, outdated rulings, audits, amendments, moves and which requests are refused.
- Years from 0000 to 9999, both extreme offsets, hours that aren't over, repeated and unknown JSON fields, odd decimals, names and reasons, and pages of amendments.
- Strangers, an account with no role, changes of role, repeated idempotency keys, and callers who count, approve or dismiss each other at the same time.
- Five kills while busy, which lost no acknowledged count. A data file that's cut short, altered or missing stops the server from starting, and so does a second server on the same folder.
- Five seasons of 366 days and 20 species, at the most fish allowed. The slowest request that was timed took 0.08 s.

### For the owner to decide

Worst first. Each season starts on September 1, with coho alone, the default margins and `rereads_per_week` 0. Counts are clear, and an hour that isn't mentioned is counted as 0.

1. **Estimates that are accepted while their source is disputed outlive the ruling on it.** Neither README.md nor NOTES.md warns of this. Take seven days, with hour 6 unreported on September 1 to 6. Hour 6 of September 7 is typed as 400, selected, and reread as 4. The biologist goes through the week in order, accepts the six estimates of 400, and then rules that hour to be exactly 4. Nothing is outdated, the week is certified, and the season is final with 2,400 estimated fish. Only the order of the rulings differs here:

   | Reread and ruled as | Target | Estimates accepted first | Dispute ruled on first |
   |-|-|-|-|
   | 4 | 100 | 28.00 to 3,604.00, `undecided` | 16.00 to 40.00, `missed` |
   | 100 | 600 | 700.00 to 3,700.00, **`met`** | 400.00 to 1,000.00, `undecided` |

   This keeps the owner's rule to the letter, since a disputed hour's range takes in the second reading. But it's the typo of the ticket "Don't certify on figures that were corrected or never checked", found by a reviewer and not by the counter. Should such estimates be outdated too?
2. **A ruling made before any neighbor is counted is never reopened.** Two days, target 150. Hour 6 of September 2 is ruled as 1,000 (500 to 1,500) first, and then every other hour is counted as 0. The season is certified, final and `met`, with no fish observed and nothing flagged.
3. **A manager can get around the reread of decisive hours by moving the last day** (an open question in NOTES.md). Seven days, target 205, with 100 in hours 0 and 1 of September 1. Certifying is refused. After a move to September 30 it succeeds, and after a move back the season is final and `undecided`, with both hours `decisive` and unread.
4. **Certifying a short last week ends the season for good** (an open question). With ten days and week 2 certified, moves to September 11 and 21 are both refused, so a late run can't be counted.
5. **One stray gap report keeps its day in the season** (an open question). Ten days, target 400, with only September 1 counted, and 100 in its hour 6. After a gap is reported on September 10, the move to September 1 is refused. The target stays `met` on 700 estimated fish, until a biologist rules on the closed days.
6. **A missed target can rest on one count that nobody reread, though a met one is checked for that.** One day, target 150, with 100 in each of ten hours, and a typo of 1,000 down in another. That hour is `routine`, and the season is certified, final and `missed`.
7. **A move doesn't change a week's revision.** Seven days, with only September 1 counted, and 100 in its hour 6. The week shows 395.00 to 1,005.00 at revision 24. After a move to September 1, that revision certifies 95.00 to 105.00.

The owner has accepted these in earlier tickets. Each was tried, and could still hurt:
- Eight days, target 150, with 1,000 in one hour of each week. Week 1 is certified, and week 2's count is corrected to 0. The season ends final and `met` on one unread count.
- A week that was read with 3 estimated fish was certified with 900 at the same revision, after a source in the next week was put back.
- A murky 100, corrected to 124 after its one estimate was accepted, is `routine` against a target of 350. Settling it at 155, within its margin, turns `missed` into `undecided`.
- Three audits turn README.md's close season into `met` and final with just one of them read, if a plain amendment makes all three hours exact.
- A day of murky counts of 0 is certified as exactly 0, and `missed`.
- A reviewer sees the order of the first counts, and can narrow one down by sending false readings of other hours and watching its stake.

## 2027-01-09, a second review, at daa6f4f

**No bug found.** This review kept to what the one above doesn't list. It found more ways to reach a misleading final result within the written rules, and those are below.

Tried on the built server:
- **Upgrades.** Data was written by builds of b5cad36, 1979dca and e51bb74, and opened by this one, both directly and through each version in turn. No total, revision, queue, history or amendment changed, and work went on afterward. The oldest build refuses the newer data, and leaves it whole.
- **Several species.** 2,092 drawn seasons matched a separate model on totals, outcomes, the queue's order and stakes, and `hours_to_select`. They had 2 to 5 species, fish going down, and margins from 0 to 100, and 512 were still running. None of their weeks was certified.
- **Accounts.** Logging out, changing a password, other spellings of an id or a name, and a `MANAGER_NAME` that someone already has. A stored reply isn't replayed to another caller, or to a biologist who has become a reviewer, even after a kill.
- **Edges.** A season's last hour ending while the server runs, 1,100 corrections of one hour, 300 moves, and seasons whose names begin alike. A gap's revision changed with each figure of each of its four sources, at 20 species. README.md's examples give what it says.
- **Storage.** A data folder reached through a link, and a disk that stops taking writes, lost no acknowledged count. If the folder is deleted, moved or replaced while in use, writes get a 503, though one more count can be acknowledged first. `/healthz` still says `ok` then.
- **Load.** With 366 days, 20 species and two hours in three ruled on, the slowest read took 0.12 s. With 24 callers reading without a pause, nothing failed: a read took up to 7 s, and a certification up to 1.3 s.

### For the owner to decide

Worst first, with the same settings as in the review above.

1. **An amendment can be approved after the count that it was made from has been corrected, and nothing flags it afterward.** Eight days, target 500, with hour 6 unreported on September 1 to 7, and 40 in hour 6 of September 8. The seven estimates of 40 are accepted, and week 1 is certified. The 40 is changed to 400 by mistake, so the biologist proposes amending the seven to 400 (200 to 600). The count is put back to 40, and the total is 178.00 to 462.00, `missed`. The approval still succeeds, and the season ends final and **`met`**, at 1,438.00 to 4,242.00, with 40 fish observed and 2,800 estimated. That follows "An amended hour is never outdated", but a ruling sent that late would be refused as `stale`. Should the approval be too?
2. **An amendment can overrule an audit's reading that neither person was shown.** In README.md's close season, the biologist sees three audits `waiting`. All three are then reread as 10, against first counts of 100. The biologist, who hasn't looked again, proposes each as exactly 100. A proposal names no revision, and the amendment that the manager is shown doesn't mention the audits. The season ends final and **`met`**, at 825.00 to 1,175.00, with no `disputed` audit left. Only the hours' histories show the readings. Rule 8 in NOTES.md prevents this for rulings alone, and rule 9 only if the proposal came first.
3. **A target can be met on a biologist's typo, which is never selected or audited.** One day, target 300. Hour 6 is counted as 40, reread as 41, and ruled as exactly 410. The season is certified, final and `met`, and an audit of every hour leaves that one out. Should a ruling outside both readings need a second person?
4. **An accepted estimate outlives nearer counts that contradict it** (a rule in NOTES.md). Seven days, target 550. Hour 6 is 400 on September 1, and its estimate of 400 on September 7 is accepted. That hour of September 2 to 6 is then counted as 0, and the 400 is reread alike. The season ends final and `met`, at 600.00 to 1,000.00, though the service would now estimate 0 for that gap.
5. **A met target can rest on an unread count, if a certified ruling is lower than the service's estimate** (a rule in NOTES.md). Eight days, target 2,200. Hour 6 is 400 on September 8, and that hour of September 1 is ruled as 0 before the days between are counted. September 2 and 3 then have 1,000 each in that hour, reread alike. With week 1 certified, the 400 is `routine`, and the season ends final and `met`. Amending it to 0 gives `missed`.
6. **Correcting a source's up and down doesn't reopen its estimates, if the net is still in range.** Seven days, target 300. Six estimates are accepted from a count of 1,100 up and 1,000 down, which is corrected to 100 up and none down, and reread alike. The season ends final and `undecided`, at -5,600.00 to 7,000.00, with 6,000 fish estimated going down and none seen.
7. **A season stays final while an amendment is pending.** One day, target 300, certified with 400. A proposal to make that 4 shows in neither the totals nor the week, which still say `met` and final.
8. **Someone who forgets their password and joins again, as NOTES.md says to, can reread their own count** once the new account is made a reviewer.
