# Reviews

## 2027-01-09, at d387c26

**No bug found.** The program did what README.md and NOTES.md say in every case tried. Some of those rules can still put a misleading result on a final season, and they're listed below.

Tried on the built server:
- 673 drawn seasons, of 60 steps each, against a separate model written from README.md and NOTES.md. It compared totals, outcomes, stakes, backlogs, outdated rulings, audits, amendments, moves and which requests are refused.
- Years from 0000 to 9999, both extreme offsets, hours that aren't over, repeated and unknown JSON fields, odd decimals, names and reasons, and pages of amendments.
- Strangers, an account with no role, changes of role, repeated idempotency keys, and callers who count, approve or dismiss each other at the same time.
- Five kills while busy, which lost no acknowledged count. A data file that's cut short, altered or missing stops the server from starting, and so does a second server on the same folder.
- Five seasons of 366 days and 20 species, at the most fish allowed. The slowest request that was timed took 0.08 s.

### For the owner to decide

Worst first. Each season starts on September 1, with coho alone, the default margins and `rereads_per_week` 0. Counts are clear, and an hour that isn't mentioned is counted as 0.

1. **Estimates that are accepted while their source is disputed outlive the ruling on it.** Neither README.md nor NOTES.md warns of this. Take seven days, with hour 6 unreported on September 1 to 6. Hour 6 of September 7 is typed as 400, selected, and reread as 4. The biologist goes through the week in order, accepts the six estimates of 400, and then rules that hour to be exactly 4. Nothing is outdated, the week is certified, and the season is final with 2,400 estimated fish. Only the order of the rulings differs here:

   | Reread and ruled as | Target | Estimates accepted first | Dispute ruled on first |
   |-|-|-|-|
   | 4 | 100 | 28.00 to 3,604.00, `undecided` | 16.00 to 40.00, `missed` |
   | 100 | 600 | 700.00 to 3,700.00, **`met`** | 400.00 to 1,000.00, `undecided` |

   This keeps the owner's rule to the letter, since a disputed hour's range takes in the second reading. But it's the typo of the ticket "Don't certify on figures that were corrected or never checked", found by a reviewer and not by the counter. Should such estimates be outdated too?
2. **A ruling made before any neighbor is counted is never reopened.** Two days, target 150. Hour 6 of September 2 is ruled as 1,000 (500 to 1,500) first, and then every other hour is counted as 0. The season is certified, final and `met`, with no fish observed and nothing flagged.
3. **A manager can get around the reread of decisive hours by moving the last day** (an open question in NOTES.md). Seven days, target 205, with 100 in hours 0 and 1 of September 1. Certifying is refused. After a move to September 30 it succeeds, and after a move back the season is final and `undecided`, with both hours `decisive` and unread.
4. **Certifying a short last week ends the season for good** (an open question). With ten days and week 2 certified, moves to September 11 and 21 are both refused, so a late run can't be counted.
5. **One stray gap report keeps its day in the season** (an open question). Ten days, target 400, with only September 1 counted, and 100 in its hour 6. After a gap is reported on September 10, the move to September 1 is refused. The target stays `met` on 700 estimated fish, until a biologist rules on the closed days.
6. **A missed target can rest on one count that nobody reread, though a met one is checked for that.** One day, target 150, with 100 in each of ten hours, and a typo of 1,000 down in another. That hour is `routine`, and the season is certified, final and `missed`.
7. **A move doesn't change a week's revision.** Seven days, with only September 1 counted, and 100 in its hour 6. The week shows 395.00 to 1,005.00 at revision 24. After a move to September 1, that revision certifies 95.00 to 105.00.

The owner has accepted these in earlier tickets. Each was tried, and could still hurt:
- Eight days, target 150, with 1,000 in one hour of each week. Week 1 is certified, and week 2's count is corrected to 0. The season ends final and `met` on one unread count.
- A week that was read with 3 estimated fish was certified with 900 at the same revision, after a source in the next week was put back.
- A murky 100, corrected to 124 after its one estimate was accepted, is `routine` against a target of 350. Settling it at 155, within its margin, turns `missed` into `undecided`.
- Three audits turn README.md's close season into `met` and final with just one of them read, if a plain amendment makes all three hours exact.
- A day of murky counts of 0 is certified as exactly 0, and `missed`.
- A reviewer sees the order of the first counts, and can narrow one down by sending false readings of other hours and watching its stake.
