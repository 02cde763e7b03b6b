# Reviews

## 2027-01-07, after `--approach`
**No bug found.** The gaps below can mislead a planner, but each follows a rule in README.md or NOTES.md.

### What was tried
- The 8 ticket cases and the 16 older examples all match.
- 1,500 random evenings, each with three approaches: overlapping buses, visits of no length, rounded
  times, midnight and shuffled rows. The minutes, "No bus" times and causes agreed with a separate
  model of the records, and no approach changed a queue, wait, correction or replay. The 198 replays
  whose counts needed no correction also matched a model of single people.
- Odd options, times and numbers. Byte-order marks, line endings, broken quotes, ragged rows, other
  encodings, repeated content, a file cut short or given twice, pipes and a full disk.
- The largest day takes 0.8 s, or 3.8 s with the slowest target. 500,000 rows take 0.4 s, 100 pens
  2 s, and 1,000 targets 5.6 s. None used over 55 MB.

### For the owner to decide
Worst first. Unless others are given, the counts are 60 at 22:00 and 60 at 22:01, at one pen.

1. **`--approach` does nothing for a bus with no `loading`, but the summary says that it did.** One bus
   arrives at 22:01 and leaves at 22:08 with 120. With `--approach 300` the report says "Buses are taken
   to reach the pen 300 seconds after their recorded arrival", and still blames slow boarding for 93%.
   The ticket has that bus on the road until 22:06. With `loading` at 22:06, the cause is 84% missing
   buses. A bus that loads before its approach is over gets no note either. These are the two open
   questions in NOTES.md. Should the report at least say how many buses the approach didn't cover?
2. **A counter that stops partway makes up a long queue.** 10 people enter each minute from 22:00 to
   22:49. A bus loads 50 from 22:04 to 22:05, and so on every 5 minutes, and the pen is seen empty at
   22:50. The longest queue is 40, with no buildup. Drop the counts after 22:04, and it's 453, with a
   49-minute buildup of "mostly missing buses" and a mean wait of 25:00 in place of 2:30. A plan with
   `target` 10 and `trip` 20 hires 10 buses in place of 5. The only sign is the correction of +450.
   Should a correction that large get a warning?
3. **A dead counter's replay has no warning.** Give that evening one count, of 0. The plan shows 4 buses
   and "target met". Corrections says "nobody was counted", but the replays don't say that their waits
   may be too short.
4. **The visit of no length that ends a buildup isn't warned of.** One bus is logged in and out at 22:08
   with 120. The buildup runs to 22:07:59, and is 100% "missing buses" with no warning. The same happens
   with `--approach 90` to a bus that arrives at 22:07, and loads and leaves at 22:08. The earlier ticket
   drew the line there, but README.md reads as though every such visit is warned of.
5. **Mistaken files can be accepted.**
   - The counts given again as EMPTY are read as sightings, and the mean wait falls from 7:00 to 3:15.
     That's with one bus, which arrives at 22:04, loads from 22:06 and leaves at 22:08 with 120.
   - That bus's row given twice adds 120 people, and the mean wait falls to 3:30.
   - A misspelt optional column is ignored. With `loading time`, that bus boards 30 a minute in place of
     60. With `bay`, a plan gets one bay.
6. **A parked bus turns missing buses into slow boarding.** Beside the bus in 5, add one that stands from
   22:00 to 22:08 and takes nobody. Missing buses fall from 50% of the delay to none.
7. **The gaps that README.md already warns of are as it says.** A sighting at 22:04:50 that's written as
   22:04 turns a mean wait of 4:20 into 0:00 (60 counted at 22:00, on a bus that loads from 22:04:10 to
   22:04:50). A sighting at 22:00:30 adds 30 people to a faultless count. Records of 8 hours or more
   that cross 04:00 are read out of order. A bus that loads during another's visit can fall short.

## 2027-01-07, a second look
**No bug found.** This looked where the review above didn't. Its gaps still stand, and these are new.

### What was tried
- 2,250 simulated evenings of single people, so that the true waits were known, with one to three bays
  and counters that miss 0%, 10% or 30%. The mean wait was typically within 7 seconds or so of the truth,
  and 55 at worst. The longest wait was out by 2:20 at worst, and the longest queue by 33 people.
- Replays on 2,000 evenings with three plans each, over 1,800 of them with corrected counts, and with
  values at their limits. They matched a model of single people, buses and bays, whose corrections
  follow the program's method. One evening ran past 04:00, and was rightly refused. The rest gave the
  same report when moved to another time of day with `--day-start`, and with each count split in two.
- Plans' names with line breaks, escape codes and wide letters. Line numbers after blank lines and cells
  of several lines. `NA`, `24:00`, time zones, `1,000` and `1.000`, which are all refused. A link, a
  folder, `-` and a closed output.
- A sighting every second for a day takes 2.4 s, 17,280 visits at one pen 6.3 s, and 5,000 pens 1.6 s.

### For the owner to decide
Worst first. "The steady evening" has 10 people entering each minute from 22:00 to 22:49. A bus loads 50
from 22:04 to 22:05, and so on every 5 minutes, and the pen is seen empty at 22:50. Its mean wait is
2:30, and a plan with `target` 10 and `trip` 20 hires 5 buses.

1. **A bus log that stops partway erases the crowd, and too few buses are hired.** Keep only the steady
   evening's first two buses. The count is corrected by -400, the mean wait is 0:15, and the plan hires 3
   with "target met". With no bus rows, all 500 are erased, and one bus meets the target (given `seats`
   and `pace`). Overcounts are corrected downward by rule, but the replays carry no warning, and README.md
   only warns of a counter that stops. Should a correction that large get a warning?
2. **A replay can load people faster than its `pace`.** Count 1 at 22:00 and 69 at 22:02, with a recorded
   bus that loads all 70 from 22:02 to 22:05. A plan with `seats` 70, `pace` 25, `trip` 20 and `target` 3
   says "target met", with a longest wait of 2:48. Its bus leaves at 22:03:18, so the 69 board in 78
   seconds, though they'd need 166. The ticket's step 3 counts loading from when the doors open, even
   while nobody is there. Should README.md list that among a replay's assumptions?
3. **"Target missed" may be down to `hold`, which the row doesn't show.** On the steady evening, `target` 3
   gives 200 buses and "target missed", as though no fleet would do. With `hold` 1 in place of the default
   3, 15 buses meet it.
4. **The longest wait is too short when one bus overtakes another.** Count 50 at 22:00 and 50 at 22:10. One
   bus loads 50 from 22:00 to 22:30, another loads 50 from 22:10 to 22:12, and the pen is seen empty at
   22:02 and 22:30. So the first 50 were on the first bus, and waited 29:30 on average. The report gives
   them 11:30, and a longest wait of 19:59. That's first in, first out, as the spec asks, and the
   evening's mean is right.
5. **More mistakes in the input are accepted.**
   - Ditto marks in a column of notes hide rows. If two buses in a row each have a note of `"`, CSV reads
     the second row as part of the first one's note. With 60 counted at 22:00 and at 22:01, buses that load
     40 for a minute from 22:02, 22:04 and 22:06, and a sighting at 22:07, ditto marks on the last two
     lose a bus, 40 people and the only buildup.
   - A 12-hour clock makes a gap of 12 hours, which is under the limit of 16. With 60 counted at 12:58 and
     at 12:59, and a bus that leaves with them at `1:08`, the mean wait is 729:00 in place of 9:00. One
     stray count of 10 at `10:25` raises the steady evening's to 16:53.
   - A misspelt pen in the counts becomes a pen of its own, and its people are missing from the real one.
     If the difference is a trailing no-break space, the two names look the same.
   - If `--plans` is given twice, the first file's plans are left out without a word.
