# Reviews

## 2027-01-07, after `--approach`
**No bug found.** The gaps below can mislead a planner, but each follows a rule in README.md or NOTES.md.

### What was tried
- The 8 ticket cases and the 16 older examples all match.
- 1,500 random evenings, each with three approaches: overlapping buses, visits of no length, rounded
  times, midnight and shuffled rows. The minutes, "No bus" times and causes agreed with a separate
  model of the records, and no approach changed a queue, wait, correction or replay. The 198 replays
  whose counts needed no correction also matched a model of single people.
- Odd options, times and numbers. Byte-order marks, line endings, broken quotes, ragged rows, other
  encodings, repeated content, a file cut short or given twice, pipes and a full disk.
- The largest day takes 0.8 s, or 3.8 s with the slowest target. 500,000 rows take 0.4 s, 100 pens
  2 s, and 1,000 targets 5.6 s. None used over 55 MB.

### For the owner to decide
Worst first. Unless others are given, the counts are 60 at 22:00 and 60 at 22:01, at one pen.

1. **`--approach` does nothing for a bus with no `loading`, but the summary says that it did.** One bus
   arrives at 22:01 and leaves at 22:08 with 120. With `--approach 300` the report says "Buses are taken
   to reach the pen 300 seconds after their recorded arrival", and still blames slow boarding for 93%.
   The ticket has that bus on the road until 22:06. With `loading` at 22:06, the cause is 84% missing
   buses. A bus that loads before its approach is over gets no note either. These are the two open
   questions in NOTES.md. Should the report at least say how many buses the approach didn't cover?
2. **A counter that stops partway makes up a long queue.** 10 people enter each minute from 22:00 to
   22:49. A bus loads 50 from 22:04 to 22:05, and so on every 5 minutes, and the pen is seen empty at
   22:50. The longest queue is 40, with no buildup. Drop the counts after 22:04, and it's 453, with a
   49-minute buildup of "mostly missing buses" and a mean wait of 25:00 in place of 2:30. A plan with
   `target` 10 and `trip` 20 hires 10 buses in place of 5. The only sign is the correction of +450.
   Should a correction that large get a warning?
3. **A dead counter's replay has no warning.** Give that evening one count, of 0. The plan shows 4 buses
   and "target met". Corrections says "nobody was counted", but the replays don't say that their waits
   may be too short.
4. **The visit of no length that ends a buildup isn't warned of.** One bus is logged in and out at 22:08
   with 120. The buildup runs to 22:07:59, and is 100% "missing buses" with no warning. The same happens
   with `--approach 90` to a bus that arrives at 22:07, and loads and leaves at 22:08. The earlier ticket
   drew the line there, but README.md reads as though every such visit is warned of.
5. **Mistaken files can be accepted.**
   - The counts given again as EMPTY are read as sightings, and the mean wait falls from 7:00 to 3:15.
     That's with one bus, which arrives at 22:04, loads from 22:06 and leaves at 22:08 with 120.
   - That bus's row given twice adds 120 people, and the mean wait falls to 3:30.
   - A misspelt optional column is ignored. With `loading time`, that bus boards 30 a minute in place of
     60. With `bay`, a plan gets one bay.
6. **A parked bus turns missing buses into slow boarding.** Beside the bus in 5, add one that stands from
   22:00 to 22:08 and takes nobody. Missing buses fall from 50% of the delay to none.
7. **The gaps that README.md already warns of are as it says.** A sighting at 22:04:50 that's written as
   22:04 turns a mean wait of 4:20 into 0:00 (60 counted at 22:00, on a bus that loads from 22:04:10 to
   22:04:50). A sighting at 22:00:30 adds 30 people to a faultless count. Records of 8 hours or more
   that cross 04:00 are read out of order. A bus that loads during another's visit can fall short.
