# Notes

## Rules that must always hold
1. Everyone who arrived has either boarded or is still waiting, in whole people. The queue is never
   negative, and it's zero whenever a steward saw the pen empty.
2. Only the counter is corrected. The buses leave with the people that their records say, when they say.
   A bus's load boards while it's loading, or the report says by how many it falls short.
3. Every correction is shown: the count plus the corrections shown is the arrivals. A minute's
   count is the one in the file, and a count that fits the buses and the sightings is left alone.
4. A pen is warned of large corrections exactly when they come to at least 20 people, and to at least
   a third of its whole count. The warning changes no figure.
5. In the records' queue and in a replay, people leave once, in the order they arrived, and never
   before arriving. Everyone who arrived has a wait or is shown as still waiting.
6. A delay is blamed on missing buses only when no bus stood ready to load. A buildup is judged
   on just the seconds between its printed times. If it has time with no bus, and visits of no length
   took people during it or one second after its printed end, it says how many.
7. `--approach` never changes the queue, a wait, a correction or a replay, and a longer one never gives
   less time with no bus. A bus that's loading is at the pen, whatever the approach, and if any visits
   start loading before their approach is over, the summary says how many.
8. In a replay, no bus exceeds its seats, and no bus or bay is used before it's free. Nobody boards
   before entering, or faster than `pace` allows.
9. "Target met" means that this fleet meets the target and no smaller one does.
10. Plans never change each other's figures, or the rest of the report.
11. One pen's records never change another's report, though a mistake at any pen means that no report
    is printed.
12. Records are refused if two neighbours among a pen's times, in the order that `--day-start` gives
    them, are more than 16 hours apart. The message names the pen and suggests `--day-start`.
13. Capitals in a header, or an hour's leading zero, never change a report. A file in which two names
    match the same column that we read is refused.

## Other rules
**Reading the files**
- A bus or a sighting at a pen that has no counts is refused, as a likely misspelling. For a dead
  counter, give one row with a count of 0. A minute with no row counts nobody.
- One row may have up to 1,000,000 people. Fractions of a second are dropped.
- An hour of one digit is only accepted in the files. `--day-start` needs two.
- Columns that we don't read may share a name, since `note,Note` and `note,note` have to read alike.
- Broken quoting anywhere in a file is reported before a wrong value in one of its rows, and a mistake
  in a row is reported before a gap of over 16 hours. Only the first pen with a gap is named.
- In looking for a gap, a count's time is the start of its minute, and a bus has all three of its times.
- A bus that stands across `--day-start` is refused at its line, as out of order. If its own times have
  a gap of over 16 hours, that message also names the pen and suggests `--day-start`.

**The report**
- A pen is taken to be empty when its records start. Its report ends with its last record, and anyone
  left then is shown as still waiting, and isn't in the mean or longest wait.
- If nobody was counted between two sightings, people arrive as their bus leaves, and their waits are
  too short. The report says that nobody was counted, unless the bus left after the second sighting.
- If a pen is seen empty while a bus is loading, the count decides how much of the load was already
  aboard, after it's raised by the share that the counter must have missed by the time the bus left.
  If several buses are loading then, the first to start fills first.
- A buildup ends as soon as the queue drops below the threshold, even for a second.
- Shares and person-minutes are rounded one by one, so shares may not add up to exactly 100%.

**Plans**
- A default for `seats` or `pace` may be over 1,000. A visit whose `loading` is left out counts toward
  the default pace, from when it arrived.
- A pen whose counts are all 0 may have plans, which still need seats and a pace. If nobody arrived,
  a replay has no visits, and one bus meets any target.
- Plans may share a name. A file of plans with a header and no rows adds nothing to the report.
- "As recorded" counts every row of the pen's buses as a visit, even one that took nobody.
