# Notes

## Open questions about the spec
None.

## Rules that must always hold
1. Everyone who arrived has either boarded or is still waiting, in whole people.
2. The queue is never negative, and it's zero whenever a steward saw the pen empty.
3. Only the counter is corrected. The buses leave with the people that their records say, when they say.
   A bus's load boards while it's loading, or the report says by how many it falls short.
4. Every correction is shown: the count plus the corrections shown is the arrivals. A minute's
   count is the one in the file, and a count that fits the buses and the sightings is left alone.
5. People leave in the order they arrived, and nobody leaves before arriving. Everyone who arrived
   has a wait or is shown as still waiting.
6. A delay is blamed on missing buses only when no bus stood ready to load. A buildup is judged
   on just the seconds between its printed times. If it has time with no bus, and visits of no length
   took people during it or one second after its printed end, it says how many. A bus that's loading
   is at the pen, whatever `--approach` is.
7. One pen's records never change another's report, though a mistake at any pen means that no report
   is printed.
8. Records are refused if two neighbours among a pen's times, in the order that `--day-start` gives
   them, are more than 16 hours apart. The message names the pen and suggests `--day-start`.
9. Capitals in a header, or an hour's leading zero, never change a report. A file in which two names
   match the same column that we read is refused.
10. In a replay, everyone leaves once, in order and never before entering, or is still waiting. No bus
    exceeds its seats, and no bus or bay is used before it's free. Nobody boards before entering, or
    faster than `pace` allows.
11. "Target met" means that this fleet meets the target and no smaller one does.
12. Plans never change each other's figures, or the rest of the report.
13. `--approach` never changes the queue, a wait, a correction or a replay. With 0, the report is the
    same as without it.
14. A longer approach never gives less time with no bus.
15. A pen is warned of large corrections exactly when they come to at least 20 people, and to at least
    a third of its whole count. The warning changes no figure.
16. If any visits start loading before their approach is over, the summary says how many.

## Other rules
- A bus reaches the pen `--approach` seconds after its `arrived`, or at its `loading` if that's sooner.
  From then it stands ready, even before it loads. That time counts as slow boarding. A bus with no
  `loading` loads from its `arrived`, so the approach has no effect on it.
- A wait ends when the bus leaves. A person leaves the queue earlier, on boarding.
- A long buildup is at least 20 people for at least 5 minutes, unless the options say otherwise.
- If more people were counted by a sighting than the buses took, the count is corrected downward.
- A sighting in the middle of a minute splits that minute's count evenly, by its seconds.
- A time without seconds is exact.
- A bus loads until it leaves.
- Buses that load together are kept to their total, and each one's own people aren't tracked.
  Each is compared with everyone who boards any bus meanwhile, so two can count the same people, and
  then neither is listed as falling short.
- A pen is taken to be empty when its records start. Its report ends with its last record, and anyone
  left then is shown as still waiting, and isn't in the mean or longest wait.
- A minute's count is spread evenly over that minute. Rows for the same pen and minute add up, as
  for two gates, and a minute with no row counts nobody.
- Every row of the buses is a visit, even if it repeats another. A visit of no length takes its
  people, but never stands at the pen. That's any visit whose bus only reaches the pen as it departs,
  so `--approach` can add to the people in a buildup's warning.
- A bus or a sighting at a pen that has no counts is refused, as a likely misspelling. For a dead
  counter, give one row with a count of 0. Pens' names have to match exactly.
- In looking for a gap of over 16 hours, a count's time is the start of its minute, and a bus has all
  three of its times. Only the first pen with a gap is named, and a mistake in a row is reported first.
- A pen whose records span 8 hours or more isn't refused for crossing `--day-start`, since the gap that
  this makes is no more than 16 hours. With counts at 20:00 and 03:58, a bus at 04:03 comes first.
- A bus that stands across `--day-start` is refused at its line, as out of order. If its own times have
  such a gap, that message also names the pen and suggests `--day-start`.
- Columns that we don't read may share a name, since `note,Note` and `note,note` have to read alike.
- Broken quoting anywhere in a file is reported before a wrong value in one of its rows.
- An hour of one digit is only accepted in the files. `--day-start` needs two.
- One row may have up to 1,000,000 people. Fractions of a second are dropped.
- If nobody was counted between two sightings, people arrive as their bus leaves, and their waits are
  too short. The report says that nobody was counted, unless the bus left after the second sighting.
- If a pen is seen empty while a bus is loading, the count decides how much of the load was already
  aboard, after it's raised by the share that the counter must have missed by the time the bus left.
  If several buses are loading then, the first to start fills first.
- A buildup ends as soon as the queue drops below the threshold, even for a second.
- Shares and person-minutes are rounded one by one, so shares may not add up to exactly 100%.
- The limits on a plan's `seats` and `pace` are for values that it gives. A default may be over 1,000.
- A visit whose `loading` is left out counts toward the default pace, from when it arrived.
- A pen whose counts are all 0 may have plans, which still need seats and a pace. If nobody arrived,
  a replay has no visits, and one bus meets any target.
- Plans may share a name. A file of plans with a header and no rows adds nothing to the report.
- "As recorded" counts every row of the pen's buses as a visit, even one that took nobody.
