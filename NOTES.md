# Notes

## Open questions about the spec
- **Does a bus that has arrived, but isn't loading yet, "stand ready to load"?** We say yes, so
  that nobody hires more buses for a delay during which one stood at the pen. That time counts as
  slow boarding, and the report shows it apart.
- **When does a wait end?** The spec matches arrivals to departures, so a wait ends when the bus
  leaves. The queue is the people in the pen, so a person leaves the queue earlier, on boarding.
- **What is a long buildup?** We say at least 20 people for at least 5 minutes. Both are options.
- **What if the counter counted more people than the buses took?** The spec only speaks of missed
  people. We trust the steward and the buses, and correct the count downward.
- **How is a minute's count split at a sighting in the middle of it?** We say evenly. But then even a
  faultless counter can be corrected. If 60 are counted at 22:00, and at 22:00:30 a bus leaves with 60
  and the pen is seen empty, then the first half is raised by 30, and the other 30 are still waiting.
  The alternative is the split that needs the least correction, which would hide latecomers whenever
  the counter really had missed people.
- **Should times without seconds be taken as exact?** We say yes. But then buses that each arrive and
  depart in the same minute never stand at the pen, and the whole delay is blamed on missing buses.
  And a sighting at 22:04:50 that's written as 22:04 removes the queue that boarded in those seconds.
  The alternative is to refuse such times, or to give each visit a least length.
- **Is a bus loading until it leaves?** We say yes, since the records don't say when it filled. So one
  that fills quickly and then lingers shows too long a queue, which is blamed on slow boarding.
- **Should each bus's people be tracked when several load at once?** We only keep to their total. So
  if a bus comes and goes while another is loading, and the pen runs empty, its people may be shown
  as boarding earlier or later, and any who were missed are only added when the other bus leaves.

## Rules that must always hold
1. Everyone who arrived has either boarded or is still waiting, in whole people.
2. The queue is never negative, and it's zero whenever a steward saw the pen empty.
3. Only the counter is corrected. The buses leave with the people that their records say, when they say.
   A bus's load boards while it's loading, or the report says by how many it falls short.
4. Every correction is shown: the count plus the corrections shown is the arrivals. A minute's
   count is the one in the file, and a count that fits the buses and the sightings is left alone.
5. People leave in the order they arrived, and nobody leaves before arriving. Everyone who arrived
   has a wait or is shown as still waiting.
6. A delay is blamed on missing buses only when no bus stood ready to load. A buildup is judged
   on just the seconds between its printed times. If it has time with no bus, and visits of no length
   took people during it, it says how many.
7. One pen's records never change another's report, though a mistake at any pen means that no report
   is printed.
8. Records that run across `--day-start` are refused: among all of a pen's times, no two neighbours
   are more than 16 hours apart. The message names the pen and suggests `--day-start`.
9. Capitals in a header, or an hour's leading zero, never change a report. A file in which two names
   match the same column that we read is refused.

## Other rules
- A pen is taken to be empty when its records start. Its report ends with its last record, and anyone
  left then is shown as still waiting, and isn't in the mean or longest wait.
- A minute's count is spread evenly over that minute. Rows for the same pen and minute add up, as
  for two gates, and a minute with no row counts nobody.
- Every row of the buses is a visit, even if it repeats another. A visit of no length takes its
  people, but never stands at the pen.
- A bus or a sighting at a pen that has no counts is refused, as a likely misspelling. For a dead
  counter, give one row with a count of 0. Pens' names have to match exactly.
- In looking for a gap of over 16 hours, a count's time is the start of its minute, and a bus has all
  three of its times. Only the first pen with a gap is named, and a mistake in a row is reported first.
- A bus that stands across `--day-start` is refused at its line, as out of order. If its own times have
  such a gap, that message also names the pen and suggests `--day-start`.
- Columns that we don't read may share a name, since `note,Note` and `note,note` have to read alike.
- An hour of one digit is only accepted in the files. `--day-start` needs two.
- One row may have up to 1,000,000 people. Fractions of a second are dropped.
- If nobody was counted between two sightings, people arrive as their bus leaves, and their waits are
  too short. The report says that nobody was counted, unless the bus left after the second sighting.
- If a pen is seen empty while a bus is loading, the count decides how much of the load was already
  aboard, after it's raised by the share that the counter must have missed by the time the bus left.
  If several buses are loading then, the first to start fills first.
- A buildup ends as soon as the queue drops below the threshold, even for a second.
- Shares and person-minutes are rounded one by one, so shares may not add up to exactly 100%.
