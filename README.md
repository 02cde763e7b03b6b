# The Queue After the Match

This command helps a stadium's transport planner see what happened in the shuttle pens after a match.
From each pen's entrance counts and bus records, it reports how long the queue was, how long people
waited, and whether each long buildup came from missing buses or from slow boarding. It can also replay
the same crowd under other plans, to show how many buses to hire and whether another bay would help.

## Running it
These commands build the program, and run it on an example match.

    stet build
    tmp/main example/counts.csv example/buses.csv example/empty.csv

Each pen gets a report. The first begins like this, and goes on to its corrections, its queue by minute
and its waits by arrival minute.

    Pen North, 23:30 to 00:08
      Counted 677, corrected by +65.
      Arrived 742 = 742 boarded on 11 buses + 0 still waiting.
      The longest queue was 463 people, at 23:49:47.
      Those who left waited 11:58 (min:sec) on average, and 17:39 at most.

    Buildups of at least 20 people for at least 5 minutes
      23:33:11 to 00:06:27, up to 463 people: mostly missing buses
        At the pen        Time  Person-minutes  Share  Blamed on
        No bus           20:06            5355    64%  missing buses
        Bus not loading   1:56             472     6%  slow boarding
        Bus loading      11:14            2583    31%  slow boarding
        People arrived at 20 a minute, and boarded at 58 a minute while a bus was loading.

## Reading the report
**A correction** is a change to the count, since counters miss people. At a *sighting*, when a steward
saw the pen empty, everyone who had entered has boarded. So the counts in the *stretch* since the last
sighting are scaled up or down, in proportion, to match the buses' loads. If a bus still leaves with
more people than have entered, the difference is "moved earlier". After the last sighting the counts are
unchecked: people are only moved within their minute, and any who are still missing are "added".

**The queue** is the people in the pen, who leave it as they board. A bus takes them at a steady pace
while it loads. If the pen is seen empty meanwhile, the bus has one pace up to then, and another after.

**A wait** runs from entering the pen until the bus leaves, first in first out.

**A buildup's cause** comes from what stood at the pen. Each second of waiting is blamed on missing buses
if no bus was there, and on slow boarding if one was, even if it wasn't loading yet. A buildup that has
both is "mostly" whichever has more of the delay, or both "equally" for a tie. Slow boarding only means
that the buses didn't take people fast enough, so compare the two paces to tell a slow door from a rush.

## The files and options
The records are CSV files with a header, for one match. Rows may come in any order, and other columns are
ignored. A column's name may have any capitals, but a file that has one of these columns twice, as
`loading` and `Loading`, is refused. Pens' names have to match exactly.

| File | Columns | A row is |
|-|-|-|
| Counts | `pen,time,count` | the people counted in during the minute that starts at `time`. A minute's rows add up, and its people are spread evenly over it |
| Buses | `pen,arrived,loading,departed,boarded` | one visit of a bus. `loading` is when it began to load, and is `arrived` if left out |
| Empty (optional) | `pen,time` | a sighting |

Times are HH:MM or HH:MM:SS, and the hour may have one digit, as in `9:05`.

| Option | Meaning | Default |
|-|-|-|
| `--long-queue PEOPLE` | A long buildup has at least this many people. | 20 |
| `--long-minutes MINUTES` | It lasts at least this long. | 5 |
| `--day-start HH:MM` | Earlier times belong to the next morning. Move this if your records run across it. | 04:00 |
| `--plans FILE` | The crowd is [replayed](#replaying-the-crowd-under-other-plans) under all the plans in this one file. | |
| `--approach SECONDS` | Buses take this long to reach the pen [from a barrier](#if-arrivals-are-logged-at-a-barrier), from 0 to 600 whole seconds. | 0 |

The exit code is 1 for a mistake in the records or the plans, 2 for a wrong or repeated option or an
unreadable file, and 3 for lost output. A closed pipe, as with `| head`, ends it quietly with 141.

A full day of records takes under a second. A pen's time grows with its buses and sightings times the
length of its evening. A target may take 200 replays, or about 3 seconds for that day with one-seat buses.

## Where the report can mislead
### Records that are missing
A bus log that stops partway can erase people from the crowd. If a counter stops, the people that it
missed are put in the minutes when it worked, which can show a queue that never was. So the command adds
up a pen's corrections: each stretch's, ignoring signs, and the people "added", but not those "moved
earlier". If that's at least 20, and at least a third of the pen's whole count, the summary warns of it
after its "Counted" line, and so does the end of that pen's replays. The warning changes no figure.

    The corrections come to 400 people, so doubt these figures, and check the records.

Smaller losses get no warning, though they can still change the waits and the fleet. Nor do buses that
are missing after the last sighting, whose people are shown still waiting.

### Mistakes that are accepted
- **Records that run across `--day-start`** come out most of a day apart, so they're refused if any pen's
  times have a gap of more than 16 hours. That doesn't catch a pen whose records span 8 hours or more, so
  check the times in its report's first line.
- **A 12-hour clock** makes a gap of only 12 hours, which goes into the waits.
- **A misspelt pen in the counts** becomes a pen of its own, and its people are missing from the real one.
- **A misspelt optional column,** such as `loading time` or a plan's `bay`, is ignored.
- **A bus's row that's given twice** is two visits, each with its own load.
- **The counts, given again in place of the empty file,** are read as sightings, which shortens the waits.
- **Ditto marks hide rows.** CSV reads everything from one `"` in a column of notes to the next as one note.

### What the records can't show
- **Times without seconds are taken as exact,** so record the seconds if you can. A bus that's logged in
  and out at 22:04 is a *visit of no length*: it takes its people but never stands at the pen, so too much
  is blamed on missing buses. A buildup that has time with no bus warns of how many people such visits
  took, up to one second after its printed end, when the bus that clears it leaves. Other rounding gets no
  warning. A sighting at 22:04:50 that's written as 22:04 erases the queue that boarded in those 50 seconds.
- **A sighting or a departure in the middle of a minute splits its count evenly,** so even a faultless
  counter can be corrected. Say that 60 are counted at 22:00, and at 22:00:30 a bus leaves with all 60 and
  the pen is seen empty. The report adds 30 people, and shows 30 still waiting. Doubt a correction and a
  leftover queue of the same size.
- **A bus loads until it leaves,** since the records don't say when it filled. One that fills quickly and
  then lingers shows too slow a pace and too long a queue, which is blamed on slow boarding. Ask whether
  full buses were held before you blame the doors.
- **A parked bus that takes nobody** still stands at the pen, so it turns missing buses into slow boarding.
- **If one bus overtakes another,** the longest wait can be too short, since the first people to enter are
  matched to the first bus to leave.
- **Buses that load together are only kept to their total.** If one comes and goes while another is
  loading, and the pen runs empty, its people may be shown boarding earlier or later. Any whom the counter
  missed may only be added when the other bus leaves, so doubt the queue and the waits around then.
  Corrections lists the *shortfall*, as people who "can't be shown boarding while it loaded", and that
  line changes no figure. It's the least that are out of place, as people who board any bus count: two
  buses that each take 40 in the same minute get no such line if 40 are shown boarding then.

## Replaying the crowd under other plans
`--plans FILE` replays a pen's corrected arrivals, to the second, under each of its plans.

    tmp/main example/counts.csv example/buses.csv example/empty.csv --plans example/plans.csv

These are the example's plans for the South pen, which was slow to board.

    pen,plan,buses,target,trip,bays
    South,9 buses,9,,20,
    South,a second bay,9,,20,2
    South,within 5,,5,20,

Its report gains this section, after the buildups. No fleet gets every wait down to 5 minutes with one
bay, but nine buses do with two.

    Replays of the same crowd
      Plan          Buses  Bays  Seats  Pace  Visits  Mean  Longest
      As recorded       -     -      -     -       9  6:29    11:41
      9 buses           9     1     70    25       9  4:46     8:53
      a second bay      9     2     70    25      10  1:45     4:12
      within 5        200     1     70    25       9  4:46     8:53  target missed

The file is read like the others. Each row needs a `pen`, a name in `plan`, a `trip`, and exactly one
of `buses` and `target`. The rest may be blank or absent. Numbers are whole.

| Column | Meaning | If given | Default |
|-|-|-|-|
| `buses` | the fleet | 1–200 | |
| `target` | the longest acceptable wait, in minutes | 1–240 | |
| `trip` | minutes from leaving until free again | 1–240 | |
| `bays` | places to load | 1–20 | 1 |
| `seats` | people per bus | 1–1000 | the pen's largest recorded load |
| `pace` | people boarding one bus per minute | 1–1000 | the pen's median recorded pace |
| `hold` | minutes to wait for more people | 0–60 | 3 |
| `changeover` | seconds to pull in | 0–600 | 20 |

The default pace comes from the visits that took somebody and have `loading` before `departed`. Each
one's pace is rounded up, and of two middle ones the higher is used. A plan that needs a default
which the records can't give is refused.

A replay begins at the start of the pen's report, with every bus and bay free. While anyone remains:

1. It takes the bus and the bay that are free soonest. The doors open `changeover` after both are
   free, or when the next person enters, if that's later.
2. The bus takes the next people in order, up to its seats, who enter no later than `hold` after that.
3. It leaves, and frees its bay, once it has had time to load them at `pace`, it's full or its `hold`
   is over, and the visit before it has left. Nobody can start boarding before entering. So it also
   leaves no sooner than each passenger's entry plus the time to load them and everyone behind them
   on that bus, rounded up to a second.

It stops before any visit that would leave over 4 hours after the report's end. Whoever remains is
noted as still waiting, and isn't in the mean or longest wait. With a `target`, the row shows the
smallest fleet with which everyone leaves and nobody waits longer, or else 200 and "target missed".

### Where a replay can mislead
- "Target missed" may be down to `hold`, which the row doesn't show. Try a shorter one.
- Buses follow the steps even when waiting would be wiser. So a larger fleet can do worse, and may miss
  a target that a smaller one meets. Replay the number that you mean to hire.
- Every trip takes the same time, every bus has the same seats and pace, and each bay loads at the full
  pace from one line. No bus is late or breaks down. So a replay may beat the records with the same buses.
- No buses or bays are shared between pens. Add up the pens' fleets to get the number to hire.
- The same people come at the same times, however long the queue, and none gives up. If some counts
  are unchecked, the crowd may have been larger, and the section says that its waits may be too short.
- The defaults are what the records show. If no bus filled, the seats are too few, and if buses
  lingered, the pace is too slow. Give your own if you know them.

## If arrivals are logged at a barrier
Some logs take `arrived` on the approach road, and the drive from there would be blamed on slow boarding.
`--approach` gives that drive's length for every bus and pen, and each summary states it unless it's 0.
With `--approach 90`, a bus that's logged at 22:04:00 is at the pen from 22:05:30. Until then it's "No
bus", unless another is there. A bus that only reaches the pen as it departs is a visit of no length.

This changes each buildup's cause, table and warning, and the "No bus" column by minute. It never changes
the queue, a wait, a correction, a replay, the times that a report covers or which records are accepted.

`loading` and `departed` are taken at the pen, so a bus that starts loading before its approach is over
is at the pen from then. **Give `loading` if you use this option,** or the approach has no effect on that
bus. The summary counts any such visits, even those that took nobody:

    Visits taken to reach it sooner, as loading had begun or wasn't recorded: 2 of 4.

## What's proved, and what's only tested
The proofs start from one pen's records, once they've been read, and stop at the figures that are handed
to the report. They hold for any records, but can't show that the records are right.

**These are proved of the queue and the corrections.**
- Arrivals equal people boarded plus people waiting, in whole people, at the end of every minute.
- The queue is never negative, and it's zero at every sighting.
- The number who have left is exactly the loads of the buses that have left. No more have boarded
  than the loads of the buses that have begun loading, and no count or load is left out of the totals.
- A bus has a shortfall exactly when fewer people than its load are shown boarding while it loads, and
  the shortfall is the difference. If its `loading` equals its `departed`, it loads in the second before.
- A minute's count is the one in the file, and that count plus its correction is the minute's arrivals.
- Every correction is listed. The list adds up to the whole change in the count, and the arrivals at
  every second follow from the evenly spread counts and that list alone.
- Each stretch is scaled in proportion. Beyond that, no more people are added or moved earlier than the
  buses need, and a minute in which some are added ends with no queue.
- The count is left alone if, at every second, it contradicts no bus and no sighting.
- If a pen's corrections aren't found to be large, its arrivals differ from its whole count by fewer
  than 20 people, or by less than a third of that count.

**These are proved of the waits and the causes.**
- Everyone who left is matched once, in order of arrival, and nobody leaves before arriving.
- Each minute's people with a wait, plus those still waiting, are its arrivals. The mean and longest
  waits, for each minute and for the evening, are those of its people who left.
- A second is marked "no bus" exactly when no bus had reached the pen and not yet left, and only such a
  second is blamed on missing buses.
- Every long buildup is found, once, and nothing else is. Its longest queue and its cause come from just
  the seconds between its two times, by the rule under [Reading the report](#reading-the-report).
- The approach changes no correction, nor when the queue starts and ends, nor how many have arrived,
  boarded or left at any second. A longer one can only turn seconds of "bus not loading" into "no bus".

**These are proved of a replay.**
- Everyone leaves once, in order and never before entering, or is counted as still waiting.
- No visit leaves after the 4 hours, and people are only left waiting if the next one would.
- No bus exceeds its seats, or starts to pull in before both it and its bay are free. Nobody boards
  before entering, or faster than `pace` allows.
- A target's fleet is the smallest that meets it, and it's only missed if no fleet up to 200 does.
- The longest wait is that of the people who left, and a target's note agrees with the figures beside it.

**These are only tested.**
- The files and options are read as described, and each pen's rows are kept apart from the others'.
- A pen whose times have a gap of over 16 hours is refused. It's proved that such a gap is found in a
  list of times exactly when there is one, but not that all the pen's times are in the list.
- A bus takes its people steadily, and the count decides how much of its load was aboard at a sighting.
  The proofs only keep these within the limits above. The queue's length and the buildups depend on both,
  and the size of a correction, the waits and the replays depend on the second.
- The warnings and notes appear when they should, with the right numbers. They're for large corrections,
  unchecked counts, visits of no length, and visits that reach the pen before their approach is over.
- The evening's longest queue, each buildup's table and paces, and the order of the shortfalls are right.
- A replay follows its three steps, so that buses keep to `hold`, and leave as soon as they can. Its
  waits, who is left waiting and a target's fleet all depend on that. The visits and the mean wait are
  compared with a plain model of single people, buses and bays.
- A plan gets the right defaults, and plans never change each other's figures or the rest of the report.
- The approach changes no wait or replay, though the figures that they come from are proved not to change.
- The report prints its figures faithfully. The tests read its text back on generated evenings, add it
  up, and compare it with the records and with plain models.

It isn't proved that the command always finishes. Overflow, indexes and what a function requires of its
caller are checked as it runs wherever the compiler can't prove them, so a slip there stops the command
before it prints a report.
