# The Queue After the Match

Reconstructs the shuttle queues after a match from entrance counts and bus records. For each pen it
reports the queue over time, the waits by arrival minute, every correction to the count, and whether
each long buildup came from missing buses or from slow boarding. It can also replay the same crowd
under other plans, to show how many buses to hire and whether another bay would help.

    stet build
    tmp/main example/counts.csv example/buses.csv example/empty.csv

The report begins like this, and goes on with the corrections and the tables by minute.

    Pen North, 23:30 to 00:08
      Counted 677, corrected by +65.
      Arrived 742 = 742 boarded on 11 buses + 0 still waiting.
      The longest queue was 463 people, at 23:49:47.
      Those who left waited 11:58 (min:sec) on average, and 17:39 at most.

    Buildups of at least 20 people for at least 5 minutes
      23:33:11 to 00:06:27, up to 463 people: mostly missing buses
        At the pen        Time  Person-minutes  Share  Blamed on
        No bus           20:06            5355    64%  missing buses
        Bus not loading   1:56             472     6%  slow boarding
        Bus loading      11:14            2583    31%  slow boarding
        People arrived at 20 a minute, and boarded at 58 a minute while a bus was loading.

`--long-queue PEOPLE` and `--long-minutes MINUTES` say what counts as a long buildup. The exit code
is 1 for a mistake in the records or the plans, 2 for a wrong option or an unreadable file, and 3 for
lost output. A closed pipe, as with `| head`, ends it quietly with 141. An option that's given twice is
a wrong option, so put all the plans in one file.

## The files
They're CSV files with a header, for one match. Rows may come in any order, and other columns are
ignored. A column's name may have any capitals, but a file that has one of these columns twice, as
`loading` and `Loading`, is refused. Pens' names have to match exactly.

| File | Columns | A row is |
|-|-|-|
| Counts | `pen,time,count` | the people counted in during the minute that starts at `time` |
| Buses | `pen,arrived,loading,departed,boarded` | one visit of a bus. `loading` is when it began to load, and is `arrived` if left out |
| Empty (optional) | `pen,time` | a moment when a steward saw the pen empty |

Times are HH:MM or HH:MM:SS, and the hour may have one digit, as in `9:05`. Give the buses' times in
seconds if you have them, since the blame depends on them. A time before 04:00 belongs to the next
morning. If your records run across 04:00, move that line with `--day-start HH:MM`. Records that it
cuts in two come out most of a day apart, so they're refused if any pen's times have a gap of more
than 16 hours. That doesn't catch a pen whose records span 8 hours or more, so check the times in
its report's first line.

## If arrivals are logged at a barrier
Some logs take `arrived` on the approach road, and the drive from there would be blamed on slow
boarding. `--approach SECONDS` says how long that drive takes, for every bus and pen. It's a whole
number from 0 to 600, and is 0 by default. With `--approach 90`, a bus that's logged at 22:04:00 is at
the pen from 22:05:30. Until then it's "No bus", unless another is there, and each pen's summary says:

    Buses are taken to reach the pen 90 seconds after their recorded arrival.

This changes each buildup's cause and table, and the "No bus" column by minute. It never changes the
queue, a wait, a correction, a replay, the times that a report covers or which records are accepted.

- `loading` and `departed` are taken at the pen. So a bus that starts loading before its approach is
  over is at the pen from then.
- **Give `loading` if you use this option.** A bus without it loads from when it arrived, so the
  approach has no effect on that bus.
- A bus that only reaches the pen as it departs counts as a visit of no length, in a buildup's warning.

If any of a pen's visits start loading before their approach is over, the summary's next line counts
them, even those that took nobody:

    Visits taken to reach it sooner, as loading had begun or wasn't recorded: 2 of 4.

## How it works
- **Corrections.** When a pen is seen empty, everyone who entered has boarded. So the counts since
  the last sighting are scaled to match the buses' loads. If a bus still leaves with more people
  than have entered, the difference is moved earlier. After the last sighting, people are only moved
  within their minute, and any who are still missing are added.
- **The queue** is the people in the pen. A bus takes them at a steady pace while it loads. If the pen
  is seen empty meanwhile, it has one pace up to then, and another for the rest of its load.
  If fewer people than its load are shown boarding any bus while it loads, Corrections gives the
  difference. That line changes no figure.
- **Waits** run from entering the pen until the bus leaves, first in first out.
- **Causes.** Each second of waiting is blamed on missing buses if no bus was at the pen, and on slow
  boarding if one was. So slow boarding means that the buses there didn't take people fast enough.
  Compare the two paces in the report to tell a slow door from a sudden crowd. A bus that departs at
  the time that it arrived never stands at the pen, so a buildup that has time with no bus warns of
  how many people such visits took. That includes any that depart one second after its printed end, as
  the one that clears it does.

## Replaying the crowd under other plans
`--plans FILE` replays a pen's corrected arrivals, to the second, under each of its plans.

    tmp/main example/counts.csv example/buses.csv example/empty.csv --plans example/plans.csv

These are the example's plans for the South pen, which was slow to board.

    pen,plan,buses,target,trip,bays
    South,9 buses,9,,20,
    South,a second bay,9,,20,2
    South,within 5,,5,20,

Its report gains this section, after the buildups. No fleet gets every wait down to 5 minutes with one
bay, but nine buses do with two.

    Replays of the same crowd
      Plan          Buses  Bays  Seats  Pace  Visits  Mean  Longest
      As recorded       -     -      -     -       9  6:29    11:41
      9 buses           9     1     70    25       9  4:46     8:53
      a second bay      9     2     70    25      10  1:45     4:12
      within 5        200     1     70    25       9  4:46     8:53  target missed

The file is read like the others. Each row needs a `pen`, a name in `plan`, a `trip`, and exactly one
of `buses` and `target`. The rest may be blank or absent. Numbers are whole.

| Column | Meaning | If given | Default |
|-|-|-|-|
| `buses` | the fleet | 1–200 | |
| `target` | the longest acceptable wait, in minutes | 1–240 | |
| `trip` | minutes from leaving until free again | 1–240 | |
| `bays` | places to load | 1–20 | 1 |
| `seats` | people per bus | 1–1000 | the pen's largest recorded load |
| `pace` | people boarding one bus per minute | 1–1000 | the pen's median recorded pace |
| `hold` | minutes to wait for more people | 0–60 | 3 |
| `changeover` | seconds to pull in | 0–600 | 20 |

The default pace comes from the visits that took somebody and have `loading` before `departed`. Each
one's pace is rounded up, and of two middle ones the higher is used. A plan that needs a default
which the records can't give is refused.

A replay begins at the start of the pen's report, with every bus and bay free. While anyone remains:

1. It takes the bus and the bay that are free soonest. The doors open `changeover` after both are
   free, or when the next person enters, if that's later.
2. The bus takes the next people in order, up to its seats, who enter no later than `hold` after that.
3. It leaves, and frees its bay, once it has had time to load them at `pace`, it's full or its `hold`
   is over, and the visit before it has left. Nobody can start boarding before entering. So it also
   leaves no sooner than each passenger's entry plus the time to load them and everyone behind them
   on that bus, rounded up to a second.

It stops before any visit that would leave over 4 hours after the report's end. Whoever remains is
noted as still waiting, and isn't in the mean or longest wait. With a `target`, the row shows the
smallest fleet with which everyone leaves and nobody waits longer, or else 200 and "target missed".

**What a replay assumes**
- Every trip takes the same time, and every bus has the same seats and pace. None is late or breaks
  down, and all are there from the start. So a replay may beat the records with the very same buses.
- No buses or bays are shared between pens. Add up the pens' fleets to get the number to hire.
- The same people come at the same times, however long the queue, and none gives up. If some counts
  are unchecked, the crowd may have been larger, and the section says that its waits may be too short.
- Each bay loads at the full pace, from one line, and buses leave in the order that they opened.
- The defaults are what the records show. If no bus filled, the seats are too few, and if buses
  lingered, the pace is too slow. Give your own if you know them.
- Buses follow the steps above even when waiting would be wiser. So a larger fleet can do worse, and
  may miss a target that a smaller one meets. Replay the number that you mean to hire.

## If records are missing
A bus log that stops partway can erase people from the crowd, and a counter that stops can make up a
queue. Both do so through the corrections. So for each pen, the command adds up the correction of every
stretch that ends in a sighting, ignoring signs, and the people "added" after the last sighting. People
"moved earlier" don't count. If that's at least 20, and at least a third of the pen's whole count, the
summary says so after its "Counted" line:

    The corrections come to 400 people, so doubt these figures, and check the records.

That pen's replays then end with "The corrections are large, so doubt these replays." The warning
changes no figure. **Smaller losses get no warning,** though they can still change the waits and the
fleet. Nor do buses that are missing after the last sighting: their people are shown still waiting.

## Where the report can mislead
- **A sighting splits its minute evenly,** so even a faultless counter can be corrected. Say that 60
  are counted at 22:00, and at 22:00:30 a bus leaves with all 60 and the pen is seen empty. The report
  adds 30 people, and shows 30 still waiting. Doubt a correction and a leftover queue of the same size.
- **Times without seconds are exact.** A bus that's logged in and out at 22:04 never stands at the pen,
  so too much is blamed on missing buses. The report warns of that, but not of other rounding: a
  sighting at 22:04:50 that's written as 22:04 erases the queue that boarded in those 50 seconds.
  Record the seconds if you can.
- **A bus loads until it leaves,** since the records don't say when it filled. One that fills quickly
  and then lingers shows too slow a pace and too long a queue, which is blamed on slow boarding. Ask
  whether full buses were held before you blame the doors.
- **Buses that load together are kept to their total.** If one comes and goes while another is loading,
  and the pen runs empty, its people may be shown boarding earlier or later. Any whom the counter
  missed may only be added when the other bus leaves, so doubt the queue and the waits around then.
  Corrections says how many "can't be shown boarding while it loaded". That's the least that are out
  of place, as it counts people who board any bus: two buses that each take 40 in the same minute get
  no such line if 40 are shown boarding then.

## What's proved, and what's tested
The proofs start from one pen's records, once they've been read, and stop at the figures that are
handed to the report. These are proved for any records. They show that the figures agree with the
records, and can't show that the records are right.

**The queue**
- Arrivals equal people boarded plus people waiting, in whole people, at the end of every minute.
- The queue is never negative, and it's zero at every second when a steward saw the pen empty.
- The number who have left is exactly the loads of the buses that have left. No more have boarded
  than the loads of the buses that have begun loading, and no count or load is left out of the totals.
- A bus is listed as falling short exactly when fewer people than its load are shown boarding while it
  loads, and the line gives the difference. People who board any bus count toward that. If its
  `loading` equals its `departed`, it's taken to load in the second before.

**Corrections**
- A minute's count is the total of its rows, spread evenly over the minute. That count plus its
  correction is the minute's arrivals.
- Every correction is listed. The list adds up to the whole change in the count, and the arrivals at
  every second follow from the counts and that list alone.
- The count is scaled from each sighting to the next, in proportion. So if a counter stops partway, the
  people that it missed are put in the minutes when it worked, which can show a queue that never was.
- Apart from scaling, no more people are added or moved earlier than the buses need. A minute in which
  some are added ends with no queue.
- The count is left alone if, at every second of the evening, it contradicts no bus and no sighting.
  That's judged with each minute's people spread evenly, so a sighting or a departure in the middle of
  a minute can still correct a faultless counter.
- If a pen's corrections aren't found to be large, its arrivals differ from its whole count by fewer
  than 20 people, or by less than a third of that count.

**Waits**
- Everyone who left is matched once, in order of arrival, and nobody leaves before arriving.
- Each minute's people with a wait, plus those still waiting, are its arrivals.
- The mean and longest waits, for each minute and for the evening, are those of its people who left.

**Causes**
- A second is marked "no bus" exactly when no bus had reached the pen and not yet left, and only such a
  second is blamed on missing buses. A bus reaches the pen when its approach is over or it starts
  loading, whichever is first. So a bus with no `loading` is there from its `arrived`, whatever the
  approach. One that departs just as it reaches the pen never stands there.
- The approach changes no correction, nor when the queue starts and ends, nor how many have arrived,
  boarded or left at any second. A longer one can only turn seconds of "bus not loading" into "no bus",
  so it never gives less time with no bus.
- Every long buildup is found, once, and nothing else is. Its cause and its longest queue come from
  just the seconds between its two times.
- The cause is "missing buses" exactly when no bus stood at the pen between those times, and "slow
  boarding" exactly when there was always one. Otherwise it's "mostly" whichever has more of the
  delay, or "equally" for a tie.

**Replays**
- Everyone leaves once, in order and never before entering, or is counted as still waiting.
- No visit leaves over 4 hours after the report's end. People are only left waiting if the next one would.
- No bus exceeds its seats, or starts to pull in before both it and its bay are free.
- Nobody boards before entering, or faster than `pace` allows. Each bus has time to load all its people
  once its doors open, and from any later second, to load those of them who have yet to enter.
- "Target met" means that in this fleet's replay everyone leaves and nobody waits longer, and that this
  isn't so for any smaller fleet. "Target missed" means that it isn't so for any fleet up to 200.
- The longest wait is that of the people who left, and a target's note agrees with the figures beside it.

**Only tested**
- Reading the files and the options, and keeping each pen's rows apart from the others'.
- That a pen is warned of large corrections exactly when they reach both limits, and the number given.
- A plan's defaults, and that plans never change each other's figures or the rest of the report.
- That the approach changes no wait or replay, though the figures that they come from are proved not
  to change.
- That a replay follows its three steps, so that buses keep to the plan's `hold`, and leave as soon as
  they can. Its waits, who is left waiting and a target's fleet all depend on that. The visits
  and the mean wait are compared with a plain model of single people, buses and bays.
- Refusing a pen whose times have a gap of over 16 hours. It's proved that such a gap is found in a list
  of times exactly when there is one, but gathering the pen's times and refusing are only tested.
- That a bus takes its people steadily while it loads, and how much of its load was aboard at a
  sighting. The proofs only keep these within the limits above. The queue's length and the buildups
  depend on both, and the size of a correction, the waits and the replays depend on the second.
- Counting the visits that reach the pen before their approach is over.
- Finding the evening's longest queue, each buildup's table, paces and warning of visits of no length,
  and the order of the shortfalls.
- Printing the report. The tests read its text back on generated evenings, add it up, and compare it
  with the records and with plain models.

**Checked as it runs.** It isn't proved that the command always finishes. Overflow, indexes and what a
function requires of its caller are checked wherever the compiler can't prove them, so a slip there
stops the command before it prints a report.

A script runs a full day of records, which takes about a second. A pen's time grows with its buses
and sightings times the length of its evening. A target may take 200 replays, which for that day and
buses of one seat is about 4 seconds.
