Pen North, 22:00 to 22:05
  Counted 600, corrected by 0.
  The corrections come to 1,200 people, so doubt these figures, and check the records.
  Arrived 600 = 600 boarded on 1 bus + 0 still waiting.
  Those who left waited 0:00 (min:sec) on average, and 0:00 at most.

Buildups of at least 20 people for at least 5 minutes
  None.

Replays of the same crowd
  Plan         Buses  Bays  Seats  Pace  Visits  Mean  Longest
  As recorded      -     -      -     -       1  0:00     0:00
  one bus          1     1    600   900       1  0:40     0:40
  Some counts are unchecked, so these waits may be too short.
  The corrections are large, so doubt these replays.

Corrections
  From      Seen empty  Counted  Correction  Arrived
  22:00:00    22:04:00      600        -600        0
  22:04:50: 600 people added, to match a bus that left then.
  Nobody saw the pen empty after 22:04:00, so the counts from then on are unchecked.

By minute, with the queue at the end of each
  Minute  Counted  Correction  Arrived  Boarded  No bus  Queue
  22:00       600        -600        0        0    1:00      0
  22:01         0           0        0        0    1:00      0
  22:02         0           0        0        0    1:00      0
  22:03         0           0        0        0    1:00      0
  22:04         0        +600      600      600    0:20      0

Waits by arrival minute, until the bus left
  Minute  Arrived  Mean  Longest
  22:04       600  0:00     0:00


Pen South, 22:00 to 22:04
  Counted 100, corrected by 0.
  Arrived 100 = 100 boarded on 2 buses + 0 still waiting.
  The longest queue was 50 people, at 22:03:00.
  Those who left waited 0:41 (min:sec) on average, and 1:33 at most.

Buildups of at least 20 people for at least 5 minutes
  None.

Corrections
  From      Seen empty  Counted  Correction  Arrived
  22:00:00    22:04:00      100           0      100
  22:01:00: 40 people moved earlier, to match a bus that left then.

By minute, with the queue at the end of each
  Minute  Counted  Correction  Arrived  Boarded  No bus  Queue
  22:00        10         +40       50       50    0:00      0
  22:01         0           0        0        0    1:00      0
  22:02        90         -40       50        0    1:00     50  ########################
  22:03         0           0        0       50    0:00      0

Waits by arrival minute, until the bus left
  Minute  Arrived  Mean  Longest
  22:00        50  0:06     0:57
  22:02        50  1:16     1:33
