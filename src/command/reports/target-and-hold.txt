Pen North, 22:00 to 22:05
  Counted 50, corrected by 0.
  Arrived 50 = 50 boarded on 1 bus + 0 still waiting.
  The longest queue was 40 people, at 22:03:57.
  Those who left waited 2:30 (min:sec) on average, and 4:57 at most.

Buildups of at least 20 people for at least 5 minutes
  None.

Replays of the same crowd
  Plan         Buses  Bays  Seats  Pace  Visits  Mean  Longest
  As recorded      -     -      -     -       1  2:30     4:57
  usual hold     200     1     50    50       2  1:58     3:19  target missed
  short hold       4     1     50    50       4  0:43     1:20  target met

Corrections
  From      Seen empty  Counted  Correction  Arrived
  22:00:00    22:05:00       50           0       50

By minute, with the queue at the end of each
  Minute  Counted  Correction  Arrived  Boarded  No bus  Queue
  22:00        10           0       10        0    1:00     10  ######
  22:01        10           0       10        0    1:00     20  ############
  22:02        10           0       10        0    1:00     30  ##################
  22:03        10           0       10        0    1:00     40  ########################
  22:04        10           0       10       50    0:00      0

Waits by arrival minute, until the bus left
  Minute  Arrived  Mean  Longest
  22:00        10  4:30     4:57
  22:01        10  3:30     3:57
  22:02        10  2:30     2:57
  22:03        10  1:30     1:57
  22:04        10  0:30     0:57


Pen South, 22:00 to 22:01
  Counted 0, corrected by 0.
  Arrived 0 = 0 boarded on 0 buses + 0 still waiting.

Buildups of at least 20 people for at least 5 minutes
  None.

Replays of the same crowd
  Plan         Buses  Bays  Seats  Pace  Visits  Mean  Longest
  As recorded      -     -      -     -       0     -        -
  unused           1     1     50    50       0     -        -  target met

Corrections
  None.

By minute, with the queue at the end of each
  Minute  Counted  Correction  Arrived  Boarded  No bus  Queue
  22:00         0           0        0        0    1:00      0

Waits by arrival minute, until the bus left
  Minute  Arrived  Mean  Longest
