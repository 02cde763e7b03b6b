Pen A, 22:00 to 22:02
  Counted 60, corrected by +20.
  The corrections come to 20 people, so doubt these figures, and check the records.
  Arrived 80 = 80 boarded on 1 bus + 0 still waiting.
  The longest queue was 80 people, at 22:01:00.
  Those who left waited 1:30 (min:sec) on average, and 1:59 at most.

Buildups of at least 20 people for at least 5 minutes
  None.

Corrections
  From      Seen empty  Counted  Correction  Arrived
  22:00:00    22:02:00       60         +20       80

By minute, with the queue at the end of each
  Minute  Counted  Correction  Arrived  Boarded  No bus  Queue
  22:00        60         +20       80        0    1:00     80  ########################
  22:01         0           0        0       80    0:00      0

Waits by arrival minute, until the bus left
  Minute  Arrived  Mean  Longest
  22:00        80  1:30     1:59


Pen B, 22:00 to 22:02
  Counted 61, corrected by +20.
  Arrived 81 = 81 boarded on 1 bus + 0 still waiting.
  The longest queue was 81 people, at 22:01:00.
  Those who left waited 1:30 (min:sec) on average, and 1:59 at most.

Buildups of at least 20 people for at least 5 minutes
  None.

Replays of the same crowd
  Plan         Buses  Bays  Seats  Pace  Visits  Mean  Longest
  As recorded      -     -      -     -       1  1:30     1:59
  one bus          1     1     81    81       1  0:50     1:19

Corrections
  From      Seen empty  Counted  Correction  Arrived
  22:00:00    22:02:00       61         +20       81

By minute, with the queue at the end of each
  Minute  Counted  Correction  Arrived  Boarded  No bus  Queue
  22:00        61         +20       81        0    1:00     81  ########################
  22:01         0           0        0       81    0:00      0

Waits by arrival minute, until the bus left
  Minute  Arrived  Mean  Longest
  22:00        81  1:30     1:59


Pen C, 22:00 to 22:02
  Counted 0, corrected by +19.
  Arrived 19 = 19 boarded on 1 bus + 0 still waiting.
  Those who left waited 0:00 (min:sec) on average, and 0:00 at most.

Buildups of at least 20 people for at least 5 minutes
  None.

Corrections
  From      Seen empty  Counted  Correction  Arrived
  22:00:00    22:02:00        0         +19       19  nobody was counted

By minute, with the queue at the end of each
  Minute  Counted  Correction  Arrived  Boarded  No bus  Queue
  22:00         0           0        0        0    1:00      0
  22:01         0         +19       19       19    0:00      0

Waits by arrival minute, until the bus left
  Minute  Arrived  Mean  Longest
  22:01        19  0:00     0:00


Pen D, 22:00 to 22:02
  Counted 0, corrected by +20.
  The corrections come to 20 people, so doubt these figures, and check the records.
  Arrived 20 = 20 boarded on 1 bus + 0 still waiting.
  Those who left waited 0:00 (min:sec) on average, and 0:00 at most.

Buildups of at least 20 people for at least 5 minutes
  None.

Replays of the same crowd
  Plan         Buses  Bays  Seats  Pace  Visits  Mean  Longest
  As recorded      -     -      -     -       1  0:00     0:00
  one bus          1     1     20    20       1  1:00     1:00
  The corrections are large, so doubt these replays.

Corrections
  From      Seen empty  Counted  Correction  Arrived
  22:00:00    22:02:00        0         +20       20  nobody was counted

By minute, with the queue at the end of each
  Minute  Counted  Correction  Arrived  Boarded  No bus  Queue
  22:00         0           0        0        0    1:00      0
  22:01         0         +20       20       20    0:00      0

Waits by arrival minute, until the bus left
  Minute  Arrived  Mean  Longest
  22:01        20  0:00     0:00
