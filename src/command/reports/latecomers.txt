Pen North, 22:00 to 22:05
  Counted 70, corrected by 0.
  Arrived 70 = 70 boarded on 1 bus + 0 still waiting.
  The longest queue was 47 people, at 22:02:59.
  Those who left waited 2:31 (min:sec) on average, and 4:30 at most.

Buildups of at least 20 people for at least 5 minutes
  None.

Replays of the same crowd
  Plan         Buses  Bays  Seats  Pace  Visits  Mean  Longest
  As recorded      -     -      -     -       1  2:31     4:30
  within 3       200     1     70    25       1  2:18     4:17  target missed
  within 5         1     1     70    25       1  2:18     4:17  target met
  fast door        1     1     70  1000       1  0:32     2:31
  spare seats      1     1     80    25       1  2:18     4:17

Corrections
  From      Seen empty  Counted  Correction  Arrived
  22:00:00    22:05:00       70           0       70

By minute, with the queue at the end of each
  Minute  Counted  Correction  Arrived  Boarded  No bus  Queue
  22:00         1           0        1        0    1:00      1  #
  22:01         0           0        0        0    1:00      1  #
  22:02        69           0       69       23    0:00     47  ########################
  22:03         0           0        0       23    0:00     24  #############
  22:04         0           0        0       24    0:00      0

Waits by arrival minute, until the bus left
  Minute  Arrived  Mean  Longest
  22:00         1  4:30     4:30
  22:02        69  2:30     2:59
