Pen A, 03:58 to 04:04
  Counted 60, corrected by 0.
  Arrived 60 = 60 boarded on 1 bus + 0 still waiting.
  The longest queue was 60 people, at 03:59:00.
  Those who left waited 4:30 (min:sec) on average, and 4:59 at most.

Buildups of at least 20 people for at least 5 minutes
  None.

Corrections
  From      Seen empty  Counted  Correction  Arrived
  03:58:00    04:03:30       60           0       60

By minute, with the queue at the end of each
  Minute  Counted  Correction  Arrived  Boarded  No bus  Queue
  03:58        60           0       60        0    1:00     60  ########################
  03:59         0           0        0        0    1:00     60  ########################
  04:00         0           0        0        0    1:00     60  ########################
  04:01         0           0        0        0    1:00     60  ########################
  04:02         0           0        0       60    0:00      0
  04:03         0           0        0        0    1:00      0

Waits by arrival minute, until the bus left
  Minute  Arrived  Mean  Longest
  03:58        60  4:30     4:59
