Pen Gate 5, east, 22:00 to 22:03
  Counted 40, corrected by +10.
  Arrived 50 = 50 boarded on 1 bus + 0 still waiting.
  The longest queue was 16 people, at 22:00:59.
  Those who left waited 1:42 (min:sec) on average, and 2:58 at most.

Buildups of at least 20 people for at least 5 minutes
  None.

Corrections
  From      Seen empty  Counted  Correction  Arrived
  22:00:00    22:02:00       24          +6       30
  22:02:00    22:03:00       16          +4       20

By minute, with the queue at the end of each
  Minute  Counted  Correction  Arrived  Boarded  No bus  Queue
  22:00        24          +6       30       15    0:00     15  #######################
  22:01         0           0        0       15    0:00      0
  22:02        16          +4       20       20    0:00      0

Waits by arrival minute, until the bus left
  Minute  Arrived  Mean  Longest
  22:00        30  2:30     2:58
  22:02        20  0:30     0:58
