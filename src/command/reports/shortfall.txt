Pen A, 22:00 to 22:10
  Counted 60, corrected by +40.
  The corrections come to 40 people, so doubt these figures, and check the records.
  Arrived 100 = 100 boarded on 2 buses + 0 still waiting.
  The longest queue was 30 people, at 22:00:59.
  Those who left waited 3:42 (min:sec) on average, and 9:19 at most.

Buildups of at least 20 people for at least 5 minutes
  None.

Corrections
  From      Seen empty  Counted  Correction  Arrived
  22:00:00    22:02:00       60           0       60
  22:10:00: 40 people added, to match a bus that left then.
  22:05:00: 40 people on a bus that left then can't be shown boarding while it loaded.
  Nobody saw the pen empty after 22:02:00, so the counts from then on are unchecked.

By minute, with the queue at the end of each
  Minute  Counted  Correction  Arrived  Boarded  No bus  Queue
  22:00        60           0       60       30    0:00     30  ########################
  22:01         0           0        0       30    0:00      0
  22:02         0           0        0        0    0:00      0
  22:03         0           0        0        0    0:00      0
  22:04         0           0        0        0    0:00      0
  22:05         0           0        0        0    0:00      0
  22:06         0           0        0        0    0:00      0
  22:07         0           0        0        0    0:00      0
  22:08         0           0        0        0    0:00      0
  22:09         0         +40       40       40    0:00      0

Waits by arrival minute, until the bus left
  Minute  Arrived  Mean  Longest
  22:00        60  6:10     9:19
  22:09        40  0:00     0:00
