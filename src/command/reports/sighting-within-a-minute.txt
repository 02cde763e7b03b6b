Pen North, 22:00 to 22:01
  Counted 60, corrected by +30.
  The corrections come to 30 people, so doubt these figures, and check the records.
  Arrived 90 = 60 boarded on 1 bus + 30 still waiting.
  The longest queue was 30 people, at 22:01:00.
  Those who left waited 0:15 (min:sec) on average, and 0:29 at most.

Buildups of at least 20 people for at least 5 minutes
  None.

Corrections
  From      Seen empty  Counted  Correction  Arrived
  22:00:00    22:00:30       30         +30       60
  Nobody saw the pen empty after 22:00:30, so the counts from then on are unchecked.

By minute, with the queue at the end of each
  Minute  Counted  Correction  Arrived  Boarded  No bus  Queue
  22:00        60         +30       90       60    0:30     30  ########################

Waits by arrival minute, until the bus left
  Minute  Arrived  Mean  Longest
  22:00        90  0:15     0:29  30 still waiting
