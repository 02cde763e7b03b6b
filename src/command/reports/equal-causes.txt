Pen North, 22:00 to 22:07
  Counted 20, corrected by 0.
  Arrived 20 = 20 boarded on 1 bus + 0 still waiting.
  The longest queue was 20 people, at 22:00:59.
  Those who left waited 6:29 (min:sec) on average, and 6:57 at most.

Buildups of at least 20 people for at least 5 minutes
  22:00:58 to 22:06:58, up to 20 people: missing buses and slow boarding equally
    At the pen       Time  Person-minutes  Share  Blamed on
    No bus           3:00              60    50%  missing buses
    Bus not loading  3:00              60    50%  slow boarding
    People arrived at 0 a minute.

Corrections
  From      Seen empty  Counted  Correction  Arrived
  22:00:00    22:07:00       20           0       20

By minute, with the queue at the end of each
  Minute  Counted  Correction  Arrived  Boarded  No bus  Queue
  22:00        20           0       20        0    1:00     20  ########################
  22:01         0           0        0        0    1:00     20  ########################
  22:02         0           0        0        0    1:00     20  ########################
  22:03         0           0        0        0    0:58     20  ########################
  22:04         0           0        0        0    0:00     20  ########################
  22:05         0           0        0        0    0:00     20  ########################
  22:06         0           0        0       20    0:01      0

Waits by arrival minute, until the bus left
  Minute  Arrived  Mean  Longest
  22:00        20  6:29     6:57
