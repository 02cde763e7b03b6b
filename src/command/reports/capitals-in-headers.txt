Pen A, 22:00 to 22:09
  Counted 60, corrected by 0.
  Arrived 60 = 60 boarded on 1 bus + 0 still waiting.
  The longest queue was 60 people, at 22:01:00.
  Those who left waited 8:30 (min:sec) on average, and 8:59 at most.

Buildups of at least 20 people for at least 5 minutes
  22:00:19 to 22:08:40, up to 60 people: slow boarding
    At the pen       Time  Person-minutes  Share  Blamed on
    Bus not loading  7:41             447    94%  slow boarding
    Bus loading      0:40              26     6%  slow boarding
    People arrived at 5 a minute, and boarded at 60 a minute while a bus was loading.

Corrections
  From      Seen empty  Counted  Correction  Arrived
  22:00:00    22:09:00       60           0       60

By minute, with the queue at the end of each
  Minute  Counted  Correction  Arrived  Boarded  No bus  Queue
  22:00        60           0       60        0    0:00     60  ########################
  22:01         0           0        0        0    0:00     60  ########################
  22:02         0           0        0        0    0:00     60  ########################
  22:03         0           0        0        0    0:00     60  ########################
  22:04         0           0        0        0    0:00     60  ########################
  22:05         0           0        0        0    0:00     60  ########################
  22:06         0           0        0        0    0:00     60  ########################
  22:07         0           0        0        0    0:00     60  ########################
  22:08         0           0        0       60    0:00      0

Waits by arrival minute, until the bus left
  Minute  Arrived  Mean  Longest
  22:00        60  8:30     8:59
