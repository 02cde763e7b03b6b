Pen A, 22:00 to 22:06
  Counted 60, corrected by 0.
  Arrived 60 = 11 boarded on 3 buses + 49 still waiting.
  The longest queue was 60 people, at 22:01:00.
  Those who left waited 4:05 (min:sec) on average, and 5:49 at most.

Buildups of at least 20 people for at least 5 minutes
  22:00:19 to 22:06:00, up to 60 people: mostly missing buses
    At the pen       Time  Person-minutes  Share  Blamed on
    No bus           4:41             247    81%  missing buses
    Bus not loading  1:00              60    19%  slow boarding
    People arrived at 7 a minute.
    Buses took 1 person in visits of no length, so the time with no bus may be overstated.
    The records end before it cleared.

Corrections
  Nobody saw the pen empty after 22:00:00, so the counts from then on are unchecked.

By minute, with the queue at the end of each
  Minute  Counted  Correction  Arrived  Boarded  No bus  Queue
  22:00        60           0       60        0    1:00     60  ########################
  22:01         0           0        0        0    1:00     60  ########################
  22:02         0           0        0        0    1:00     60  ########################
  22:03         0           0        0       10    0:00     50  ####################
  22:04         0           0        0        0    1:00     50  ####################
  22:05         0           0        0        1    1:00     49  ####################

Waits by arrival minute, until the bus left
  Minute  Arrived  Mean  Longest
  22:00        60  4:05     5:49  49 still waiting


Pen B, 22:00 to 22:07
  Counted 60, corrected by 0.
  Arrived 60 = 60 boarded on 2 buses + 0 still waiting.
  The longest queue was 60 people, at 22:01:00.
  Those who left waited 5:50 (min:sec) on average, and 6:49 at most.

Buildups of at least 20 people for at least 5 minutes
  22:00:19 to 22:06:37, up to 60 people: slow boarding
    At the pen       Time  Person-minutes  Share  Blamed on
    Bus not loading  5:41             297    93%  slow boarding
    Bus loading      0:37              21     7%  slow boarding
    People arrived at 7 a minute, and boarded at 49 a minute while a bus was loading.

Corrections
  Nobody saw the pen empty after 22:00:00, so the counts from then on are unchecked.

By minute, with the queue at the end of each
  Minute  Counted  Correction  Arrived  Boarded  No bus  Queue
  22:00        60           0       60        0    0:00     60  ########################
  22:01         0           0        0        0    0:00     60  ########################
  22:02         0           0        0       10    0:00     50  ####################
  22:03         0           0        0        0    0:00     50  ####################
  22:04         0           0        0        0    0:00     50  ####################
  22:05         0           0        0        0    0:00     50  ####################
  22:06         0           0        0       50    0:00      0

Waits by arrival minute, until the bus left
  Minute  Arrived  Mean  Longest
  22:00        60  5:50     6:49
