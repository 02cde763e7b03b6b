Pen A, 22:00 to 22:08
  Counted 200, corrected by 0.
  Arrived 200 = 200 boarded on 4 buses + 0 still waiting.
  The longest queue was 200 people, at 22:01:00.
  Those who left waited 4:30 (min:sec) on average, and 7:14 at most.

Buildups of at least 20 people for at least 5 minutes
  22:00:05 to 22:07:59, up to 200 people: missing buses
    At the pen  Time  Person-minutes  Share  Blamed on
    No bus      7:54             898   100%  missing buses
    People arrived at 23 a minute.
    Buses took 200 people in visits of no length, so the time with no bus may be overstated.

Corrections
  Nobody saw the pen empty after 22:00:00, so the counts from then on are unchecked.

By minute, with the queue at the end of each
  Minute  Counted  Correction  Arrived  Boarded  No bus  Queue
  22:00       200           0      200        0    1:00    200  ########################
  22:01         0           0        0       50    1:00    150  ##################
  22:02         0           0        0        0    1:00    150  ##################
  22:03         0           0        0       50    1:00    100  ############
  22:04         0           0        0        0    1:00    100  ############
  22:05         0           0        0       50    1:00     50  ######
  22:06         0           0        0        0    1:00     50  ######
  22:07         0           0        0       50    1:00      0

Waits by arrival minute, until the bus left
  Minute  Arrived  Mean  Longest
  22:00       200  4:30     7:14
