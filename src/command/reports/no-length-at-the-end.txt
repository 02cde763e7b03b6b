Pen A, 22:00 to 22:08
  Counted 120, corrected by 0.
  Arrived 120 = 120 boarded on 1 bus + 0 still waiting.
  The longest queue was 120 people, at 22:02:00.
  Those who left waited 7:00 (min:sec) on average, and 7:59 at most.

Buildups of at least 20 people for at least 5 minutes
  22:00:19 to 22:07:59, up to 120 people: missing buses
    At the pen  Time  Person-minutes  Share  Blamed on
    No bus      7:40             836   100%  missing buses
    People arrived at 13 a minute.
    Buses took 120 people in visits of no length, so the time with no bus may be overstated.

Corrections
  Nobody saw the pen empty after 22:00:00, so the counts from then on are unchecked.

By minute, with the queue at the end of each
  Minute  Counted  Correction  Arrived  Boarded  No bus  Queue
  22:00        60           0       60        0    1:00     60  ############
  22:01        60           0       60        0    1:00    120  ########################
  22:02         0           0        0        0    1:00    120  ########################
  22:03         0           0        0        0    1:00    120  ########################
  22:04         0           0        0        0    1:00    120  ########################
  22:05         0           0        0        0    1:00    120  ########################
  22:06         0           0        0        0    1:00    120  ########################
  22:07         0           0        0      120    1:00      0

Waits by arrival minute, until the bus left
  Minute  Arrived  Mean  Longest
  22:00        60  7:30     7:59
  22:01        60  6:30     6:59


Pen B, 22:00 to 22:09
  Counted 120, corrected by 0.
  Arrived 120 = 120 boarded on 2 buses + 0 still waiting.
  The longest queue was 120 people, at 22:02:00.
  Those who left waited 7:00 (min:sec) on average, and 7:59 at most.

Buildups of at least 20 people for at least 5 minutes
  22:00:19 to 22:07:59, up to 120 people: missing buses
    At the pen  Time  Person-minutes  Share  Blamed on
    No bus      7:40             836   100%  missing buses
    People arrived at 13 a minute.
    Buses took 110 people in visits of no length, so the time with no bus may be overstated.

Corrections
  Nobody saw the pen empty after 22:00:00, so the counts from then on are unchecked.

By minute, with the queue at the end of each
  Minute  Counted  Correction  Arrived  Boarded  No bus  Queue
  22:00        60           0       60        0    1:00     60  ############
  22:01        60           0       60        0    1:00    120  ########################
  22:02         0           0        0        0    1:00    120  ########################
  22:03         0           0        0        0    1:00    120  ########################
  22:04         0           0        0        0    1:00    120  ########################
  22:05         0           0        0        0    1:00    120  ########################
  22:06         0           0        0        0    1:00    120  ########################
  22:07         0           0        0      110    1:00     10  ##
  22:08         0           0        0       10    1:00      0

Waits by arrival minute, until the bus left
  Minute  Arrived  Mean  Longest
  22:00        60  7:30     7:59
  22:01        60  6:30     6:59


Pen C, 22:00 to 22:09
  Counted 60, corrected by 0.
  Arrived 60 = 60 boarded on 2 buses + 0 still waiting.
  The longest queue was 60 people, at 22:01:00.
  Those who left waited 7:40 (min:sec) on average, and 8:09 at most.

Buildups of at least 20 people for at least 5 minutes
  22:00:19 to 22:07:59, up to 60 people: slow boarding
    At the pen       Time  Person-minutes  Share  Blamed on
    Bus not loading  6:41             387    87%  slow boarding
    Bus loading      0:59              57    13%  slow boarding
    People arrived at 5 a minute, and boarded at 4 a minute while a bus was loading.

Corrections
  Nobody saw the pen empty after 22:00:00, so the counts from then on are unchecked.

By minute, with the queue at the end of each
  Minute  Counted  Correction  Arrived  Boarded  No bus  Queue
  22:00        60           0       60        0    0:00     60  ########################
  22:01         0           0        0        0    0:00     60  ########################
  22:02         0           0        0        0    0:00     60  ########################
  22:03         0           0        0        0    0:00     60  ########################
  22:04         0           0        0        0    0:00     60  ########################
  22:05         0           0        0        0    0:00     60  ########################
  22:06         0           0        0        0    0:00     60  ########################
  22:07         0           0        0       55    0:00      5  ##
  22:08         0           0        0        5    0:00      0

Waits by arrival minute, until the bus left
  Minute  Arrived  Mean  Longest
  22:00        60  7:40     8:09
