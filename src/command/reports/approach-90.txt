Pen North, 22:00 to 22:09
  Counted 120, corrected by 0.
  Arrived 120 = 120 boarded on 2 buses + 0 still waiting.
  The longest queue was 120 people, at 22:02:00.
  Those who left waited 5:00 (min:sec) on average, and 6:59 at most.
  Buses are taken to reach the pen 90 seconds after their recorded arrival.

Buildups of at least 20 people for at least 5 minutes
  22:00:19 to 22:07:40, up to 120 people: mostly missing buses
    At the pen       Time  Person-minutes  Share  Blamed on
    No bus           4:41             328    61%  missing buses
    Bus not loading  1:00              90    17%  slow boarding
    Bus loading      1:40             116    22%  slow boarding
    People arrived at 14 a minute, and boarded at 60 a minute while a bus was loading.

Corrections
  From      Seen empty  Counted  Correction  Arrived
  22:00:00    22:09:00      120           0      120

By minute, with the queue at the end of each
  Minute  Counted  Correction  Arrived  Boarded  No bus  Queue
  22:00        60           0       60        0    1:00     60  ############
  22:01        60           0       60        0    1:00    120  ########################
  22:02         0           0        0        0    0:30    120  ########################
  22:03         0           0        0       60    0:00     60  ############
  22:04         0           0        0        0    1:00     60  ############
  22:05         0           0        0        0    1:00     60  ############
  22:06         0           0        0        0    0:30     60  ############
  22:07         0           0        0       60    0:00      0
  22:08         0           0        0        0    1:00      0

Waits by arrival minute, until the bus left
  Minute  Arrived  Mean  Longest
  22:00        60  3:30     3:59
  22:01        60  6:30     6:59
