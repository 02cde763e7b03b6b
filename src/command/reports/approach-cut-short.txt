Pen North, 22:00 to 22:08
  Counted 90, corrected by 0.
  Arrived 90 = 90 boarded on 4 buses + 0 still waiting.
  The longest queue was 90 people, at 22:01:00.
  Those who left waited 4:10 (min:sec) on average, and 7:19 at most.
  Buses are taken to reach the pen 90 seconds after their recorded arrival.
  Visits taken to reach it sooner, as loading had begun or wasn't recorded: 2 of 4.

Buildups of at least 20 people for at least 5 minutes
  22:00:12 to 22:07:21, up to 90 people: mostly missing buses
    At the pen       Time  Person-minutes  Share  Blamed on
    No bus           4:47             238    71%  missing buses
    Bus not loading  0:30              15     4%  slow boarding
    Bus loading      1:52              84    25%  slow boarding
    People arrived at 10 a minute, and boarded at 38 a minute while a bus was loading.

Corrections
  From      Seen empty  Counted  Correction  Arrived
  22:00:00    22:08:00       90           0       90

By minute, with the queue at the end of each
  Minute  Counted  Correction  Arrived  Boarded  No bus  Queue
  22:00        90           0       90        0    1:00     90  ########################
  22:01         0           0        0       30    0:30     60  ################
  22:02         0           0        0        0    1:00     60  ################
  22:03         0           0        0       30    0:29     30  ########
  22:04         0           0        0        0    0:30     30  ########
  22:05         0           0        0        0    1:00     30  ########
  22:06         0           0        0        0    0:30     30  ########
  22:07         0           0        0       30    0:00      0

Waits by arrival minute, until the bus left
  Minute  Arrived  Mean  Longest
  22:00        90  4:10     7:19


Pen South, 22:00 to 22:02
  Counted 30, corrected by 0.
  Arrived 30 = 30 boarded on 1 bus + 0 still waiting.
  The longest queue was 30 people, at 22:00:59.
  Those who left waited 1:30 (min:sec) on average, and 1:59 at most.
  Buses are taken to reach the pen 90 seconds after their recorded arrival.

Buildups of at least 20 people for at least 5 minutes
  None.

Corrections
  From      Seen empty  Counted  Correction  Arrived
  22:00:00    22:02:00       30           0       30

By minute, with the queue at the end of each
  Minute  Counted  Correction  Arrived  Boarded  No bus  Queue
  22:00        30           0       30        0    1:00     30  ########################
  22:01         0           0        0       30    0:30      0

Waits by arrival minute, until the bus left
  Minute  Arrived  Mean  Longest
  22:00        30  1:30     1:59
