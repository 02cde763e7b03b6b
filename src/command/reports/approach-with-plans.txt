Pen North, 21:58 to 22:09
  Counted 110, corrected by +10.
  Arrived 120 = 120 boarded on 2 buses + 0 still waiting.
  The longest queue was 66 people, at 22:01:01.
  Those who left waited 4:12 (min:sec) on average, and 7:24 at most.
  Buses are taken to reach the pen 120 seconds after their recorded arrival.

Buildups of at least 20 people for at least 5 minutes
  22:00:17 to 22:08:00, up to 66 people: mostly missing buses
    At the pen       Time  Person-minutes  Share  Blamed on
    No bus           5:13             306    70%  missing buses
    Bus not loading  0:50              45    10%  slow boarding
    Bus loading      1:40              89    20%  slow boarding
    People arrived at 13 a minute, and boarded at 60 a minute while a bus was loading.

Replays of the same crowd
  Plan         Buses  Bays  Seats  Pace  Visits  Mean  Longest
  As recorded      -     -      -     -       2  4:12     7:24
  one bus          1     1     60    60       2  7:02    12:04
  within 3         2     1     60    60       2  0:43     1:25  target met

Corrections
  From      Seen empty  Counted  Correction  Arrived
  21:58:00    22:09:00      110         +10      120

By minute, with the queue at the end of each
  Minute  Counted  Correction  Arrived  Boarded  No bus  Queue
  21:58         0           0        0        0    1:00      0
  21:59         0           0        0        0    1:00      0
  22:00        60          +5       65        0    0:30     65  ########################
  22:01        50          +5       55       60    0:00     60  ######################
  22:02         0           0        0        0    1:00     60  ######################
  22:03         0           0        0        0    1:00     60  ######################
  22:04         0           0        0        0    1:00     60  ######################
  22:05         0           0        0        0    1:00     60  ######################
  22:06         0           0        0        0    1:00     60  ######################
  22:07         0           0        0       40    0:00     20  ########
  22:08         0           0        0       20    0:40      0

Waits by arrival minute, until the bus left
  Minute  Arrived  Mean  Longest
  22:00        65  1:59     7:24
  22:01        55  6:50     7:19
