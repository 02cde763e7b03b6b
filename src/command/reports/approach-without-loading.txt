Pen North, 22:00 to 22:09
  Counted 100, corrected by 0.
  Arrived 100 = 100 boarded on 1 bus + 0 still waiting.
  The longest queue was 100 people, at 22:01:00.
  Those who left waited 8:30 (min:sec) on average, and 8:59 at most.
  Buses are taken to reach the pen 120 seconds after their recorded arrival.
  Visits taken to reach it sooner, as loading had begun or wasn't recorded: 1 of 1.

Buildups of at least 20 people for at least 5 minutes
  22:00:11 to 22:08:02, up to 100 people: mostly missing buses
    At the pen   Time  Person-minutes  Share  Blamed on
    No bus       3:49             349    59%  missing buses
    Bus loading  4:02             241    41%  slow boarding
    People arrived at 10 a minute, and boarded at 20 a minute while a bus was loading.

Corrections
  Nobody saw the pen empty after 22:00:00, so the counts from then on are unchecked.

By minute, with the queue at the end of each
  Minute  Counted  Correction  Arrived  Boarded  No bus  Queue
  22:00       100           0      100        0    1:00    100  ########################
  22:01         0           0        0        0    1:00    100  ########################
  22:02         0           0        0        0    1:00    100  ########################
  22:03         0           0        0        0    1:00    100  ########################
  22:04         0           0        0       20    0:00     80  ####################
  22:05         0           0        0       20    0:00     60  ###############
  22:06         0           0        0       20    0:00     40  ##########
  22:07         0           0        0       20    0:00     20  #####
  22:08         0           0        0       20    0:00      0

Waits by arrival minute, until the bus left
  Minute  Arrived  Mean  Longest
  22:00       100  8:30     8:59
