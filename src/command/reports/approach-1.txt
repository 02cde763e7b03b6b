Pen North, 21:59 to 22:07
  Counted 120, corrected by 0.
  Arrived 120 = 120 boarded on 2 buses + 0 still waiting.
  The longest queue was 100 people, at 22:01:00.
  Those who left waited 4:15 (min:sec) on average, and 5:59 at most.
  Buses are taken to reach the pen 1 second after their recorded arrival.

Buildups of at least 20 people for at least 5 minutes
  22:00:11 to 22:05:32, up to 100 people: mostly slow boarding
    At the pen       Time  Person-minutes  Share  Blamed on
    No bus           0:01               1     0%  missing buses
    Bus not loading  0:29              29     9%  slow boarding
    Bus loading      4:51             291    91%  slow boarding
    People arrived at 18 a minute, and boarded at 20 a minute while a bus was loading.

Corrections
  From      Seen empty  Counted  Correction  Arrived
  21:59:00    22:07:00      120           0      120

By minute, with the queue at the end of each
  Minute  Counted  Correction  Arrived  Boarded  No bus  Queue
  21:59         0           0        0        0    0:31      0
  22:00       120           0      120       20    0:00    100  ########################
  22:01         0           0        0       20    0:00     80  ####################
  22:02         0           0        0       20    0:00     60  ###############
  22:03         0           0        0       10    0:01     50  ############
  22:04         0           0        0       20    0:00     30  ########
  22:05         0           0        0       20    0:00     10  ###
  22:06         0           0        0       10    0:30      0

Waits by arrival minute, until the bus left
  Minute  Arrived  Mean  Longest
  22:00       120  4:15     5:59
