Pen North, 21:59 to 22:09
  Counted 120, corrected by 0.
  Arrived 120 = 120 boarded on 2 buses + 0 still waiting.
  The longest queue was 105 people, at 22:01:00.
  Those who left waited 5:45 (min:sec) on average, and 7:59 at most.
  Buses are taken to reach the pen 60 seconds after their recorded arrival.

Buildups of at least 20 people for at least 5 minutes
  22:00:10 to 22:07:13, up to 105 people: slow boarding
    At the pen       Time  Person-minutes  Share  Blamed on
    Bus not loading  0:30              30     7%  slow boarding
    Bus loading      6:33             409    93%  slow boarding
    People arrived at 14 a minute, and boarded at 15 a minute while a bus was loading.

Corrections
  From      Seen empty  Counted  Correction  Arrived
  21:59:00    22:09:00      120           0      120

By minute, with the queue at the end of each
  Minute  Counted  Correction  Arrived  Boarded  No bus  Queue
  21:59         0           0        0        0    1:00      0
  22:00       120           0      120       15    0:00    105  ########################
  22:01         0           0        0       15    0:00     90  #####################
  22:02         0           0        0       15    0:00     75  ##################
  22:03         0           0        0       15    0:00     60  ##############
  22:04         0           0        0        7    0:00     53  #############
  22:05         0           0        0       15    0:00     38  #########
  22:06         0           0        0       15    0:00     23  ######
  22:07         0           0        0       15    0:00      8  ##
  22:08         0           0        0        8    0:30      0

Waits by arrival minute, until the bus left
  Minute  Arrived  Mean  Longest
  22:00       120  5:45     7:59
