Pen North, 23:53 to 00:04
  Counted 60, corrected by 0.
  Arrived 60 = 60 boarded on 1 bus + 0 still waiting.
  The longest queue was 60 people, at 23:58:00.
  Those who left waited 6:30 (min:sec) on average, and 6:59 at most.
  Buses are taken to reach the pen 600 seconds after their recorded arrival.

Buildups of at least 20 people for at least 5 minutes
  23:57:19 to 00:03:40, up to 60 people: mostly missing buses
    At the pen   Time  Person-minutes  Share  Blamed on
    No bus       5:41             327    93%  missing buses
    Bus loading  0:40              26     7%  slow boarding
    People arrived at 6 a minute, and boarded at 60 a minute while a bus was loading.

Corrections
  From      Seen empty  Counted  Correction  Arrived
  23:53:00    00:04:00       60           0       60

By minute, with the queue at the end of each
  Minute  Counted  Correction  Arrived  Boarded  No bus  Queue
  23:53         0           0        0        0    1:00      0
  23:54         0           0        0        0    1:00      0
  23:55         0           0        0        0    1:00      0
  23:56         0           0        0        0    1:00      0
  23:57        60           0       60        0    1:00     60  ########################
  23:58         0           0        0        0    1:00     60  ########################
  23:59         0           0        0        0    1:00     60  ########################
  00:00         0           0        0        0    1:00     60  ########################
  00:01         0           0        0        0    1:00     60  ########################
  00:02         0           0        0        0    1:00     60  ########################
  00:03         0           0        0       60    0:00      0

Waits by arrival minute, until the bus left
  Minute  Arrived  Mean  Longest
  23:57        60  6:30     6:59


Pen South, 23:48 to 00:04
  Counted 30, corrected by 0.
  Arrived 30 = 30 boarded on 1 bus + 0 still waiting.
  The longest queue was 30 people, at 23:58:59.
  Those who left waited 5:30 (min:sec) on average, and 5:59 at most.
  Buses are taken to reach the pen 600 seconds after their recorded arrival.

Buildups of at least 20 people for at least 5 minutes
  None.

Corrections
  Nobody saw the pen empty after 23:48:00, so the counts from then on are unchecked.

By minute, with the queue at the end of each
  Minute  Counted  Correction  Arrived  Boarded  No bus  Queue
  23:48         0           0        0        0    1:00      0
  23:49         0           0        0        0    1:00      0
  23:50         0           0        0        0    1:00      0
  23:51         0           0        0        0    1:00      0
  23:52         0           0        0        0    1:00      0
  23:53         0           0        0        0    1:00      0
  23:54         0           0        0        0    1:00      0
  23:55         0           0        0        0    1:00      0
  23:56         0           0        0        0    1:00      0
  23:57         0           0        0        0    1:00      0
  23:58        30           0       30        0    0:00     30  ########################
  23:59         0           0        0        0    0:00     30  ########################
  00:00         0           0        0        0    0:00     30  ########################
  00:01         0           0        0        0    0:00     30  ########################
  00:02         0           0        0        0    0:00     30  ########################
  00:03         0           0        0       30    0:00      0

Waits by arrival minute, until the bus left
  Minute  Arrived  Mean  Longest
  23:58        30  5:30     5:59
