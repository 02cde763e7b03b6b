Pen North, 22:00 to 22:06
  Counted 120, corrected by 0.
  Arrived 120 = 60 boarded on 1 bus + 60 still waiting.
  The longest queue was 60 people, at 22:01:00.
  Those who left waited 2:30 (min:sec) on average, and 2:59 at most.

Buildups of at least 30 people for at least 1 minute
  22:00:29 to 22:02:30, up to 60 people: slow boarding
    At the pen       Time  Person-minutes  Share  Blamed on
    Bus not loading  1:31              83    79%  slow boarding
    Bus loading      0:30              22    21%  slow boarding
    People arrived at 15 a minute, and boarded at 60 a minute while a bus was loading.
  22:04:29 to 22:06:00, up to 60 people: missing buses
    At the pen  Time  Person-minutes  Share  Blamed on
    No bus      1:31              83   100%  missing buses
    People arrived at 20 a minute.
    The records end before it cleared.

Corrections
  From      Seen empty  Counted  Correction  Arrived
  22:00:00    22:03:00       60           0       60
  Nobody saw the pen empty after 22:03:00, so the counts from then on are unchecked.

By minute, with the queue at the end of each
  Minute  Counted  Correction  Arrived  Boarded  No bus  Queue
  22:00        60           0       60        0    0:00     60  ########################
  22:01         0           0        0        0    0:00     60  ########################
  22:02         0           0        0       60    0:00      0
  22:03         0           0        0        0    1:00      0
  22:04        60           0       60        0    1:00     60  ########################
  22:05         0           0        0        0    1:00     60  ########################

Waits by arrival minute, until the bus left
  Minute  Arrived  Mean  Longest
  22:00        60  2:30     2:59
  22:04        60     -        -  60 still waiting
