Pen North, 22:00 to 22:50
  Counted 500, corrected by -400.
  The corrections come to 400 people, so doubt these figures, and check the records.
  Arrived 100 = 100 boarded on 2 buses + 0 still waiting.
  The longest queue was 8 people, at 22:03:45.
  Those who left waited 0:15 (min:sec) on average, and 4:45 at most.

Buildups of at least 20 people for at least 5 minutes
  None.

Replays of the same crowd
  Plan         Buses  Bays  Seats  Pace  Visits  Mean  Longest
  As recorded      -     -      -     -       2  0:15     4:45
  within 10        3     1     50    50       3  1:23     3:05  target met
  The corrections are large, so doubt these replays.

Corrections
  From      Seen empty  Counted  Correction  Arrived
  22:00:00    22:50:00      500        -400      100
  22:05:00: 40 people moved earlier, to match a bus that left then.
  22:10:00: 50 people moved earlier, to match a bus that left then.
