#!/bin/sh
# Runs the longest day that the records can cover, with the largest counts and a bus every minute.
set -eu

awk 'function at(minute) { return sprintf("%02d:%02d", (4 + int(minute / 60)) % 24, minute % 60) }
BEGIN {
  print "pen,time,count" > "counts"
  print "pen,arrived,departed,boarded" > "buses"
  print "pen,time" > "empty"
  for (minute = 0; minute < 1440; minute++) {
    print "North," at(minute) ",1000000" > "counts"
    print "North," at(minute) "," at(minute) ":59,999999" > "buses"
    if (minute == 719) print "North," at(minute) ":59" > "empty"
  }
}'

"$PROGRAM" counts buses empty > out

# At the sighting, the count is corrected to what the buses took. That leaves the 16,667 people of
# that minute's last second, and one more for each of the 720 minutes after it.
grep -qF 'Counted 1,440,000,000, corrected by +15,947.' out
grep -qF 'Arrived 1,440,015,947 = 1,439,998,560 boarded on 1,440 buses + 17,387 still waiting.' out

# Each row of the table by minute has to balance.
awk '/^By minute/ { inside = 1; getline; next }
  /^$/ { inside = 0 }
  inside { rows++; waiting += $4 - $5; if ($2 + $3 != $4 || waiting != $7 || $7 < 0) wrong++ }
  END { exit !(rows == 1440 && wrong == 0) }' out

# The slowest search tries every fleet, with each bus taking one person at a time. A bus then leaves
# every 61 seconds, which is 1,653 times in the day and the 4 hours after it.
cat > plans <<'END'
pen,plan,target,trip,bays,seats,pace,hold,changeover
North,taxis,240,1,20,1,1000,0,0
North,giants,240,1,20,,,0,0
North,patient,1,1,20,,,60,0
END

"$PROGRAM" counts buses empty --plans plans > replayed
tr -s ' ' < replayed > words
grep -q '^ taxis 200 20 1 1000 330600 .* target missed, 1439685347 still waiting$' words

# One bus is away for half of the time, so it takes two to keep up.
grep -q '^ giants 2 20 999999 1016949 .* target met$' words

# With the longest hold, nearly everyone enters after their bus's doors open, in all 200 replays.
grep -q '^ patient 200 20 999999 1016949 1441 .* 60:00 target missed$' words
sed '/^Replays/,/^$/d' replayed | cmp - out

# These buses load from when they arrive, so the longest approach only adds two lines to the summary.
"$PROGRAM" counts buses empty --approach 600 > approached
grep -qF 'Buses are taken to reach the pen 600 seconds after their recorded arrival.' approached
grep -qF "as loading had begun or wasn't recorded: 1,440 of 1,440." approached
grep -v -e 'Buses are taken' -e 'Visits taken' approached | cmp - out

# If each waits half a minute before it loads, the approach takes up all of that.
awk -F, 'NR == 1 { print $0 ",loading"; next } { print $0 "," $2 ":30" }' buses > waiting
"$PROGRAM" counts waiting empty --approach 600 > approached
awk '/^By minute/ { inside = 1; getline; next }
  /^$/ { inside = 0 }
  inside && $6 == "0:31" { rows++ }
  END { exit rows != 1440 }' approached
