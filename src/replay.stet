// Replays a pen's corrected arrivals with other buses than those that came.
import ./clock { Time }
import ./numbers { Positive }
import ./queue { Queue }
import ./waits { Waits }

pub const max_fleet = 200

// A replay may go on for this long after the report's end.
const overtime_seconds = 4 * 3600

pub type Fleet = Int where 1 <= it <= max_fleet
pub type Bays = Int where 1 <= it <= 20
pub type TripMinutes = Int where 1 <= it <= 240
pub type HoldMinutes = Int where 0 <= it <= 60
pub type ChangeoverSeconds = Int where 0 <= it <= 600

// How the buses run, however many there are.
pub data Service {
  trip: TripMinutes,  // from leaving until the bus is free again
  bays: Bays,
  seats: Positive,
  pace: Positive,                 // people who board one bus in a minute
  hold: HoldMinutes,              // how long a bus with empty seats waits for more people
  changeover: ChangeoverSeconds,  // how long it takes to pull in
}

// One bus takes the people from place `first` in line up to place `end`. Places count from 0.
pub data Visit { first: Int, end: Int, opens: Time, leaves: Time }

// The people who have entered the pen by this time, which may be outside the report.
pub spec fn entered_by(queue: Queue, at: Time) -> Int {
  if at < queue.start { return 0 }
  queue.states[min(at - queue.start, queue.states.size - 1)].arrived
}

// When the person at this place in line entered the pen.
pub fn entry(queue: Queue, place: Int) -> Time {
  require 0 <= place < queue.last().arrived
  claim queue.start < result < queue.start + queue.states.size
  claim entered_by(queue, result - 1) <= place < entered_by(queue, result)

  queue.start + queue.states.partition_point(state => state.arrived <= place)
}

// How many people have left.
pub fn taken(visits: [Visit]) -> Int { visits.last()?.end else 0 }

// When the soonest of `count` buses or bays is free, if each is busy until `away` seconds after its
// visit leaves. Visits leave in order, so it's an unused one, or the one from `count` visits ago.
fn soonest_free(start: Time, earlier: [Visit], count: Positive, away: Int) -> Time {
  if earlier.size < count { start } else { earlier[earlier.size - count].leaves + away }
}

// Says that each visit takes the next people in line, once they've entered, and that none leaves
// before an earlier one.
pub spec fn keeps_the_line(queue: Queue, visits: [Visit]) -> Bool {
  (every i, visit in visits {
    visit.first == if i == 0 { 0 } else { visits[i - 1].end }
  })
    and (every visit in visits {
      0 <= visit.first < visit.end <= entered_by(queue, visit.leaves)
        and queue.start <= visit.opens < visit.leaves
    })
    and every early in 0..visits.size {
      every late in early..visits.size { visits[early].leaves <= visits[late].leaves }
    }
}

// Says that `count` buses or bays can serve these visits in rotation. Each is free again, `away`
// seconds after its visit leaves, before it starts to pull in for its next.
spec fn take_turns(start: Time, visits: [Visit], count: Int, away: Int, changeover: Int) -> Bool {
  every i, visit in visits {
    start + changeover <= visit.opens
      and (i < count or visits[i - count].leaves + away + changeover <= visit.opens)
  }
}

// Says that the door is fast enough for the whole load, and that once it's open, no more of them
// are ever still to enter the pen than could board before the bus leaves.
spec fn keeps_the_pace(queue: Queue, visit: Visit, pace: Int) -> Bool {
  (visit.end - visit.first) * 60 <= (visit.leaves - visit.opens) * pace
    and every at in visit.opens + 1..visit.leaves + 1 {
      (visit.end - entered_by(queue, at - 1)) * 60 <= (visit.leaves - at) * pace
    }
}

// The soonest that the people from place `first` up to place `end` can all be aboard. Those who
// enter after the doors open can't use the time before that. They're taken a second at a time, as
// there may be millions of them.
fn all_aboard(queue: Queue, first: Int, end: Int, opens: Time, pace: Positive) -> Time {
  require queue.start <= opens, 0 <= first < end <= queue.last().arrived
  claim opens < result and end <= entered_by(queue, result - 1)
  claim keeps_the_pace(queue, Visit { first, end, opens, leaves: result }, pace)

  var aboard = opens + ((end - first) * 60).ceil_div(pace)
  for at in opens + 1..queue.end() + 1 {
    invariant at <= aboard and (end - first) * 60 <= (aboard - opens) * pace
    invariant every earlier in opens + 1..at {
      (end - entered_by(queue, earlier - 1)) * 60 <= (aboard - earlier) * pace
    }

    latecomers = end - queue.at(at - 1).arrived
    if latecomers <= 0 { break }
    aboard = max(aboard, at + (latecomers * 60).ceil_div(pace))
  }

  aboard
}

fn next_visit(queue: Queue, service: Service, fleet: Fleet, earlier: [Visit]) -> Visit {
  first = taken(earlier)
  bus_free = soonest_free(queue.start, earlier, fleet, service.trip * 60)
  bay_free = soonest_free(queue.start, earlier, service.bays, 0)
  opens = max(max(bus_free, bay_free) + service.changeover, entry(queue, first))

  // Nobody enters after the report's end.
  hold_ends = opens + service.hold * 60
  entered = queue.at(min(hold_ends, queue.end())).arrived
  load = min(entered - first, service.seats)
  end = first + load

  // A bus that's ready to leave still waits for the one before it.
  loaded = all_aboard(queue, first, end, opens, service.pace)
  ready = if load == service.seats { loaded } else { max(loaded, hold_ends) }
  Visit { first, end, opens, leaves: max(ready, earlier.last()?.leaves else queue.start) }
}

pub fn run(queue: Queue, service: Service, fleet: Fleet) -> List<Visit> {
  claim terminates
  claim keeps_the_line(queue, result)
  claim every visit in result { visit.end - visit.first <= service.seats }
  claim every visit in result { keeps_the_pace(queue, visit, service.pace) }
  claim take_turns(queue.start, result, fleet, service.trip * 60, service.changeover)
  claim take_turns(queue.start, result, service.bays, 0, service.changeover)

  // People are only left behind if the next visit would leave too late.
  claim taken(result) == queue.last().arrived
    or next_visit(queue, service, fleet, result).leaves > queue.end() + 4 * 60 * 60
  claim every visit in result { visit.leaves <= queue.end() + 4 * 60 * 60 }

  deadline = queue.end() + overtime_seconds
  var visits = List<Visit>()
  while taken(visits) < queue.last().arrived {
    decreases queue.last().arrived - taken(visits)

    visit = next_visit(queue, service, fleet, visits)
    if visit.leaves > deadline { break }
    visits.push(visit)
  }

  visits
}

// Says that nobody on these visits waits longer: whoever had entered any earlier is ahead of them.
pub spec fn all_leave_within(queue: Queue, visits: [Visit], seconds: Int) -> Bool {
  every visit in visits { entered_by(queue, visit.leaves - seconds - 1) <= visit.first }
}

// The waits of those who left in a replay.
pub fn waits_in(queue: Queue, visits: [Visit]) -> Waits {
  proved require keeps_the_line(queue, visits)
  claim result.people == taken(visits)
  claim all_leave_within(queue, visits, result.longest)
  claim result.longest == 0 or not all_leave_within(queue, visits, result.longest - 1)

  var served = Waits {}
  for i, visit in visits {
    invariant served.people == taken(visits[..i]) and served.longest >= 0

    // Nobody on the visits so far has waited longer than the longest wait.
    invariant all_leave_within(queue, visits[..i], served.longest)

    spec longest_before = served.longest

    // Those who entered in the same second are added together, as there may be millions of them.
    while served.people < visit.end {
      invariant served.longest >= longest_before
      invariant served.people == visit.first
        or entered_by(queue, visit.leaves - served.longest - 1) <= visit.first

      entered_at = entry(queue, served.people)
      people = min(queue.at(entered_at).arrived, visit.end) - served.people
      served.add(people, visit.leaves - entered_at)
    }
  }

  served
}
