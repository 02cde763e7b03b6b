// Replays a pen's corrected arrivals with other buses than those that came. Times are seconds from
// the start of the pen's report, as positions in the queue's states are.
import ./buildups { Positive }
import ./queue { Queue }
import ./waits { Waits }

pub const max_fleet = 200

// A replay may go on for this long after the report's end.
const overtime_seconds = 4 * 3600

pub type Fleet = Int where 1 <= it <= max_fleet
pub type Bays = Int where 1 <= it <= 20
pub type TripMinutes = Int where 1 <= it <= 240
pub type HoldMinutes = Int where 0 <= it <= 60
pub type ChangeoverSeconds = Int where 0 <= it <= 600

// How the buses run, however many there are.
pub data Service {
  trip: TripMinutes,  // from leaving until the bus is free again
  bays: Bays,
  seats: Positive,
  pace: Positive,                 // people who board one bus in a minute
  hold: HoldMinutes,              // how long a bus with empty seats waits for more people
  changeover: ChangeoverSeconds,  // how long it takes to pull in
}

// One bus takes the people from place `first` in line up to place `end`. Places count from 0.
pub data Visit { first: Int, end: Int, opens: Int, leaves: Int }

// When the person at this place in line entered the pen.
pub fn entry(queue: Queue, place: Int) -> Int {
  queue.states.partition_point(state => state.arrived <= place)
}

// How many people have left.
pub fn taken(visits: [Visit]) -> Int { visits.last()?.end else 0 }

// When the soonest of `count` buses or bays is free, if each is busy until `away` seconds after its
// visit leaves. Visits leave in order, so it's an unused one, or the one from `count` visits ago.
fn soonest_free(earlier: [Visit], count: Positive, away: Int) -> Int {
  if earlier.size < count { 0 } else { earlier[earlier.size - count].leaves + away }
}

fn next_visit(queue: Queue, service: Service, fleet: Fleet, earlier: [Visit]) -> Visit {
  first = taken(earlier)
  bus_free = soonest_free(earlier, fleet, service.trip * 60)
  bay_free = soonest_free(earlier, service.bays, 0)
  opens = max(max(bus_free, bay_free) + service.changeover, entry(queue, first))

  // Nobody enters after the report's end.
  hold_ends = opens + service.hold * 60
  entered = queue.states[min(hold_ends, queue.states.size - 1)].arrived
  load = min(entered - first, service.seats)
  end = first + load

  loaded = opens + (load * 60).ceil_div(service.pace)
  closes = if load == service.seats { entry(queue, end - 1) } else { hold_ends }
  Visit { first, end, opens, leaves: max(max(loaded, closes), earlier.last()?.leaves else 0) }
}

pub fn run(queue: Queue, service: Service, fleet: Fleet) -> List<Visit> {
  deadline = queue.states.size - 1 + overtime_seconds
  var visits = List<Visit>()
  while taken(visits) < queue.last().arrived {
    visit = next_visit(queue, service, fleet, visits)
    if visit.leaves > deadline { break }
    visits.push(visit)
  }

  visits
}

// The waits of those who left in a replay.
pub fn waits_in(queue: Queue, visits: [Visit]) -> Waits {
  var served = Waits {}
  for visit in visits {
    // Those who entered in the same second are added together, as there may be millions of them.
    while served.people < visit.end {
      entered = entry(queue, served.people)
      people = min(queue.states[entered].arrived, visit.end) - served.people
      served.add(people, visit.leaves - entered)
    }
  }

  served
}
