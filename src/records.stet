// What was recorded at a pen: its counts, its buses, and when it was seen empty.
import ./clock { RecordedTime, Time }

// No counter or bus comes near this limit, so a larger number is a mistake in the file.
pub type Headcount = Int where 0 <= it <= 1_000_000

// The people who were counted in during the minute that starts at `minute`.
pub data Count { minute: RecordedTime, people: Headcount } where minute % 60 == 0

// One visit of a bus to a pen.
pub data Bus {
  arrived_at: RecordedTime,
  loading_at: RecordedTime,
  departed_at: RecordedTime,
  boarded: Headcount,
} where arrived_at <= loading_at <= departed_at

// The seconds that a bus takes to reach the pen, from where its arrival was recorded.
pub type Approach = Int where 0 <= it <= 600

// Loading is timed at the pen, so a bus that has begun to load is there, however long the approach.
pub fn Bus.reaches_pen(self, approach: Approach) -> Time {
  min(@arrived_at + approach, @loading_at)
}

// A visit of no length takes its people, but never stands at the pen.
pub fn Bus.is_visit_of_no_length(self, approach: Approach) -> Bool {
  @reaches_pen(approach) == @departed_at
}

// All that was recorded at one pen, in no particular order.
pub data Pen {
  name: Text,
  counts: List<Count> = [],
  buses: List<Bus> = [],
  seen_empty: List<RecordedTime> = [],
}

pub fn Pen.times(self) -> List<RecordedTime> {
  @counts.map(count => count.minute)
    + @buses.flat_map(bus => [bus.arrived_at, bus.loading_at, bus.departed_at])
    + @seen_empty
}

// How many of the visits start loading, and so reach the pen, before their approach is over.
pub fn Pen.visits_reaching_it_sooner(self, approach: Approach) -> Int {
  @buses.count(bus => bus.reaches_pen(approach) < bus.arrived_at + approach)
}
