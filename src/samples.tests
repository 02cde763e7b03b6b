// Short ways to write a pen's records in a test. Times are in seconds.
import random
import ./buildups { Threshold }
import ./clock { RecordedTime }
import ./plans { Plan }
import ./records { Bus, Count, Headcount, Pen }
import ./replay { Service }

pub const counts_header = "pen,time,count"
pub const buses_header = "pen,arrived,loading,departed,boarded"
pub const sightings_header = "pen,time"

// The command's default for a long buildup, and one that a generated evening often reaches.
pub const usual = Threshold { people: 20, minutes: 5 }
pub const small = Threshold { people: 5, minutes: 1 }

// The counts are for one minute after another, from time 0.
pub fn pen(counts: [Headcount], buses: [Bus] = [], seen_empty: [RecordedTime] = []) -> Pen {
  Pen {
    name: "North",
    counts: List.filled_by(counts.size, i => Count { minute: i * 60, people: counts[i] }),
    buses: copy buses,
    seen_empty: copy seen_empty,
  }
}

// A bus that loads from the moment that it arrives.
pub fn bus(arrived_at: RecordedTime, departed_at: RecordedTime, boarded: Headcount) -> Bus {
  Bus { arrived_at, loading_at: arrived_at, departed_at, boarded }
}

// Records fall on a few half minutes, so that they often coincide.
pub type Slot = Int where 0 <= it <= 12
pub type Crowd = Int where 0 <= it <= 40
pub type Entry = count(Slot, Crowd) | bus(Slot, Slot, Slot, Crowd) | seen_empty(Slot)
pub type Entries = List<Entry> where it.size <= 12

// These records come in any order, and may contradict each other.
pub fn pen_of(entries: [Entry]) -> Pen {
  var recorded = Pen { name: "North" }
  for entry in entries {
    match entry {
      :count(slot, people) => recorded.counts.push(Count { minute: slot / 2 * 60, people })
      :bus(a, b, c, boarded) => {
        [arrived_at, loading_at, departed_at] =
          [a * 30, b * 30, c * 30].sorted() else panic("three times")
        recorded.buses.push(Bus { arrived_at, loading_at, departed_at, boarded })
      }
      :seen_empty(slot) => recorded.seen_empty.push(slot * 30)
    }
  }

  recorded
}

// A busier quarter of an hour, timed to the second, which often has several buildups.
pub fn busy_pen(seed: u64) -> Pen {
  var rng = random.new(seed), recorded = Pen { name: "North" }
  for _ in 0..1 + rng.below(14) {
    recorded.counts.push(Count { minute: rng.below(14) * 60, people: rng.below(41) })
  }

  for _ in 0..rng.below(9) {
    arrived_at = rng.below(720)
    loading_at = arrived_at + rng.below(2) * rng.below(60)
    departed_at = loading_at + rng.below(120)
    recorded.buses.push(Bus { arrived_at, loading_at, departed_at, boarded: rng.below(41) })
    if rng.below(4) == 0 { recorded.seen_empty.push(departed_at) }
  }

  for _ in 0..rng.below(3) { recorded.seen_empty.push(rng.below(900)) }
  recorded
}

// The same evening with its buses logged to the minute, so that many visits have no length.
fn without_seconds(recorded: Pen) -> Pen {
  buses = recorded.buses.map(visit => Bus {
    arrived_at: visit.arrived_at / 60 * 60,
    loading_at: visit.loading_at / 60 * 60,
    departed_at: visit.departed_at / 60 * 60,
    boarded: visit.boarded,
  })

  Pen { ..recorded, buses }
}

// A test that takes one of these runs on all three kinds of evening.
pub data Drawn { entries: Entries, seed: u64 }

pub fn Drawn.pen(self) -> Pen {
  each(pen_of(@entries), busy_pen(@seed), without_seconds(busy_pen(@seed)))
}

pub const coaches = Service { trip: 10, bays: 1, seats: 60, pace: 60, hold: 3, changeover: 20 }

// Some of these are too slow to clear a generated evening's crowd in 4 hours.
pub fn drawn_service(seed: u64) -> Service {
  var rng = random.new(seed)
  Service {
    trip: 1 + rng.below(if rng.below(4) == 0 { 240 } else { 5 }),
    bays: 1 + rng.below(4),
    seats: 1 + rng.below(40),
    pace: 1 + rng.below(90),
    hold: rng.below(4),
    changeover: rng.below(2) * rng.below(90),
  }
}

pub fn drawn_plan(name: Str, seed: u64) -> Plan {
  var rng = random.new(~seed)
  Plan {
    name,
    hire: if rng.below(2) == 0 { :buses(1 + rng.below(4)) } else { :target(1 + rng.below(20)) },
    service: drawn_service(seed),
  }
}
