// What one pen's records say about each second of the evening, before any correction.
import ./clock { Time }
import ./records { Approach, Bus, Pen }

// What stood at the pen. `bus_waiting` means that a bus had reached it, but none was loading.
pub type Stand = no_bus | bus_waiting | bus_loading

// The records at one instant. The numbers of people are running totals. At least `departed` had
// boarded, and at most `boardable`.
pub data Tick {
  counted: Int,
  departed: Int,   // people on the buses that have left
  boardable: Int,  // the same, and all of each load that's being boarded
  is_seen_empty: Bool,

  // When the buses that are loading will all have left, or now if there's none.
  loading_ends_at: Time,
}

// There's a tick for each second from `start`, for a whole number of minutes, and at both ends.
pub type Timeline { pub readonly start: Time, pub readonly ticks: List<Tick> }
  claim @start % 60 == 0 and @ticks.size % 60 == 1
  claim @ticks[0].counted == 0 and @ticks[0].boardable == 0
  claim every tick in @ticks { 0 <= tick.departed <= tick.boardable }
  claim every early in 0..@ticks.size {
    every late in early..@ticks.size { precedes(@ticks[early], @ticks[late]) }
  }

pub spec fn precedes(early: Tick, late: Tick) -> Bool {
  early.counted <= late.counted
    and early.departed <= late.departed
    and early.boardable <= late.boardable
}

// Returns the running total of the count, for each second from `start` to `end`.
fn spread_counts(pen: Pen, start: Time, end: Time) -> List<Int> {
  require start <= end, start % 60 == 0
  claim result.size == end - start + 1
  claim every i, counted in result { counted == counted_before(pen, start + i) }

  var totals = List<Int>(), earlier = 0, this_minute = 0
  for at in start..end + 1 {
    invariant at % 60 == 0
      or (earlier == given_before(pen, minute_of(at))
        and this_minute == given_for(pen, minute_of(at)))

    seconds = at.floor_mod(60)
    if seconds == 0 {
      earlier = pen.counts.sum(count => if count.minute < at { count.people } else { 0 })
      this_minute = pen.counts.sum(count => if count.minute == at { count.people } else { 0 })
    }

    totals.push(earlier + (this_minute * seconds + 30) / 60)
  }

  totals
}

pub fn is_loading(bus: Bus, at: Time) -> Bool { bus.loading_at < at < bus.departed_at }

pub fn departed_by(bus: Bus, at: Time) -> Int {
  if bus.departed_at <= at { bus.boarded } else { 0 }
}

pub fn boardable_by(bus: Bus, at: Time) -> Int {
  if is_loading(bus, at) { bus.boarded } else { departed_by(bus, at) }
}

// Describes the second that ends at `at`.
pub fn stand_before(buses: [Bus], approach: Approach, at: Time) -> Stand {
  if buses.any(bus => bus.loading_at < at <= bus.departed_at) { return :bus_loading }
  if buses.any(bus => bus.reaches_pen(approach) < at <= bus.departed_at) { return :bus_waiting }
  :no_bus
}

// Says that a tick is true to the records.
pub spec fn describes(tick: Tick, pen: Pen, at: Time) -> Bool {
  tick.counted == counted_before(pen, at)
    and tick.departed == left_by(pen, at)
    and tick.boardable == room_by(pen, at)
    and tick.is_seen_empty == pen.seen_empty.any(seen => seen == at)
}

// The loads of the buses that have left.
pub spec fn left_by(pen: Pen, at: Time) -> Int {
  pen.buses.sum(bus => if bus.departed_at <= at { bus.boarded } else { 0 })
}

// The loads of the buses that have begun loading.
pub spec fn room_by(pen: Pen, at: Time) -> Int {
  pen.buses.sum(bus => if bus.loading_at < at or bus.departed_at <= at { bus.boarded } else { 0 })
}

// A minute's people are spread evenly over it, to the nearest person, however many rows they're in.
pub spec fn counted_before(pen: Pen, at: Time) -> Int {
  minute = minute_of(at)
  given_before(pen, minute) + (2 * given_for(pen, minute) * (at - minute) + 60) / 120
}

spec fn minute_of(at: Time) -> Time { at - at.floor_mod(60) }

spec fn given_before(pen: Pen, minute: Time) -> Int {
  pen.counts.sum(count => if count.minute < minute { count.people } else { 0 })
}

// The total of the rows that the counts file has for one minute.
pub spec fn given_for(pen: Pen, minute: Time) -> Int {
  pen.counts.sum(count => if count.minute == minute { count.people } else { 0 })
}

// Spreading a minute's people over it never moves one to another minute.
pub proof fn minutes_keep_their_counts(pen: Pen, minute: Time) {
  require minute % 60 == 0
  claim counted_before(pen, minute + 60) - counted_before(pen, minute) == given_for(pen, minute)
}

proof fn totals_only_grow(pen: Pen, early: Tick, early_at: Time, late: Tick, late_at: Time) {
  require early_at <= late_at, describes(early, pen, early_at), describes(late, pen, late_at)
  claim precedes(early, late)
}

fn tick_at(pen: Pen, at: Time, counted: Int) -> Tick {
  proved require counted == counted_before(pen, at)
  claim describes(result, pen, at)
  claim 0 <= result.departed <= result.boardable

  Tick {
    counted,
    departed: pen.buses.sum(bus => departed_by(bus, at)),
    boardable: pen.buses.sum(bus => boardable_by(bus, at)),
    loading_ends_at: pen.buses.filter(bus => is_loading(bus, at)).map(bus => bus.departed_at).max()
      else at,
    is_seen_empty: pen.seen_empty.any(seen => seen == at),
  }
}

// Returns the whole minutes that hold all of a pen's records. Nobody has entered or left by the
// start, so a bus that leaves as it arrives needs the second before.
fn span(pen: Pen) -> (Time, Time) {
  claim result.0 <= result.1 and result.0 % 60 == 0 and result.1 % 60 == 0
  claim every count in pen.counts { result.0 <= count.minute and count.minute + 60 <= result.1 }
  claim every bus in pen.buses {
    result.0 <= bus.arrived_at and result.0 < bus.departed_at <= result.1
  }

  claim every at in pen.seen_empty { result.0 <= at <= result.1 }

  starts: List<Int> = pen.counts.map(count => Int(count.minute))
    + pen.buses.map(bus => min(bus.arrived_at, bus.departed_at - 1))
    + pen.seen_empty.map(at => Int(at))
  ends: List<Int> = pen.counts.map(count => count.minute + 60)
    + pen.buses.map(bus => Int(bus.departed_at))
    + pen.seen_empty.map(at => Int(at))
  (some(first), some(last)) = (starts.min(), ends.max()) else return (0, 0)
  (first.floor_div(60) * 60, last.ceil_div(60) * 60)
}

pub fn Timeline.of(pen: Pen) -> Timeline {
  claim every i, tick in result.ticks { describes(tick, pen, result.start + i) }

  // No record falls outside the timeline.
  claim result.ticks[result.ticks.size - 1].counted == pen.counts.sum(count => count.people)
  claim result.ticks[result.ticks.size - 1].departed == pen.buses.sum(bus => bus.boarded)
  claim every at in pen.seen_empty { 0 <= at - result.start < result.ticks.size }

  (start, end) = span(pen)
  counted = spread_counts(pen, start, end)
  ticks = List.filled_by(counted.size, i => tick_at(pen, start + i, counted[i]))
  prove every early in 0..ticks.size {
    every late in early..ticks.size { precedes(ticks[early], ticks[late]) }
  } by {
    totals_only_grow(pen, ticks[early], start + early, ticks[late], start + late)
  }

  Timeline { start, ticks }
}
