// How fast the buses take people in. Each loads at a steady pace, which only changes when a steward
// sees the pen empty, since that shows how many people were aboard by then.
import ./clock { Time }
import ./records { Bus, Pen }
import ./timeline { Tick, Timeline, boardable_by, departed_by, is_loading }

// How many people a bus had taken in by the start of a stretch, and by its end.
data Load { bus: Bus, before: Int = 0, after: Int = 0 } where 0 <= before <= after <= bus.boarded

// `at` is in the stretch that runs from `from` to `to`.
fn taken_by(load: Load, from: Time, to: Time, at: Time) -> Int {
  require from < at <= to
  claim departed_by(load.bus, at) <= result <= boardable_by(load.bus, at)

  if not is_loading(load.bus, at) { return departed_by(load.bus, at) }
  start = max(from, load.bus.loading_at)
  end = min(to, load.bus.departed_at)
  load.before + (load.after - load.before) * (at - start) / (end - start)
}

fn total_taken(loads: [Load], from: Time, to: Time, at: Time) -> Int {
  require from < at <= to
  spec buses = loads.map(load => load.bus)
  claim buses.sum(bus => departed_by(bus, at)) <= result <= buses.sum(bus => boardable_by(bus, at))

  loads.sum(load => taken_by(load, from, to, at))
}

// Returns the loads for the next stretch, which ends at `to` with `boarded` people on the buses.
// Those who haven't left by then fill the buses that are loading, in order.
fn next_loads(previous: [Load], to: Time, boarded: Int) -> List<Load> {
  claim result.map(load => load.bus) == previous.map(load => load.bus)

  var loads = previous.map(load => Load {
    ..load,
    before: load.after,
    after: max(load.after, departed_by(load.bus, to)),
  })

  var unplaced = boarded - loads.sum(load => load.after)
  for edit load in loads {
    if unplaced <= 0 or not is_loading(load.bus, to) { continue }
    people = min(unplaced, load.bus.boarded - load.after)
    load.after += people
    unplaced -= people
  }

  loads
}

// Returns a running total for each tick, of the people whom the buses would have taken in if they
// never ran out. `arrived` is the corrected count.
pub fn paced(pen: Pen, recorded: Timeline, arrived: [Int]) -> List<Int> {
  require arrived.size == recorded.ticks.size
  proved require every i, tick in recorded.ticks {
    timeline.describes(tick, pen, recorded.start + i)
  }

  claim result.size == recorded.ticks.size
  claim every i, tick in recorded.ticks { tick.departed <= result[i] <= tick.boardable }

  ticks = recorded.ticks
  start = recorded.start

  // The first bus to start loading fills first. Ties mustn't depend on the order of the rows.
  buses = pen.buses.sorted_by(bus => (bus.loading_at, bus.departed_at, bus.boarded))
  var loads = buses.map(bus => Load { bus }), totals: List<Int> = [0]
  for to_index in 1..ticks.size {
    invariant loads.map(load => load.bus) == buses
    invariant every i, total in totals { ticks[i].departed <= total <= ticks[i].boardable }

    if not ticks[to_index].is_seen_empty and to_index < ticks.size - 1 { continue }
    from_index = totals.size - 1
    loads = next_loads(loads, start + to_index, arrived[to_index])
    for i in from_index + 1..to_index + 1 {
      // The ticks add up the buses in the order of their rows, and the loads are sorted.
      proof order_is_ignored(pen, buses, ticks[i], start + i)
      totals.push(total_taken(loads, start + from_index, start + to_index, start + i))
    }
  }

  totals
}

proof fn order_is_ignored(pen: Pen, buses: [Bus], tick: Tick, at: Time) {
  require is_permutation(buses, pen.buses), timeline.describes(tick, pen, at)
  claim tick.departed == buses.sum(bus => departed_by(bus, at))
  claim tick.boardable == buses.sum(bus => boardable_by(bus, at))
}
