// Finds the buses whose people the queue doesn't show boarding while they loaded. That can happen
// because buses that load together are only kept to their total.
import ./clock { Time }
import ./queue { Queue }
import ./records { Bus, Pen }

// `at` is when the bus left.
pub data Shortfall { at: Time, people: Int }

// Everyone who's shown boarding any bus while this one loads, or in the second before it leaves if
// it loads in no time.
spec fn shown_boarding(queue: Queue, bus: Bus) -> Int {
  from = if bus.loading_at == bus.departed_at { bus.departed_at - 1 } else { bus.loading_at }
  queue.states[bus.departed_at - queue.start].boarded - queue.states[from - queue.start].boarded
}

pub fn find(pen: Pen, queue: Queue) -> List<Shortfall> {
  // A bus's load boards while it's loading, or the difference is listed.
  claim every bus in pen.buses {
    shown_boarding(queue, bus) >= bus.boarded or any shortfall in result {
      shortfall.at == bus.departed_at
        and shown_boarding(queue, bus) + shortfall.people == bus.boarded
    }
  }

  // Nothing else is listed, and buses that fall short alike are each listed once.
  claim every shortfall in result {
    shortfall.people > 0
      and result.count(other => other == shortfall) == pen.buses.count(
        bus => shortfall.at == bus.departed_at
          and shown_boarding(queue, bus) + shortfall.people == bus.boarded
      )
  }

  pen.buses
    .map(bus => {
      shown = queue.at(bus.departed_at).boarded
        - queue.at(min(bus.loading_at, bus.departed_at - 1)).boarded
      Shortfall { at: bus.departed_at, people: bus.boarded - shown }
    })
    .filter(shortfall => shortfall.people > 0)
    .sorted_by(shortfall => (shortfall.at, -shortfall.people))
}
