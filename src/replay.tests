import ./samples { Drawn, coaches, drawn_service, pen }

fn times(visits: [Visit]) -> List<(Int, Int)> { visits.map(visit => (visit.opens, visit.leaves)) }

test "the doors open once a bus and a bay are both free" {
  queue = Queue.of(pen([60, 60]))
  expect times(run(queue, coaches, 1)) == [(20, 80), (700, 760)]
  expect times(run(queue, coaches, 2)) == [(20, 80), (100, 160)]
  expect times(run(queue, Service { ..coaches, bays: 2 }, 2)) == [(20, 80), (61, 121)]
}

test "a bus with empty seats takes whoever enters by the last second of its hold" {
  service = Service { ..coaches, seats: 100, pace: 1000, hold: 1 }
  expect run(Queue.of(pen([60, 60])), service, 1)[0]
    == Visit { first: 0, end: 80, opens: 20, leaves: 81 }
}

test "a full bus leaves a second after its last passenger enters, however quick its door" {
  expect times(run(Queue.of(pen([30, 30])), Service { ..coaches, pace: 1000 }, 1)) == [(20, 120)]
}

test "a rush in the middle of a hold sets when the bus leaves, and not its last passenger" {
  // The first of the 60 enters at 61, and they and the one behind them need 366 seconds.
  service = Service { ..coaches, seats: 100, pace: 10, hold: 3 }
  expect times(run(Queue.of(pen([1, 60, 1])), service, 1)) == [(30, 427)]
}

test "people who enter together but take different buses don't hold each other up" {
  taxis = Service { trip: 10, bays: 2, seats: 1, pace: 60, hold: 0, changeover: 0 }
  expect times(run(Queue.of(pen([120])), taxis, 2))[..2] == [(1, 2), (1, 2)]
}

test "a bus that's ready first waits for the one before it to leave" {
  service = Service { ..coaches, bays: 2, pace: 7, hold: 1 }
  expect times(run(Queue.of(pen([60, 1])), service, 2)) == [(20, 535), (90, 535)]
}

test "a visit may leave 4 hours after the report's end, and not a second later" {
  // The report ends at 60. The first taxi leaves at 16, and is free again at 14,416.
  queue = Queue.of(pen([2]))
  taxi = Service { trip: 240, bays: 1, seats: 1, pace: 60, hold: 0, changeover: 0 }
  expect times(run(queue, taxi, 1)) == [(15, 16), (14_416, 14_417)]
  expect times(run(queue, Service { ..taxi, pace: 3, changeover: 5 }, 1))
    == [(15, 35), (14_440, 14_460)]
  expect times(run(queue, Service { ..taxi, pace: 3, changeover: 6 }, 1)) == [(15, 35)]
}

test "a pen that nobody entered needs no visit" {
  expect run(Queue.of(pen([0])), coaches, 1).is_empty()
}

data Modeled { visits: List<Visit> = [], waits: List<Int> = [] }

// Follows the three steps in README.md, with a line of single people and each bus and bay apart.
fn model(queue: Queue, service: Service, fleet: Int) -> Modeled {
  var line = Deque<Int>()
  for i, state in queue.states {
    while line.size < state.arrived { line.push_back(queue.start + i) }
  }

  var buses = List.filled(fleet, queue.start), bays = List.filled(service.bays, queue.start)
  var modeled = Modeled {}
  while line.size > 0 {
    bus = buses.find_min_by(free => free) else panic("there's a bus")
    bay = bays.find_min_by(free => free) else panic("there's a bay")
    opens = max(max(buses[bus], bays[bay]) + service.changeover, line[0])

    var aboard = List<Int>()
    while aboard.size < service.seats and line.size > 0 and line[0] <= opens + service.hold * 60 {
      aboard.push(line.pop_front() else panic("someone is in line"))
    }

    var leaves = opens
    while (leaves - opens) * service.pace < aboard.size * 60 { leaves += 1 }
    for ahead, entered in aboard {
      while (leaves - entered) * service.pace < (aboard.size - ahead) * 60 { leaves += 1 }
    }

    if aboard.size < service.seats { leaves = max(leaves, opens + service.hold * 60) }
    if modeled.visits.last() is some(previous) { leaves = max(leaves, previous.leaves) }
    if leaves - queue.end() > 4 * 60 * 60 { break }

    bays[bay] = leaves
    buses[bus] = leaves + service.trip * 60
    first = modeled.waits.size
    modeled.visits.push(Visit { first, end: first + aboard.size, opens, leaves })
    modeled.waits.append(aboard.map(entered => leaves - entered))
  }

  modeled
}

type SmallFleet = Int where 1 <= it <= 6

test "a replay is that of single people, buses and bays" (
  drawn: Drawn,
  seed: u64,
  fleet: SmallFleet,
) {
  queue = Queue.of(drawn.pen())
  service = drawn_service(seed)
  expected = model(queue, service, fleet)
  visits = run(queue, service, fleet)
  expect visits == expected.visits
  expect waits_in(queue, visits) == Waits {
    people: expected.waits.size,
    total: expected.waits.sum(),
    longest: expected.waits.max() else 0,
  }
}
