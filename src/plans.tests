import ./samples { Drawn, coaches, drawn_service, pen }

fn outcome_for(queue: Queue, service: Service, hire: Hire) -> Outcome {
  outcome(queue, Plan { name: "a plan", hire, service })
}

test "a wait of exactly the target meets it, and a second more doesn't" {
  queue = Queue.of(pen([60, 60]))
  exact = outcome_for(queue, Service { ..coaches, changeover: 0 }, :target(11))
  expect exact.fleet == 1 and exact.verdict == :met and exact.served.longest == 660
  expect outcome_for(queue, Service { ..coaches, changeover: 1 }, :target(11)).fleet == 2
}

test "a target is met by the smallest fleet, even if every larger one misses it" {
  queue = Queue.of(pen([10, 10, 60]))
  service = Service { trip: 1, bays: 2, seats: 60, pace: 60, hold: 0, changeover: 60 }
  fleets: List<Fleet> = [2, 3, 4, 200]
  expect fleets.map(fleet => outcome_for(queue, service, :buses(fleet)).served.longest)
    == [181, 109, 126, 126]

  found = outcome_for(queue, service, :target(2))
  expect found.fleet == 3 and found.verdict == :met
}

test "200 buses can meet a target, and one person more misses it" {
  taxis = Service { trip: 240, bays: 20, seats: 1, pace: 60, hold: 0, changeover: 0 }
  expect outcome_for(Queue.of(pen([200])), taxis, :target(5))
    is Outcome { fleet: 200, verdict: some(:met), .. }
  expect outcome_for(Queue.of(pen([201])), taxis, :target(5))
    is Outcome { fleet: 200, verdict: some(:missed), .. }
}

test "a target is missed while anyone is left, however soon the others went" {
  // One taxi takes the first person at once, and is back too late for the second.
  queue = Queue.of(pen([2]))
  taxi = Service { trip: 240, bays: 1, seats: 1, pace: 1, hold: 0, changeover: 0 }
  expect outcome_for(queue, taxi, :buses(1)).still_waiting == 1
  expect outcome_for(queue, taxi, :target(240)).fleet == 2
}

test "one bus meets any target at a pen that nobody entered" {
  expect outcome_for(Queue.of(pen([0])), coaches, :target(1))
    == Outcome { fleet: 1, verdict: :met, visits: 0, served: Waits {}, still_waiting: 0 }
}

type ShortTarget = Int where 1 <= it <= 20

test "a target shows the first fleet whose own figures meet it, or else 200" (
  drawn: Drawn,
  seed: u64,
  target: ShortTarget,
) {
  queue = Queue.of(drawn.pen())
  service = drawn_service(seed)
  found = outcome_for(queue, service, :target(target))
  expect found.verdict == :met or (found.verdict == :missed and found.fleet == 200)
  for fleet in 1..=found.fleet {
    given = outcome_for(queue, service, :buses(fleet))
    expect (given.still_waiting == 0 and given.served.longest <= target * 60)
      == (fleet == found.fleet and found.verdict == :met)
    if fleet == found.fleet { expect given == Outcome { ..found, verdict: none } }
  }
}
