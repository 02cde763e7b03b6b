import ./records { Bus, Headcount, Pen }
import ./samples { bus, pen, usual }

fn causes(recorded: Pen) -> List<Cause> {
  find(Queue.of(recorded), usual).map(buildup => buildup.cause)
}

test "a buildup has to be both large and long" {
  // The twentieth person has entered by second 59.
  expect find(Queue.of(pen([20], [bus(359, 359, 20)])), usual)
    == [Buildup { from: 58, to: 358, longest: 20, cause: :missing_buses }]
  expect find(Queue.of(pen([20], [bus(358, 358, 20)])), usual) == []
  expect find(Queue.of(pen([19], [bus(900, 900, 19)])), usual) == []
}

test "a buildup that never clears lasts until the records end" {
  expect find(Queue.of(pen([20, 0, 0, 0, 0, 0])), usual)
    == [Buildup { from: 58, to: 360, longest: 20, cause: :missing_buses }]
}

test "each buildup has its own cause" {
  counts: List<Headcount> = [60, 0, 0, 0, 0, 0, 0, 0, 0, 0, 60]
  expect causes(pen(counts, [bus(500, 500, 60), bus(600, 1500, 60)]))
    == [:missing_buses, :slow_boarding]
}

test "a bus that stands without loading isn't a missing bus" {
  expect causes(pen([60], [Bus { arrived_at: 0, loading_at: 600, departed_at: 630, boarded: 60 }]))
    == [:slow_boarding]
}

test "one bus at the pen is enough, whichever others come and go" {
  expect causes(pen([90], [bus(0, 900, 30), bus(100, 130, 10), bus(900, 960, 50)]))
    == [:slow_boarding]
}

test "a mixed buildup goes to the cause with more of the delay" {
  expect causes(pen([60], [bus(600, 660, 60)])) == [:mostly_missing_buses]
  expect causes(pen([60], [bus(60, 900, 60)])) == [:mostly_slow_boarding]

  without_bus = State { counted: 30, arrived: 30, boarded: 0, departed: 0, stand: :no_bus }
  expect cause([without_bus, State { ..without_bus, stand: :bus_waiting }]) == :both_equally
}

test "the pace of boarding leaves out the time when no bus was loading" {
  queue = Queue.of(pen([100], [bus(600, 720, 60)]))
  expect find(queue, usual)[0].boardings_per_minute(queue) == 30
}
