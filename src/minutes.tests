import ./samples { bus, pen }

test "a minute shows its count, its correction and its time without a bus" {
  expect of(Queue.of(pen([50], [bus(45, 120, 75)], [120])))[0] == Minute {
    start: 0,
    counted: 50,
    correction: 25,
    arrived: 75,
    boarded: 15,
    waiting: 60,
    seconds_without_bus: 45,
  }
}
