import ./samples { bus, pen }

test "the first to come take the first bus" {
  // One person enters each second. The first 90 leave at 180, and the next 30 at 300.
  waits = estimate(Queue.of(pen([60, 60], [bus(240, 300, 30), bus(120, 180, 90)])))
  expect waits.by_minute.map(minute => (minute.served.people, minute.served.longest))
    == [(60, 179), (60, 209), (0, 0), (0, 0), (0, 0)]
  expect waits.by_minute.map(minute => minute.served.mean()) == [150, 150, none, none, none]
  expect waits.overall == Waits { people: 120, total: 17_940, longest: 209 }
}

test "people who are still waiting have no wait yet" {
  waits = estimate(Queue.of(pen([60, 60], [bus(120, 180, 70)])))
  expect waits.by_minute.map(minute => minute.served.people) == [60, 10, 0]
  expect waits.by_minute.map(minute => minute.still_waiting) == [0, 50, 0]
  expect estimate(Queue.of(pen([5]))).overall.mean() is none
}

test "a person who is added as a bus leaves didn't wait" {
  expect estimate(Queue.of(pen([0], [bus(0, 60, 8)]))).overall == Waits { people: 8 }
}
