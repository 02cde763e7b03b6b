import ./minutes
import ./records { Bus }
import ./samples { bus, pen }

fn queue_lengths(recorded: Pen) -> List<Int> {
  minutes.of(Queue.of(recorded)).map(minute => minute.waiting)
}

test "the queue falls steadily while a bus loads" {
  expect queue_lengths(pen([90], [bus(120, 300, 60)])) == [90, 90, 70, 50, 30]
}

test "a bus takes nobody until it starts loading" {
  queue =
    Queue.of(pen([600], [Bus { arrived_at: 10, loading_at: 20, departed_at: 40, boarded: 60 }]))
  expect [20, 25, 40].map(at => queue.at(at).boarded) == [0, 15, 60]
}

test "a bus that stands before anyone comes loads nobody early" {
  queue = Queue.of(pen([0, 0, 30], [bus(0, 180, 30)]))
  expect minutes.of(queue).map(minute => (minute.correction, minute.boarded))
    == [(0, 0), (0, 0), (0, 30)]
}

test "a pen that's seen empty during loading stays empty" {
  expect queue_lengths(pen([40], [bus(60, 300, 40)], [180])) == [40, 20, 0, 0, 0]
}

test "people who are aboard at a sighting boarded steadily, and not in its last second" {
  expect queue_lengths(pen([60], [bus(0, 1800, 60)], [360]))[..7] == [50, 40, 30, 20, 10, 0, 0]
}

test "a bus goes on loading after a sighting" {
  expect queue_lengths(pen([60, 40], [bus(0, 300, 100)], [60])) == [0, 30, 20, 10, 0]
}

test "a bus takes its people from the pen, though another filled up early" {
  recorded = pen([50, 0, 0, 0, 40], [bus(0, 1800, 50), bus(300, 360, 40)], [120])
  expect queue_lengths(recorded)[3..7] == [0, 40, 0, 0]
}

test "of two buses that are loading at a sighting, the first to start fills first" {
  recorded = pen([60, 0, 0, 40], [bus(179, 300, 40), bus(0, 600, 60)], [180])
  expect queue_lengths(recorded)[..5] == [40, 20, 0, 20, 0]
}
