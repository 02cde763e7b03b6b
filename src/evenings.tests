// Tries whole generated evenings against slow, plain models.
import ./buildups { Buildup }
import ./minutes
import ./queue { Queue, State }
import ./records { Approach, Count, Pen }
import ./report
import ./samples { Crowd, Drawn, Entries, pen_of, small }
import ./waits { Waits }

test "any records give a report, whatever their order" (entries: Entries) {
  expect report.for_pen(pen_of(entries), small) == report.for_pen(pen_of(entries.reversed()), small)
}

test "the report is the same if each person has a row of their own" (drawn: Drawn) {
  pen = drawn.pen()
  counts = pen.counts.flat_map(
    count => List.filled(count.people, Count { ..count, people: 1 })
      + [Count { ..count, people: 0 }]
  )
  expect report.for_pen(Pen { ..pen, counts }, small) == report.for_pen(pen, small)
}

test "the corrections that are listed account for every change to the count" (drawn: Drawn) {
  pen = drawn.pen()
  queue = Queue.of(pen)
  scaled = queue.stretches.sum(stretch => stretch.corrected - stretch.counted)
  added = queue.top_ups.filter(top_up => top_up.is_added).sum(top_up => top_up.people)
  expect pen.counts.sum(count => count.people) + scaled + added == queue.last().arrived

  // Within a stretch, people only arrive when some were counted, or when a correction is listed.
  for i in 1..queue.states.size {
    at = queue.start + i
    if queue.states[i].arrived > queue.states[i - 1].arrived {
      expect queue.states[i].counted > queue.states[i - 1].counted
        or queue.top_ups.any(top_up => top_up.at == at)
        or queue.stretches.any(stretch => stretch.to == at and stretch.counted == 0)
    }
  }
}

test "with no sighting, a minute is only raised if its buses took more than had come" (
  drawn: Drawn,
) {
  pen = Pen { ..drawn.pen(), seen_empty: [] }
  var arrived = 0
  for minute in minutes.of(Queue.of(pen)) {
    left = pen.buses.filter(bus => bus.departed_at <= minute.start + 60).sum(bus => bus.boarded)
    expect minute.arrived == max(minute.counted, left - arrived)
    arrived += minute.arrived
  }
}

test "waits are those of a line of single people" (drawn: Drawn) {
  pen = drawn.pen()
  queue = Queue.of(pen)
  var line = Deque<Int>()
  for i, state in queue.states {
    while line.size < state.arrived { line.push_back(queue.start + i) }
  }

  var expected = List.filled(minutes.of(queue).size, Waits {})
  for bus in pen.buses.sorted_by(each_bus => each_bus.departed_at) {
    for _ in 0..bus.boarded {
      entered = line.pop_front() else panic("a bus took someone who never came")
      expect entered <= bus.departed_at
      edit minute = expected[(entered - 1 - queue.start) / 60]
      minute.people += 1
      minute.total += bus.departed_at - entered
      minute.longest = max(minute.longest, bus.departed_at - entered)
    }
  }

  expect waits.estimate(queue).by_minute.map(minute => minute.served) == expected
  expect line.size == queue.last().waiting()
}

test "a second is in a buildup just if it's in a whole minute of long queue" (drawn: Drawn) {
  queue = Queue.of(drawn.pen())
  var expected = List.filled(queue.states.size, false)
  for first in 0..queue.states.size - 59 {
    if queue.states[first..first + 60].all(state => state.arrived - state.boarded >= 5) {
      for i in first..first + 60 { expected[i] = true }
    }
  }

  found = buildups.find(queue, small)
  expect List.filled_by(
    expected.size,
    i => found.any(each => each.from < queue.start + i <= each.to),
  ) == expected
  for i in 1..found.size { expect found[i - 1].to < found[i].from }
}

test "a longer approach only turns a bus that isn't loading into no bus" (
  drawn: Drawn,
  a: Approach,
  b: Approach,
) {
  pen = drawn.pen()
  shorter = Queue.of(pen, min(a, b))
  longer = Queue.of(pen, max(a, b))
  expect longer.start == shorter.start and longer.states.size == shorter.states.size
  expect longer.stretches == shorter.stretches and longer.top_ups == shorter.top_ups
  for i, state in shorter.states {
    expect longer.states[i] == state
      or (state.stand == :bus_waiting and longer.states[i] == State { ..state, stand: :no_bus })
  }
}

// A minute of a real evening: some people come, and a bus may stand from then for a few minutes.
type Stay = Int where 1 <= it <= 4
data TrueMinute { people: Crowd, bus: Stay? }
type Evening = List<TrueMinute> where 1 <= it.size <= 12

// Returns faultless records of an evening, and the true queue at the end of each minute. Buses have
// 30 seats and fill in the order that they came, and the steward notes every empty pen.
fn play(evening: [TrueMinute]) -> (Pen, List<Int>) {
  var pen = Pen { name: "North" }, waiting = 0, lengths = List<Int>()
  for i, minute in evening {
    now = i * 60
    pen.counts.push(Count { minute: now, people: minute.people })
    waiting += minute.people
    if minute.bus is some(stay) {
      pen.buses.push(samples.bus(now, min(i + stay, evening.size) * 60, 0))
    }

    for edit bus in pen.buses {
      boarding = if bus.departed_at > now { min(waiting, 30 - bus.boarded) } else { 0 }
      bus.boarded += boarding
      waiting -= boarding
    }

    if waiting == 0 { pen.seen_empty.push(now + 60) }
    lengths.push(waiting)
  }

  (pen, lengths)
}

test "a faultless counter is never corrected, and gives the true queue" (evening: Evening) {
  (pen, lengths) = play(evening)
  queue = Queue.of(pen)
  expect queue.states.all(state => state.arrived == state.counted)
  for i, minute in minutes.of(queue) {
    is_loading =
      pen.buses.any(bus => bus.arrived_at <= minute.start and minute.start + 60 < bus.departed_at)
    if not is_loading { expect minute.waiting == lengths[i] }
  }
}

test "a counter that misses a steady fifth of the people gives the true queue" {
  buses = List.filled_by(6, i => samples.bus(i * 180 + 120, i * 180 + 240, 50))
  faultless = Queue.of(samples.pen([20, 85, 110, 60, 0, 25], buses, [1200]))
  faulty = Queue.of(samples.pen([16, 68, 88, 48, 0, 20], buses, [1200]))
  expect minutes.of(faulty).map(minute => minute.waiting)
    == minutes.of(faultless).map(minute => minute.waiting)
}

test "a bus's load boards while it's loading, unless the pen has nobody left" (drawn: Drawn) {
  pen = drawn.pen()
  queue = Queue.of(pen)
  for bus in pen.buses {
    before = queue.at(min(bus.loading_at, bus.departed_at - 1))
    after = queue.at(bus.departed_at)
    expect after.boarded - before.boarded >= bus.boarded or after.waiting() == 0
  }
}

test "the pace of boarding is steady from one record to the next" (drawn: Drawn) {
  pen = drawn.pen()
  queue = Queue.of(pen)
  for at in queue.start + 1..queue.end() {
    [before, now, after] = [queue.at(at - 1), queue.at(at), queue.at(at + 1)]
    if before.waiting() == 0 or now.waiting() == 0 { continue }
    if pen.buses.any(
      bus => at == min(bus.loading_at, bus.departed_at - 1) or at == bus.departed_at
    ) {
      continue
    }

    // Whole people make each bus's pace vary by one, and it may drop as the pen empties.
    rounding = pen.buses.count(bus => bus.loading_at < at < bus.departed_at)
    change = (after.boarded - now.boarded) - (now.boarded - before.boarded)
    expect change <= rounding and (change >= -rounding or after.waiting() == 0)
  }
}
