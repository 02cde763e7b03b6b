import ./records { Pen }
import ./samples { bus, pen }

fn corrected(recorded: Pen) -> Correction { correct(Timeline.of(recorded)) }

fn by_minute(correction: Correction) -> List<Int> {
  totals = correction.arrived
  List.filled_by(totals.size / 60, i => totals[i * 60 + 60] - totals[i * 60])
}

test "missed people are shared out in proportion to the count" {
  correction = corrected(pen([60, 0, 30], [bus(180, 240, 100)], [240]))
  expect by_minute(correction) == [67, 0, 33, 0]
  expect correction.stretches == [Stretch { from: 0, to: 240, counted: 90, corrected: 100 }]
  expect correction.top_ups == []
}

test "each stretch has its own correction, which may be downward" {
  correction = corrected(pen([10, 0, 20, 0, 7], [bus(60, 120, 15), bus(180, 240, 12)], [240, 120]))
  expect by_minute(correction) == [15, 0, 12, 0, 7]
  expect correction.stretches.map(stretch => stretch.corrected - stretch.counted) == [5, -8]
}

test "people are moved earlier if their bus left before they were counted" {
  correction = corrected(pen([10, 30], [bus(0, 60, 25), bus(60, 180, 15)], [180]))
  expect by_minute(correction) == [25, 15, 0]
  expect correction.top_ups == [TopUp { at: 60, people: 15, is_added: false }]
}

test "after the last sighting, only the people that a bus shows to be missing are added" {
  correction = corrected(pen([10, 30], [bus(0, 60, 25), bus(60, 180, 15)]))
  expect by_minute(correction) == [25, 30, 0]
  expect correction.stretches == []
  expect correction.top_ups == [TopUp { at: 60, people: 15, is_added: true }]
}

test "a dead counter's people arrive as their bus leaves, so no queue is made up" {
  correction = corrected(pen([0], [bus(60, 120, 40)], [240]))
  expect by_minute(correction) == [0, 40, 0, 0]
  expect correction.top_ups == [TopUp { at: 120, people: 40, is_added: false }]
}

test "a sighting while a bus is loading doesn't change a count that was right" {
  expect by_minute(corrected(pen([30, 0, 20], [bus(0, 240, 50)], [120]))) == [30, 0, 20, 0]
  expect by_minute(corrected(pen([10, 0, 300], [bus(0, 180, 80)], [120]))) == [10, 0, 300]
  expect by_minute(corrected(pen([0, 0, 50], [bus(0, 180, 50)], [120]))) == [0, 0, 50]
}

test "a sighting while the last bus stands puts its load before the sighting" {
  correction = corrected(pen([90], [bus(0, 70, 50), bus(70, 300, 50)], [120]))
  expect by_minute(correction) == [100, 0, 0, 0, 0]
  expect correction.top_ups == []
}

test "a dead counter's people arrive as their bus leaves, even after a sighting while it loads" {
  correction = corrected(pen([0], [bus(0, 180, 50)], [120]))
  expect correction.stretches == [Stretch { from: 0, to: 120, counted: 0, corrected: 0 }]
  expect correction.top_ups == [TopUp { at: 180, people: 50, is_added: true }]
}

test "a bus takes the rest of its minute's people first, and only then are any added" {
  correction = corrected(pen([60, 10], [bus(0, 30, 70)]))
  expect by_minute(correction) == [70, 10]
  expect correction.top_ups
    == [TopUp { at: 30, people: 30, is_added: false }, TopUp { at: 30, people: 10, is_added: true }]
}

// All 60 might really have entered before the sighting, and README.md warns of that.
test "a sighting in the middle of a minute splits that minute's count evenly" {
  correction = corrected(pen([60], [bus(0, 30, 60)], [30]))
  expect by_minute(correction) == [90]
  expect correction.stretches == [Stretch { from: 0, to: 30, counted: 30, corrected: 60 }]
}

test "a sighting while a bus loads raises the count by the share that the counter missed" {
  // The counter saw 40 of the 50 on the bus, so the 24 before the sighting were really 30.
  correction = corrected(pen([24, 0, 16], [bus(0, 180, 50)], [120, 180]))
  expect by_minute(correction) == [30, 0, 20]
}

test "with two buses loading at a sighting, the missed share is taken once both have left" {
  correction = corrected(pen([24, 0, 16], [bus(0, 150, 20), bus(0, 180, 30)], [120, 180]))
  expect by_minute(correction) == [30, 0, 20]
}
