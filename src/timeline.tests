import ./records { Count }
import ./samples { bus, pen }

test "a minute's count is spread over that minute" {
  timeline = Timeline.of(pen([120, 1]))
  expect timeline.ticks.size == 121
  expect [0, 1, 30, 60, 89, 90, 120].map(i => timeline.ticks[i].counted)
    == [0, 2, 60, 120, 120, 121, 121]
}

test "a bus waits, loads and leaves" {
  recorded = pen([0], [Bus { arrived_at: 10, loading_at: 20, departed_at: 40, boarded: 60 }])
  ticks = Timeline.of(recorded).ticks
  expect [10, 11, 20, 21, 40, 41].map(at => stand_before(recorded.buses, 0, at))
    == [:no_bus, :bus_waiting, :bus_waiting, :bus_loading, :bus_loading, :no_bus]
  expect [20, 25, 40].map(i => (ticks[i].departed, ticks[i].boardable))
    == [(0, 0), (0, 60), (60, 60)]
  expect [20, 25, 50].map(i => ticks[i].loading_ends_at) == [20, 40, 50]
}

test "a bus is on the road until its approach is over" {
  buses = [Bus { arrived_at: 10, loading_at: 200, departed_at: 240, boarded: 60 }]
  expect [11, 100, 101, 200, 201, 240, 241].map(at => stand_before(buses, 90, at))
    == [:no_bus, :no_bus, :bus_waiting, :bus_waiting, :bus_loading, :bus_loading, :no_bus]
}

test "a bus that has begun to load is at the pen, though its approach isn't over" {
  buses = [Bus { arrived_at: 10, loading_at: 20, departed_at: 40, boarded: 60 }]
  expect [20, 21, 40, 41].map(at => stand_before(buses, each(10, 11, 30, 600), at))
    == [:no_bus, :bus_loading, :bus_loading, :no_bus]
}

test "the timeline takes whole minutes, and starts before the first departure" {
  timeline = Timeline.of(pen([5], [bus(0, 0, 3)], [61]))
  expect timeline.start == -60 and timeline.ticks.size == 181
  expect timeline.ticks[59].departed == 0 and timeline.ticks[60].departed == 3
  expect timeline.ticks.find_where(tick => tick.is_seen_empty) == 121
}

test "rows for the same minute add up before they're spread over it" {
  turnstiles = Pen { name: "North", counts: List.filled(60, Count { minute: 0, people: 1 }) }
  ticks = Timeline.of(turnstiles).ticks
  expect [1, 20, 30, 60].map(i => ticks[i].counted) == [1, 20, 30, 60]
}
