// The reconstructed queue at one pen.
part proofs/approach

import ./boarding
import ./clock { Time }
import ./correction { Correction, Stretch, TopUp }
import ./records { Approach, Pen }
import ./timeline { Stand, Tick, Timeline }

// The running totals at one instant, and what stood at the pen during the second before it.
pub data State { counted: Int, arrived: Int, boarded: Int, departed: Int, stand: Stand }

pub fn State.waiting(self) -> Int { @arrived - @boarded }

// There's a state for each second from `start`, for a whole number of minutes, and at both ends.
pub type Queue {
  pub readonly start: Time,
  pub readonly states: List<State>,
  pub readonly stretches: List<Stretch>,
  pub readonly top_ups: List<TopUp>,
}
  claim @start % 60 == 0 and @states.size % 60 == 1
  claim @states[0].counted == 0 and @states[0].arrived == 0

  // The queue is never negative, and nobody leaves without boarding.
  claim every state in @states { 0 <= state.departed <= state.boarded <= state.arrived }
  claim every early in 0..@states.size {
    every late in early..@states.size { precedes(@states[early], @states[late]) }
  }

  // The count plus the corrections that are listed is the arrivals.
  claim @states[@states.size - 1].counted + correction.listed_change(@stretches, @top_ups)
    == @states[@states.size - 1].arrived

  // Nor is the count changed in any other way, at any second.
  claim correction.explains(@stretches, @top_ups, correction.Totals {
    start: @start,
    counted: @states.map(state => state.counted),
    arrived: @states.map(state => state.arrived),
  })

pub spec fn precedes(early: State, late: State) -> Bool {
  early.arrived <= late.arrived
    and early.boarded <= late.boarded
    and early.departed <= late.departed
}

// Says that a state agrees with all that the records say of that instant.
pub spec fn is_true_to(state: State, pen: Pen, approach: Approach, at: Time) -> Bool {
  state.counted == timeline.counted_before(pen, at)
    and state.departed == timeline.left_by(pen, at)
    and state.boarded <= timeline.room_by(pen, at)
    and (state.stand == :no_bus) == (every bus in pen.buses {
      (at <= bus.arrived_at + approach and at <= bus.loading_at) or bus.departed_at < at
    })
    and (state.stand == :bus_loading)
      == (any bus in pen.buses { bus.loading_at < at <= bus.departed_at })
    and (state.arrived == state.boarded or not pen.seen_empty.any(seen => seen == at))
}

// Says that the counter contradicts no bus and no steward at this instant. It has counted everyone
// who has left, and if the pen was seen empty, no more than the buses could have taken in.
pub spec fn count_fits_at(pen: Pen, at: Time) -> Bool {
  counted = timeline.counted_before(pen, at)
  left = timeline.left_by(pen, at)
  room = timeline.room_by(pen, at)
  left <= counted and (counted <= room or not pen.seen_empty.any(seen => seen == at))
}

// The buses keep to their pace, unless they run out of people. At a sighting, everyone has boarded.
fn boarded_by(tick: Tick, paced: Int, arrived: Int, boarded_before: Int) -> Int {
  if tick.is_seen_empty { arrived } else { max(boarded_before, min(paced, arrived)) }
}

spec fn follows(state: State, tick: Tick, arrived: Int) -> Bool {
  state.counted == tick.counted
    and state.departed == tick.departed
    and state.arrived == arrived
    and tick.departed <= state.boarded <= min(tick.boardable, arrived)
    and (state.boarded == arrived or not tick.is_seen_empty)
}

// Says that these three settle all of a queue's people. None of them is given the approach.
spec fn is_made_from(
  queue: Queue,
  recorded: Timeline,
  corrected: Correction,
  paced: [Int],
) -> Bool {
  states = queue.states
  queue.start == recorded.start
    and queue.stretches == corrected.stretches
    and queue.top_ups == corrected.top_ups
    and states.size == recorded.ticks.size == corrected.arrived.size == paced.size
    and (every i, state in states { follows(state, recorded.ticks[i], corrected.arrived[i]) })
    and every i in 1..states.size {
      states[i].boarded
        == boarded_by(recorded.ticks[i], paced[i], corrected.arrived[i], states[i - 1].boarded)
    }
}

pub fn Queue.of(pen: Pen, approach: Approach = 0) -> Queue {
  claim every i, state in result.states { is_true_to(state, pen, approach, result.start + i) }

  // No record is left out.
  claim result.last().counted == pen.counts.sum(count => count.people)
  claim result.last().boarded == pen.buses.sum(bus => bus.boarded)
  claim result.last().departed == result.last().boarded
  claim every at in pen.seen_empty { 0 <= at - result.start < result.states.size }

  // A count that already fits is left alone.
  claim if every i in 0..result.states.size { count_fits_at(pen, result.start + i) } {
    result.top_ups.is_empty() and every state in result.states { state.arrived == state.counted }
  }

  // Each stretch ends at the next sighting, and they go on until the last.
  claim every stretch in result.stretches {
    pen.seen_empty.any(seen => seen == stretch.to)
      and every seen in pen.seen_empty { seen <= stretch.from or stretch.to <= seen }
  }

  claim every seen in pen.seen_empty {
    seen <= correction.checked_until(result.start, result.stretches)
  }

  // No more people are added or moved earlier than a bus needs, so it leaves none of them behind.
  claim every top_up in result.top_ups {
    i = top_up.at - result.start
    0 < i < result.states.size and result.states[i].arrived == result.states[i].departed
  }

  // Adding people never makes a queue: all who came by the end of that minute have left by then.
  claim every top_up in result.top_ups {
    end_index = correction.minute_end_index(top_up.at - result.start)
    if top_up.is_added {
      result.states[end_index].arrived == result.states[end_index].departed
    }
  }

  // The approach has no part in who arrives or boards.
  claim {
    recorded = Timeline.of(pen)
    corrected = correction.correct(recorded)
    is_made_from(result, recorded, corrected, boarding.paced(pen, recorded, corrected.arrived))
  }

  recorded = Timeline.of(pen)
  prove every seen in pen.seen_empty { recorded.ticks[seen - recorded.start].is_seen_empty }

  corrected = correction.correct(recorded)
  paced = boarding.paced(pen, recorded, corrected.arrived)
  var states = List<State>(), boarded = 0
  for i, tick in recorded.ticks {
    invariant states.size == i and boarded == if i == 0 { 0 } else { states[i - 1].boarded }
    invariant every j in 0..i { follows(states[j], recorded.ticks[j], corrected.arrived[j]) }
    invariant every j in 1..i {
      states[j].boarded
        == boarded_by(recorded.ticks[j], paced[j], corrected.arrived[j], states[j - 1].boarded)
    }

    invariant every early in 0..i {
      every late in early..i { states[early].boarded <= states[late].boarded }
    }

    arrived = corrected.arrived[i]
    boarded = boarded_by(tick, paced[i], arrived, boarded)
    states.push(State {
      counted: tick.counted,
      arrived,
      boarded,
      departed: tick.departed,
      stand: timeline.stand_before(pen.buses, approach, recorded.start + i),
    })
  }

  Queue {
    start: recorded.start,
    states,
    stretches: corrected.stretches,
    top_ups: corrected.top_ups,
  }
}

pub fn Queue.last(self) -> State { @states[@states.size - 1] }

pub fn Queue.end(self) -> Time { @start + @states.size - 1 }

pub fn Queue.at(self, time: Time) -> State { @states[time - @start] }

// Returns a state for each second from one time to another, as it was at that second's end.
pub fn Queue.between(self, from: Time, to: Time) -> [State] {
  @states[from - @start + 1..to - @start + 1]
}

// The longest queue of the evening, and when it was first that long.
pub data Peak { at: Time, people: Int }

pub fn Queue.peak(self) -> Peak {
  i = @states.find_min_by(state => -state.waiting()) else panic("a queue has a first state")
  Peak { at: @start + i, people: @states[i].waiting() }
}
