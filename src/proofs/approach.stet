// Proves that the approach only changes what stood at the pen.
part of queue

// Says that two queues have the same people at every second, and the same corrections.
spec fn have_the_same_people(a: Queue, b: Queue) -> Bool {
  a.start == b.start
    and a.stretches == b.stretches
    and a.top_ups == b.top_ups
    and a.states.size == b.states.size
    and every i, state in a.states { b.states[i] == State { ..state, stand: b.states[i].stand } }
}

// An approach changes nothing but what stood at the pen. A longer one never gives less time with no
// bus, and never takes away a bus that's loading.
pub proof fn approach_only_adds_time_with_no_bus(pen: Pen, shorter: Approach, longer: Approach) {
  require shorter <= longer
  claim if Queue.of(pen, shorter) returns near and Queue.of(pen, longer) returns far {
    have_the_same_people(near, far) and every i, state in near.states {
      far.states[i].stand == state.stand
        or (state.stand == :bus_waiting and far.states[i].stand == :no_bus)
    }
  }

  if Queue.of(pen, shorter) returns near
      and Queue.of(pen, longer) returns far
      and Timeline.of(pen) returns recorded
      and correction.correct(recorded) returns corrected
      and boarding.paced(pen, recorded, corrected.arrived) returns paced {
    // Both queues are made from the same three things.
    prove is_made_from(near, recorded, corrected, paced)
    prove is_made_from(far, recorded, corrected, paced)  // The longer approach is in none of them.

    // Each second's boarding follows from the one before, so the two never part.
    prove every i in 0..near.states.size { near.states[i].boarded == far.states[i].boarded } by {
      board_alike(near, far, recorded, corrected, paced, i)
    }
  }
}

proof fn board_alike(
  a: Queue,
  b: Queue,
  recorded: Timeline,
  corrected: Correction,
  paced: [Int],
  i: Int,
) {
  require is_made_from(a, recorded, corrected, paced), is_made_from(b, recorded, corrected, paced)
  require 0 <= i < a.states.size
  claim a.states[i].boarded == b.states[i].boarded

  if i > 0 { board_alike(a, b, recorded, corrected, paced, i - 1) }
}
