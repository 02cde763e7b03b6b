// Finds the long buildups in a queue, and says what caused each.
import ./clock { Time }
import ./numbers { Positive }
import ./queue { Queue, State }
import ./records { Approach, Pen }
import ./timeline { Stand }

// A buildup is long if at least this many people were waiting, for at least this long.
pub data Threshold { people: Positive, minutes: Positive }

// `from` and `to` are the times that the report prints. `longest` is its longest queue.
pub data Buildup { from: Time, to: Time, longest: Int, cause: Cause }

// Says that the queue was long for each second from `from` to `to`, and for none next to those, and
// that this lasted long enough.
spec fn is_long_buildup(queue: Queue, threshold: Threshold, from: Time, to: Time) -> Bool {
  states = queue.states
  from_index = from - queue.start
  to_index = to - queue.start
  0 <= from_index
    and to_index < states.size
    and to - from >= threshold.minutes * 60
    and (every i in from_index + 1..to_index + 1 { in_pen(states[i]) >= threshold.people })
    and in_pen(states[from_index]) < threshold.people
    and (to_index + 1 == states.size or in_pen(states[to_index + 1]) < threshold.people)
}

spec fn in_pen(state: State) -> Int { state.arrived - state.boarded }

// Says that a buildup's cause and its longest queue come from just the seconds between its times.
spec fn is_judged_fairly(buildup: Buildup, queue: Queue) -> Bool {
  first_index = buildup.from - queue.start + 1
  end_index = buildup.to - queue.start + 1
  0 < first_index < end_index <= queue.states.size
    and is_cause_of(buildup.cause, queue.states[first_index..end_index])
    and (every state in queue.states[first_index..end_index] { in_pen(state) <= buildup.longest })
    and any state in queue.states[first_index..end_index] { in_pen(state) == buildup.longest }
}

fn judge(queue: Queue, from: Time, to: Time) -> Buildup {
  require queue.start <= from < to
  claim result.from == from and result.to == to and is_judged_fairly(result, queue)

  seconds = queue.between(from, to)
  longest = seconds.map(state => state.waiting()).max() else panic("a buildup isn't empty")
  Buildup { from, to, longest, cause: cause(seconds) }
}

pub fn find(queue: Queue, threshold: Threshold) -> List<Buildup> {
  claim every buildup in result {
    is_long_buildup(queue, threshold, buildup.from, buildup.to) and is_judged_fairly(buildup, queue)
  }

  // None is left out, and none is listed twice.
  claim every from in queue.start..queue.start + queue.states.size {
    every to in from..queue.start + queue.states.size {
      if is_long_buildup(queue, threshold, from, to) {
        any buildup in result { buildup.from == from and buildup.to == to }
      }
    }
  }

  claim every i in 1..result.size { result[i - 1].to < result[i].from }

  var found = List<Buildup>(), first_index = 0
  for i in 0..queue.states.size + 1 {
    invariant 0 <= first_index <= i and (first_index == 0) == (i == 0)
    invariant every j in first_index..i {
      j < queue.states.size and in_pen(queue.states[j]) >= threshold.people
    }

    invariant if 0 < first_index <= queue.states.size {
      in_pen(queue.states[first_index - 1]) < threshold.people
    }

    invariant every buildup in found { buildup.to < queue.start + first_index - 1 }

    // Every buildup that began before this run of long queue has been found.
    invariant every from in queue.start..queue.start + first_index - 1 {
      every to in from..queue.start + queue.states.size {
        if is_long_buildup(queue, threshold, from, to) {
          any buildup in found { buildup.from == from and buildup.to == to }
        }
      }
    }

    if i < queue.states.size and queue.states[i].waiting() >= threshold.people { continue }
    if (i - first_index) / 60 >= threshold.minutes {
      found.push(judge(queue, queue.start + first_index - 1, queue.start + i - 1))
    }

    first_index = i + 1
  }

  found
}

// The delay in these seconds, in person-seconds, while `stand` was what stood at the pen.
fn delay(seconds: [State], stand: Stand) -> Int {
  seconds.sum(state => if state.stand == stand { state.waiting() } else { 0 })
}

pub table Cause        | words: Str {
  missing_buses        | "missing buses"
  mostly_missing_buses | "mostly missing buses"
  both_equally         | "missing buses and slow boarding equally"
  mostly_slow_boarding | "mostly slow boarding"
  slow_boarding        | "slow boarding"
}

// What one second's delay is blamed on.
pub table blame(stand: Stand) -> Cause {
  :no_bus                      => :missing_buses
  :bus_waiting or :bus_loading => :slow_boarding
}

claim every stand: Stand { (blame(stand) == :missing_buses) == (stand == :no_bus) }

// A buildup's cause is whichever is blamed for more of its delay. A bus that stood for even a
// second rules out blaming it all on missing buses. Just one cause fits any seconds.
spec fn is_cause_of(cause: Cause, seconds: [State]) -> Bool {
  never_a_bus = every state in seconds { state.stand == :no_bus }
  always_a_bus = every state in seconds { state.stand != :no_bus }
  is_mixed = not never_a_bus and not always_a_bus
  without_bus = seconds.sum(state => if state.stand == :no_bus { in_pen(state) } else { 0 })
  with_bus = seconds.sum(state => if state.stand == :no_bus { 0 } else { in_pen(state) })
  match cause {
    :missing_buses => never_a_bus
    :mostly_missing_buses => is_mixed and without_bus > with_bus
    :both_equally => is_mixed and without_bus == with_bus
    :mostly_slow_boarding => is_mixed and without_bus < with_bus
    :slow_boarding => always_a_bus
  }
}

pub fn cause(seconds: [State]) -> Cause {
  require seconds.size > 0
  claim is_cause_of(result, seconds)

  if seconds.all(state => state.stand == :no_bus) { return :missing_buses }
  if seconds.all(state => state.stand != :no_bus) { return :slow_boarding }

  without_bus = delay(seconds, :no_bus)
  with_bus = seconds.sum(state => if state.stand == :no_bus { 0 } else { state.waiting() })
  if without_bus == with_bus { return :both_equally }
  if without_bus > with_bus { :mostly_missing_buses } else { :mostly_slow_boarding }
}

// The part of a buildup's delay that fell while `stand` was what stood at the pen.
pub data Share { stand: Stand, seconds: Int, person_minutes: Int, percent: Int }

// Leaves out whatever never stood at the pen. Each share is rounded by itself.
pub fn Buildup.shares(self, queue: Queue) -> List<Share> {
  seconds = queue.between(@from, @to)
  total = seconds.sum(state => state.waiting())
  var shares = List<Share>()
  for stand in Stand.all {
    part = delay(seconds, stand)
    if part == 0 { continue }
    shares.push(Share {
      stand,
      seconds: seconds.count(state => state.stand == stand),
      person_minutes: (part + 30) / 60,
      percent: part.mul_div(100, total, :half_up) else panic("people wait in a buildup"),
    })
  }

  shares
}

pub fn Buildup.arrivals_per_minute(self, queue: Queue) -> Int {
  arrived = queue.at(@to).arrived - queue.at(@from).arrived
  arrived.mul_div(60, @to - @from, :half_up) else panic("a buildup lasts a minute or more")
}

// Counts only the time when a bus was loading, and is none if there was no such time.
pub fn Buildup.boardings_per_minute(self, queue: Queue) -> Int? {
  var boarded = 0, seconds = 0
  for time in @from + 1..=@to {
    if queue.at(time).stand != :bus_loading { continue }
    boarded += queue.at(time).boarded - queue.at(time - 1).boarded
    seconds += 1
  }

  boarded.mul_div(60, seconds, :half_up)
}

// Returns the people whom visits of no length took during the buildup, if they're a reason to doubt
// its time with no bus. It's none if they took nobody, or if there was no such time.
pub fn Buildup.taken_in_no_time(self, queue: Queue, pen: Pen, approach: Approach) -> Int? {
  // `to` is the last second of long queue, so a bus that ends the buildup leaves a second later.
  taken = pen.buses
    .filter(bus => bus.is_visit_of_no_length(approach) and @from < bus.departed_at <= @to + 1)
    .sum(bus => bus.boarded)
  is_in_doubt = taken > 0 and queue.between(@from, @to).any(state => state.stand == :no_bus)
  if is_in_doubt { taken } else { none }
}

pub fn Buildup.outlasts_the_records(self, queue: Queue) -> Bool { @to == queue.end() }

// Says that between these times no bus loaded, and none was there once its approach was over.
spec fn no_bus_stood(pen: Pen, approach: Approach, from: Time, to: Time) -> Bool {
  every bus in pen.buses {
    min(bus.departed_at, to) <= max(bus.loading_at, from)
      and min(bus.departed_at, to) <= max(bus.arrived_at + approach, from)
  }
}

// Nobody is told that buses were missing, and nothing else, if the bus records have one standing
// for even a second between the printed times. Nor is boarding blamed at all if they have none.
pub proof fn blame_agrees_with_the_bus_records(pen: Pen, approach: Approach, threshold: Threshold) {
  claim if Queue.of(pen, approach) returns queue and find(queue, threshold) returns found {
    every buildup in found {
      (buildup.cause == :missing_buses) == no_bus_stood(pen, approach, buildup.from, buildup.to)
    }
  }

  if Queue.of(pen, approach) returns queue and find(queue, threshold) returns found {
    prove every buildup in found {
      (buildup.cause == :missing_buses) == no_bus_stood(pen, approach, buildup.from, buildup.to)
    } by {
      blame_agrees(pen, approach, queue, buildup)
    }
  }
}

proof fn blame_agrees(pen: Pen, approach: Approach, rebuilt: Queue, buildup: Buildup) {
  require every i, state in rebuilt.states {
    queue.is_true_to(state, pen, approach, rebuilt.start + i)
  }

  require is_judged_fairly(buildup, rebuilt)
  claim (buildup.cause == :missing_buses) == no_bus_stood(pen, approach, buildup.from, buildup.to)

  seconds = rebuilt.states[buildup.from - rebuilt.start + 1..buildup.to - rebuilt.start + 1]
  prove every bus in pen.buses {
    arrival = max(bus.reaches_pen(approach), buildup.from)
    if arrival < min(bus.departed_at, buildup.to) {
      seconds[arrival - buildup.from].stand != :no_bus
    }
  }
}
