// Finds the long buildups in a queue, and says what caused each.
import ./queue { Queue, State }
import ./timeline { Stand }

pub type Positive = Int where it >= 1

// A buildup is long if at least this many people were waiting, for at least this long.
pub data Threshold { people: Positive, minutes: Positive }

// The seconds that end at the queue's states `first` to `last`.
pub data Buildup { first: Int, last: Int }

pub fn Buildup.seconds(self, queue: Queue) -> [State] { queue.states[@first..@last + 1] }

pub fn find(queue: Queue, threshold: Threshold) -> List<Buildup> {
  var found = List<Buildup>(), first = 0
  for i in 0..=queue.states.size {
    if i < queue.states.size and queue.states[i].waiting() >= threshold.people { continue }
    if (i - first) / 60 >= threshold.minutes { found.push(Buildup { first, last: i - 1 }) }
    first = i + 1
  }

  found
}

// The delay in these seconds, in person-seconds, while `stand` was what stood at the pen.
pub fn delay(seconds: [State], stand: Stand) -> Int {
  seconds.sum(state => if state.stand == stand { state.waiting() } else { 0 })
}

pub table Cause        | words: Str {
  missing_buses        | "missing buses"
  mostly_missing_buses | "mostly missing buses"
  both_equally         | "missing buses and slow boarding equally"
  mostly_slow_boarding | "mostly slow boarding"
  slow_boarding        | "slow boarding"
}

// What one second's delay is blamed on.
pub table blame(stand: Stand) -> Cause {
  :no_bus                      => :missing_buses
  :bus_waiting or :bus_loading => :slow_boarding
}

claim every stand: Stand { (blame(stand) == :missing_buses) == (stand == :no_bus) }

// A buildup's cause is whichever is blamed for more of its delay.
pub fn cause(seconds: [State]) -> Cause {
  require seconds.size > 0

  // A bus that stood for even a second rules out blaming it all on missing buses.
  claim (result == :missing_buses) == every state in seconds { state.stand == :no_bus }
  claim (result == :slow_boarding) == every state in seconds { state.stand != :no_bus }
  claim if result == :mostly_missing_buses {
    seconds.sum(state => if state.stand == :no_bus { state.waiting() } else { 0 })
      > seconds.sum(state => if state.stand == :no_bus { 0 } else { state.waiting() })
  }

  if seconds.all(state => state.stand == :no_bus) { return :missing_buses }
  if seconds.all(state => state.stand != :no_bus) { return :slow_boarding }

  without_bus = delay(seconds, :no_bus)
  with_bus = seconds.sum(state => if state.stand == :no_bus { 0 } else { state.waiting() })
  if without_bus == with_bus { return :both_equally }
  if without_bus > with_bus { :mostly_missing_buses } else { :mostly_slow_boarding }
}

pub fn Buildup.arrivals_per_minute(self, queue: Queue) -> Int {
  arrived = queue.states[@last].arrived - queue.states[@first - 1].arrived
  arrived.mul_div(60, @last - @first + 1, :half_up) else panic("a buildup lasts a minute or more")
}

// Counts only the time when a bus was loading, and is none if there was no such time.
pub fn Buildup.boardings_per_minute(self, queue: Queue) -> Int? {
  var boarded = 0, seconds = 0
  for i in @first..=@last {
    if queue.states[i].stand != :bus_loading { continue }
    boarded += queue.states[i].boarded - queue.states[i - 1].boarded
    seconds += 1
  }

  boarded.mul_div(60, seconds, :half_up)
}
