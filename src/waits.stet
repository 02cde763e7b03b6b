// Matches arrivals to departures, first in first out. A wait lasts until the person's bus leaves.
import ./queue { Queue, State }

// People who entered in the same second and left in the same second, with `ahead` people before
// them in line. `entered` and `left` are positions in the queue's states.
data Group { ahead: Int, people: Int, entered: Int, left: Int }

// Says that whoever was nth to enter was nth to leave, for each person in a group.
spec fn keeps_its_place(group: Group, states: [State]) -> Bool {
  group.people > 0
    and 0 < group.entered < states.size
    and 0 < group.left < states.size
    and states[group.entered - 1].arrived <= group.ahead
    and group.ahead + group.people <= states[group.entered].arrived
    and states[group.left - 1].departed <= group.ahead
    and group.ahead + group.people <= states[group.left].departed
}

fn match_in_order(queue: Queue) -> List<Group> {
  claim terminates
  claim every group in result { keeps_its_place(group, queue.states) }

  // Everyone who left is matched exactly once.
  claim every i, group in result { group.ahead == result[..i].sum(earlier => earlier.people) }
  claim result.sum(group => group.people) == queue.last().departed

  // Nobody leaves before arriving, and nobody is overtaken.
  claim every group in result { group.entered <= group.left }
  claim every i in 1..result.size {
    result[i - 1].entered <= result[i].entered and result[i - 1].left <= result[i].left
  }

  states = queue.states
  var groups = List<Group>(), matched = 0, entered = 1, left = 1
  while matched < queue.last().departed {
    invariant 0 < entered <= states.size and 0 < left <= states.size
    decreases queue.last().departed - matched + 2 * states.size - entered - left

    if states[entered].arrived <= matched {
      entered += 1
    } else if states[left].departed <= matched {
      left += 1
    } else {
      people = min(states[entered].arrived, states[left].departed) - matched
      groups.push(Group { ahead: matched, people, entered, left })
      matched += people
    }
  }

  groups
}

// The waits of some people who have left, in seconds.
pub data Waits { people: Int = 0, total: Int = 0, longest: Int = 0 }

fn Waits.add(edit self, group: Group) {
  seconds = group.left - group.entered
  @people += group.people
  @total += group.people * seconds
  @longest = max(@longest, seconds)
}

// To the nearest second, or none if nobody left.
pub fn Waits.mean(self) -> Int? { @total.mul_div(1, @people, :half_up) }

// What became of the people who arrived in the minute from `start`.
pub data MinuteWaits { start: Int, arrived: Int, served: Waits, still_waiting: Int }

pub data Estimate { overall: Waits, by_minute: List<MinuteWaits> }

// How many of the people from place `first` in line up to place `end` are among the first `gone`.
spec fn gone_between(first: Int, end: Int, gone: Int) -> Int { min(end, gone) - min(first, gone) }

pub fn estimate(queue: Queue) -> Estimate {
  spec gone = queue.last().departed
  claim result.by_minute.size * 60 + 1 == queue.states.size
  claim every i, minute in result.by_minute {
    first = queue.states[i * 60].arrived
    end = queue.states[i * 60 + 60].arrived
    minute.start == queue.start + i * 60
      and minute.arrived == end - first
      and minute.served.people == gone_between(first, end, gone)
  }

  // Each person either has a wait or is still waiting.
  claim every minute in result.by_minute {
    minute.served.people + minute.still_waiting == minute.arrived
      and minute.served.people >= 0
      and minute.still_waiting >= 0
  }

  claim result.overall.people == gone
  claim result.by_minute.sum(minute => minute.served.people) == gone
  claim result.by_minute.sum(minute => minute.still_waiting) == queue.last().arrived - gone

  states = queue.states
  groups = match_in_order(queue)
  var overall = Waits {}, served = List.filled(states.size / 60, Waits {})
  for at, group in groups {
    invariant served.size == states.size / 60
    invariant overall.people == groups[..at].sum(earlier => earlier.people)
    invariant every i, waits in served {
      waits.people
        == gone_between(states[i * 60].arrived, states[i * 60 + 60].arrived, overall.people)
    }

    overall.add(group)
    served[(group.entered - 1) / 60].add(group)
  }

  var by_minute = List<MinuteWaits>()
  for i, waits in served {
    invariant by_minute.sum(minute => minute.served.people) == min(states[i * 60].arrived, gone)
    invariant by_minute.sum(minute => minute.still_waiting) == max(states[i * 60].arrived - gone, 0)

    arrived = states[i * 60 + 60].arrived - states[i * 60].arrived
    by_minute.push(MinuteWaits {
      start: queue.start + i * 60,
      arrived,
      served: waits,
      still_waiting: arrived - waits.people,
    })
  }

  Estimate { overall, by_minute }
}
