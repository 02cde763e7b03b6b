// Matches arrivals to departures, first in first out. A wait lasts until the person's bus leaves.
import ./clock { Time }
import ./queue { Queue, State }

// People who entered in the same second and left in the same second, with `ahead` people before
// them in line. The indexes are into the queue's states.
data Group { ahead: Int, people: Int, entered_index: Int, left_index: Int }

// Says that whoever was nth to enter was nth to leave, for each person in a group.
spec fn keeps_its_place(group: Group, states: [State]) -> Bool {
  group.people > 0
    and 0 < group.entered_index < states.size
    and 0 < group.left_index < states.size
    and states[group.entered_index - 1].arrived <= group.ahead
    and group.ahead + group.people <= states[group.entered_index].arrived
    and states[group.left_index - 1].departed <= group.ahead
    and group.ahead + group.people <= states[group.left_index].departed
}

fn match_in_order(queue: Queue) -> List<Group> {
  claim terminates
  claim every group in result { keeps_its_place(group, queue.states) }

  // Everyone who left is matched exactly once.
  claim every i, group in result { group.ahead == result[..i].sum(earlier => earlier.people) }
  claim result.sum(group => group.people) == queue.last().departed

  // Nobody leaves before arriving, and nobody is overtaken.
  claim every group in result { group.entered_index <= group.left_index }
  claim every i in 1..result.size {
    result[i - 1].entered_index <= result[i].entered_index
      and result[i - 1].left_index <= result[i].left_index
  }

  states = queue.states
  var groups = List<Group>(), matched = 0, entered_index = 1, left_index = 1
  while matched < queue.last().departed {
    invariant 0 < entered_index <= states.size and 0 < left_index <= states.size
    decreases queue.last().departed - matched + 2 * states.size - entered_index - left_index

    if states[entered_index].arrived <= matched {
      entered_index += 1
    } else if states[left_index].departed <= matched {
      left_index += 1
    } else {
      people = min(states[entered_index].arrived, states[left_index].departed) - matched
      groups.push(Group { ahead: matched, people, entered_index, left_index })
      matched += people
    }
  }

  groups
}

// The waits of some people who have left, in seconds.
pub data Waits { people: Int = 0, total: Int = 0, longest: Int = 0 }

// The wait of the person who has `ahead` people before them in line: the seconds from when they've
// entered until a bus has left with them.
spec fn wait_of(states: [State], ahead: Int) -> Int {
  states.count(state => state.departed <= ahead < state.arrived)
}

// Says that these are the waits of the people from place `first` in line up to place `end`.
spec fn are_waits_of(waits: Waits, states: [State], first: Int, end: Int) -> Bool {
  opaque
  waits.people == end - first
    and waits.total == range_list(first, end).sum(ahead => wait_of(states, ahead))
    and (every ahead in first..end { wait_of(states, ahead) <= waits.longest })
    and if first == end {
      waits.longest == 0
    } else {
      any ahead in first..end { wait_of(states, ahead) == waits.longest }
    }
}

// Adds some people who each waited for the same time.
pub fn Waits.add(edit self, people: Int, seconds: Int) {
  @people += people
  @total += people * seconds
  @longest = max(@longest, seconds)
}

// To the nearest second, or none if nobody left.
pub fn Waits.mean(self) -> Int? {
  claim if @people == 0 { result is none }
  claim if @people > 0 and @total >= 0 {
    result is some(mean) and -@people < 2 * (mean * @people - @total) <= @people
  }

  @total.mul_div(1, @people, :half_up)
}

// What became of the people who arrived in the minute from `start`.
pub data MinuteWaits { start: Time, arrived: Int, served: Waits, still_waiting: Int }

pub data Estimate { overall: Waits, by_minute: List<MinuteWaits> }

// Says that these are the waits of those who arrived in minute `i`, once `gone` people have left.
spec fn are_waits_of_minute(waits: Waits, states: [State], i: Int, gone: Int) -> Bool {
  0 <= i
    and i * 60 + 60 < states.size
    and are_waits_of(
      waits,
      states,
      min(states[i * 60].arrived, gone),
      min(states[i * 60 + 60].arrived, gone),
    )
}

pub fn estimate(queue: Queue) -> Estimate {
  spec gone = queue.last().departed
  claim result.by_minute.size * 60 + 1 == queue.states.size
  claim every i, minute in result.by_minute {
    minute.start == queue.start + i * 60
      and minute.arrived == queue.states[i * 60 + 60].arrived - queue.states[i * 60].arrived
      and are_waits_of_minute(minute.served, queue.states, i, gone)
  }

  // Each person either has a wait or is still waiting.
  claim every minute in result.by_minute {
    minute.served.people + minute.still_waiting == minute.arrived
      and minute.served.people >= 0
      and minute.still_waiting >= 0
  }

  claim are_waits_of(result.overall, queue.states, 0, gone)
  claim result.by_minute.sum(minute => minute.served.people) == gone
  claim result.by_minute.sum(minute => minute.still_waiting) == queue.last().arrived - gone

  states = queue.states
  groups = match_in_order(queue)
  var overall = Waits {}, served = List.filled(states.size / 60, Waits {})
  for done, group in groups {
    invariant overall.people == groups[..done].sum(earlier => earlier.people)
    invariant every j, waits in served { are_waits_of_minute(waits, states, j, overall.people) }

    i = (group.entered_index - 1) / 60
    wait = group.left_index - group.entered_index
    spec overall_before = overall
    spec minute_before = served[i]
    overall.add(group.people, wait)
    served[i].add(group.people, wait)
    proof adding_the_next_group(queue, group, 0, overall_before, overall)
    proof adding_the_next_group(queue, group, states[i * 60].arrived, minute_before, served[i])
  }

  var by_minute = List<MinuteWaits>()
  for i, waits in served {
    invariant by_minute.sum(minute => minute.served.people) == min(states[i * 60].arrived, gone)
    invariant by_minute.sum(minute => minute.still_waiting) == max(states[i * 60].arrived - gone, 0)

    arrived = states[i * 60 + 60].arrived - states[i * 60].arrived
    by_minute.push(MinuteWaits {
      start: queue.start + i * 60,
      arrived,
      served: waits,
      still_waiting: arrived - waits.people,
    })
  }

  Estimate { overall, by_minute }
}

proof fn a_group_waits_together(queue: Queue, group: Group, ahead: Int) {
  require keeps_its_place(group, queue.states), group.entered_index <= group.left_index
  require group.ahead <= ahead < group.ahead + group.people
  claim wait_of(queue.states, ahead) == group.left_index - group.entered_index

  // The evening has three parts: before the group entered, while it waited, and after it left.
  states = queue.states
  prove wait_of(states[..group.entered_index], ahead) == 0
  prove wait_of(states[group.entered_index..group.left_index], ahead)
    == group.left_index - group.entered_index
  prove wait_of(states[group.left_index..], ahead) == 0  // The wait ends as the bus leaves.
}

proof fn adding_the_next_group(
  queue: Queue,
  group: Group,
  first: Int,
  before: Waits,
  after: Waits,
) {
  require keeps_its_place(group, queue.states),
    group.entered_index <= group.left_index,
    first <= group.ahead
  require are_waits_of(before, queue.states, first, group.ahead)
  require after.people == before.people + group.people
  require after.total == before.total + group.people * (group.left_index - group.entered_index)
  require after.longest == max(before.longest, group.left_index - group.entered_index)
  claim are_waits_of(after, queue.states, first, group.ahead + group.people)

  end = group.ahead + group.people
  prove every ahead in group.ahead..end {
    wait_of(queue.states, ahead) == group.left_index - group.entered_index
  } by {
    a_group_waits_together(queue, group, ahead)
  }

  prove range_list(group.ahead, end).sum(ahead => wait_of(queue.states, ahead))
    == group.people * (group.left_index - group.entered_index)
}
