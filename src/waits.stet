// Matches arrivals to departures, first in first out. A wait lasts until the person's bus leaves.
import ./queue { Queue, State }

// People who entered in the same second and left in the same second, with `ahead` people before
// them in line. `entered` and `left` are positions in the queue's states.
data Group { ahead: Int, people: Int, entered: Int, left: Int }

// Says that whoever was nth to enter was nth to leave, for each person in a group.
spec fn keeps_its_place(group: Group, states: [State]) -> Bool {
  group.people > 0
    and 0 < group.entered < states.size
    and 0 < group.left < states.size
    and states[group.entered - 1].arrived <= group.ahead
    and group.ahead + group.people <= states[group.entered].arrived
    and states[group.left - 1].departed <= group.ahead
    and group.ahead + group.people <= states[group.left].departed
}

fn match_in_order(queue: Queue) -> List<Group> {
  claim every group in result { keeps_its_place(group, queue.states) }

  // Everyone who left is matched exactly once.
  claim every i, group in result { group.ahead == result[..i].sum(earlier => earlier.people) }
  claim result.sum(group => group.people) == queue.last().departed

  // Nobody leaves before arriving, and nobody is overtaken.
  claim every group in result { group.entered <= group.left }
  claim every i in 1..result.size {
    result[i - 1].entered <= result[i].entered and result[i - 1].left <= result[i].left
  }

  states = queue.states
  var groups = List<Group>(), matched = 0, entered = 1, left = 1
  while matched < queue.last().departed {
    if states[entered].arrived <= matched {
      entered += 1
    } else if states[left].departed <= matched {
      left += 1
    } else {
      people = min(states[entered].arrived, states[left].departed) - matched
      groups.push(Group { ahead: matched, people, entered, left })
      matched += people
    }
  }

  groups
}

// The waits of some people who have left, in seconds.
pub data Waits { people: Int = 0, total: Int = 0, longest: Int = 0 }

fn Waits.add(edit self, group: Group) {
  seconds = group.left - group.entered
  @people += group.people
  @total += group.people * seconds
  @longest = max(@longest, seconds)
}

// To the nearest second, or none if nobody left.
pub fn Waits.mean(self) -> Int? { @total.mul_div(1, @people, :half_up) }

// `by_minute` goes by the minute of arrival, and lines up with `Queue.minutes`.
pub data Estimate { overall: Waits, by_minute: List<Waits> }

pub fn estimate(queue: Queue) -> Estimate {
  var overall = Waits {}, by_minute = List.filled(queue.states.size / 60, Waits {})
  for group in match_in_order(queue) {
    overall.add(group)
    by_minute[(group.entered - 1) / 60].add(group)
  }

  Estimate { overall, by_minute }
}
