// A plan for one pen's buses, and what comes of it when the crowd is replayed.
import ./queue { Queue }
import ./replay { Fleet, Service, Visit, max_fleet }
import ./waits { Waits }

// The longest acceptable wait.
pub type TargetMinutes = Int where 1 <= it <= 240

// A plan either gives its fleet, or asks for the smallest that meets a target.
pub type Hire = buses(Fleet) | target(TargetMinutes)

pub data Plan { name: Text, hire: Hire, service: Service }

pub table Verdict | words: Str {
  met             | "target met"
  missed          | "target missed"
}

// `verdict` is none for a plan that has no target.
pub data Outcome { fleet: Fleet, verdict: Verdict?, visits: Int, served: Waits, still_waiting: Int }

// Says that everyone leaves, and that nobody waits longer than the target.
spec fn is_on_target(queue: Queue, visits: [Visit], target: Int) -> Bool {
  (visits.last()?.end else 0) == queue.states[queue.states.size - 1].arrived
    and replay.all_leave_within(queue, visits, target * 60)
}

// The first person on each bus has waited the longest.
fn meets_target(queue: Queue, visits: [Visit], target: TargetMinutes) -> Bool {
  proved require replay.keeps_the_line(queue, visits)
  claim result == is_on_target(queue, visits, target)

  replay.taken(visits) == queue.last().arrived
    and visits.all(visit => visit.leaves - replay.entry(queue, visit.first) <= target * 60)
}

// Every fleet is tried in turn, because a larger one can do worse: a spare bus may open its doors
// early, and leave just before people whom a later one would have taken.
fn smallest_fleet(queue: Queue, service: Service, target: TargetMinutes) -> Fleet? {
  claim if result is some(fleet) {
    is_on_target(queue, replay.run(queue, service, fleet), target)
  }

  claim every fewer in 1..(result else 201) {
    not is_on_target(queue, replay.run(queue, service, fewer), target)
  }

  for fleet in 1..max_fleet + 1 {
    if meets_target(queue, replay.run(queue, service, fleet), target) { return fleet }
  }

  none
}

pub fn outcome(queue: Queue, plan: Plan) -> Outcome {
  spec replayed = replay.run(queue, plan.service, result.fleet)
  claim result.visits == replayed.size and result.served == replay.waits_in(queue, replayed)

  // Everyone is on one of the buses, or is still waiting.
  claim result.served.people == replay.taken(replayed)
  claim result.served.people + result.still_waiting == queue.last().arrived
  claim result.still_waiting >= 0

  claim if plan.hire is :buses(given) { result.fleet == given and result.verdict is none }

  // "Target met" means that this fleet meets it, and that no smaller one does.
  claim if plan.hire is :target(target) {
    (every fewer in 1..result.fleet {
      not is_on_target(queue, replay.run(queue, plan.service, fewer), target)
    })
      and if is_on_target(queue, replayed, target) {
        result.verdict == :met
      } else {
        result.verdict == :missed and result.fleet == 200
      }
  }

  // The note never contradicts the figures beside it.
  claim if plan.hire is :target(target) {
    (result.verdict == :met) == (result.still_waiting == 0 and result.served.longest <= target * 60)
  }

  (fleet, verdict): (Fleet, Verdict?) = match plan.hire {
    :buses(given) => (given, none)
    :target(target) => match smallest_fleet(queue, plan.service, target) {
      some(smallest) => (smallest, :met)
      none => (max_fleet, :missed)
    }
  }

  visits = replay.run(queue, plan.service, fleet)
  served = replay.waits_in(queue, visits)
  Outcome {
    fleet,
    verdict,
    visits: visits.size,
    served,
    still_waiting: queue.last().arrived - served.people,
  }
}
