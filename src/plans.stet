// A plan for one pen's buses, and what comes of it when the crowd is replayed.
import ./queue { Queue }
import ./replay { Fleet, Service, Visit, max_fleet }
import ./waits { Waits }

// The longest acceptable wait.
pub type TargetMinutes = Int where 1 <= it <= 240

// A plan either gives its fleet, or asks for the smallest that meets a target.
pub type Hire = buses(Fleet) | target(TargetMinutes)

pub data Plan { name: Text, hire: Hire, service: Service }

pub table Verdict | words: Str {
  met             | "target met"
  missed          | "target missed"
}

// `verdict` is none for a plan that has no target.
pub data Outcome { fleet: Fleet, verdict: Verdict?, visits: Int, served: Waits, still_waiting: Int }

// The first person on each bus has waited the longest.
fn meets_target(queue: Queue, visits: [Visit], target: TargetMinutes) -> Bool {
  replay.taken(visits) == queue.last().arrived
    and visits.all(visit => visit.leaves - replay.entry(queue, visit.first) <= target * 60)
}

// Every fleet is tried in turn, because a larger one can do worse: a spare bus may open its doors
// early, and leave just before people whom a later one would have taken.
fn smallest_fleet(queue: Queue, service: Service, target: TargetMinutes) -> Fleet? {
  for fleet in 1..max_fleet + 1 {
    if meets_target(queue, replay.run(queue, service, fleet), target) { return fleet }
  }

  none
}

pub fn outcome(queue: Queue, plan: Plan) -> Outcome {
  (fleet, verdict): (Fleet, Verdict?) = match plan.hire {
    :buses(given) => (given, none)
    :target(target) => match smallest_fleet(queue, plan.service, target) {
      some(smallest) => (smallest, :met)
      none => (max_fleet, :missed)
    }
  }

  visits = replay.run(queue, plan.service, fleet)
  served = replay.waits_in(queue, visits)
  Outcome {
    fleet,
    verdict,
    visits: visits.size,
    served,
    still_waiting: queue.last().arrived - served.people,
  }
}
