// Sums up a queue a minute at a time, for the report's table.
import ./clock { Time }
import ./queue { Queue }
import ./records { Approach, Pen }
import ./timeline

// What happened in the minute from `start`, and how many people were waiting at its end.
pub data Minute {
  start: Time,
  counted: Int,
  correction: Int,
  arrived: Int,
  boarded: Int,
  waiting: Int,
  seconds_without_bus: Int,
}

pub fn of(queue: Queue) -> List<Minute> {
  claim result.size * 60 + 1 == queue.states.size
  claim every i, minute in result {
    minute.start == queue.start + i * 60
      and minute.counted == queue.states[i * 60 + 60].counted - queue.states[i * 60].counted
      and minute.arrived == queue.states[i * 60 + 60].arrived - queue.states[i * 60].arrived
      and minute.seconds_without_bus
        == queue.states[i * 60 + 1..i * 60 + 61].count(state => state.stand == :no_bus)
      and minute.waiting == queue.states[i * 60 + 60].arrived - queue.states[i * 60 + 60].boarded
  }

  claim every minute in result {
    minute.counted + minute.correction == minute.arrived
      and minute.arrived >= 0
      and minute.boarded >= 0
      and minute.waiting >= 0
  }

  // At the end of each minute, everyone who has arrived has boarded or is waiting.
  claim every i in 0..result.size {
    result[..i + 1].sum(minute => minute.arrived)
      == result[..i + 1].sum(minute => minute.boarded) + result[i].waiting
  }

  claim result.sum(minute => minute.counted) == queue.last().counted
  claim result.sum(minute => minute.boarded) == queue.last().boarded

  states = queue.states
  var minutes = List<Minute>()
  for i in 0..states.size / 60 {
    invariant minutes.sum(minute => minute.counted) == states[i * 60].counted
    invariant minutes.sum(minute => minute.boarded) == states[i * 60].boarded

    before = states[i * 60]
    after = states[i * 60 + 60]
    counted = after.counted - before.counted
    arrived = after.arrived - before.arrived
    minutes.push(Minute {
      start: queue.start + i * 60,
      counted,
      correction: arrived - counted,
      arrived,
      boarded: after.boarded - before.boarded,
      waiting: after.waiting(),
      seconds_without_bus: states[i * 60 + 1..i * 60 + 61].count(state => state.stand == :no_bus),
    })
  }

  minutes
}

// A minute's "Counted" is the total of the rows that the counts file has for that minute.
pub proof fn minutes_show_the_counts_given(pen: Pen, approach: Approach) {
  claim if Queue.of(pen, approach) returns queue and of(queue) returns minutes {
    every minute in minutes { minute.counted == timeline.given_for(pen, minute.start) }
  }

  if Queue.of(pen, approach) returns queue and of(queue) returns minutes {
    prove every minute in minutes { minute.counted == timeline.given_for(pen, minute.start) } by {
      timeline.minutes_keep_their_counts(pen, minute.start)
    }
  }
}
