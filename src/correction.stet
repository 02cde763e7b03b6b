// Corrects the counter, so that it agrees with the buses and with what the stewards saw.
import ./clock { Time }
import ./timeline { Tick, Timeline }

// The time up to a sighting of the empty pen, from the one before or from the start.
pub data Stretch { from: Time, to: Time, counted: Int, corrected: Int }

// People whom a bus took before the count has them entering. They're either moved up from later in
// the count or added to it, as `remedy_for` decides.
pub data TopUp { at: Time, people: Int, is_added: Bool }

// `arrived` has a running total for each tick.
pub data Correction { arrived: List<Int>, stretches: List<Stretch>, top_ups: List<TopUp> }

// First scales the count to the sightings. Then goes through the evening a second at a time, and
// tops up the arrivals wherever a bus still leaves with more people than have entered.
pub fn correct(timeline: Timeline) -> Correction {
  // Arrivals only grow, and they contradict no bus and no sighting.
  claim result.arrived.size == timeline.ticks.size and is_running_total(result.arrived)
  claim every i, tick in timeline.ticks {
    tick.departed <= result.arrived[i] and agrees_with_sighting(result.arrived[i], tick)
  }

  // Every correction is listed, so the list gives the arrivals at each second, and their total.
  claim explains(result.stretches, result.top_ups, Totals {
    start: timeline.start,
    counted: timeline.ticks.map(tick => tick.counted),
    arrived: result.arrived,
  })

  claim result.arrived[timeline.ticks.size - 1]
    == timeline.ticks[timeline.ticks.size - 1].counted
      + listed_change(result.stretches, result.top_ups)

  // A count that already fits is left alone.
  claim if count_fits(timeline.ticks) {
    result.top_ups.is_empty()
      and every i, tick in timeline.ticks { result.arrived[i] == tick.counted }
  }

  // Each stretch ends at the next sighting, and they go on until the last.
  claim every stretch in result.stretches { ends_at_next_sighting(stretch, timeline) }
  claim every i, tick in timeline.ticks {
    if tick.is_seen_empty {
      timeline.start + i <= checked_until(timeline.start, result.stretches)
    }
  }

  // No more people are moved or added than a bus needs, so it leaves none of them behind.
  claim every top_up in result.top_ups {
    i = top_up.at - timeline.start
    0 < i < timeline.ticks.size and result.arrived[i] == timeline.ticks[i].departed
  }

  // A minute in which people are added ends with no queue.
  claim every top_up in result.top_ups {
    end_index = minute_end_index(top_up.at - timeline.start)
    if top_up.is_added {
      result.arrived[end_index] == timeline.ticks[end_index].departed
    }
  }

  ticks = timeline.ticks
  Scaled { totals: scaled, stretches, last_sighting_index } = scaled_counts(timeline)
  var arrived: List<Int> = [0], top_ups = List<TopUp>(), added = 0
  for i in 1..ticks.size {
    // The arrivals are the scaled count and those added so far, or else what the buses took.
    invariant arrived.size == i and is_running_total(arrived)
    invariant added == top_ups.sum(top_up => if top_up.is_added { top_up.people } else { 0 })
    invariant arrived[i - 1] == max(scaled[i - 1] + added, ticks[i - 1].departed)

    // Nobody is added before the last sighting, and nobody is moved out of their minute after it.
    invariant added == 0 or i - 1 > last_sighting_index
    invariant i - 1 <= last_sighting_index
      or arrived[i - 1] <= scaled[minute_end_index(i - 1)] + added
    invariant every j in 0..i {
      ticks[j].departed <= arrived[j]
        and (j > last_sighting_index or arrived[j] == max(scaled[j], ticks[j].departed))
    }

    // Each top-up so far was just what its bus needed.
    invariant every top_up in top_ups {
      top_up.people > 0
        and 0 < top_up.at - timeline.start < i
        and (top_up.at - timeline.start > last_sighting_index or not top_up.is_added)
        and arrived[top_up.at - timeline.start] == ticks[top_up.at - timeline.start].departed
    }

    // Once people are added, nobody is left to come in that minute.
    invariant every top_up in top_ups {
      end_index = minute_end_index(top_up.at - timeline.start)
      not top_up.is_added
        or if end_index < i {
          arrived[end_index] == ticks[end_index].departed
        } else {
          scaled[end_index] + added == ticks[i - 1].departed
        }
    }

    // The top-ups explain every second so far.
    invariant every j in 1..i {
      due = scaled[j] + added_before(top_ups, timeline.start + j)
      arrived[j] == max(arrived[j - 1], due) + topped_up(top_ups, timeline.start + j)
    }

    // People who were moved earlier don't enter again when the count reaches them.
    entered = max(arrived[i - 1], scaled[i] + added)

    // If the buses have left with more people than that, the missing ones enter now.
    missing = max(ticks[i].departed - entered, 0)
    rest_of_minute = scaled[i.round_up(60)] + added - entered
    remedy = remedy_for(missing, rest_of_minute, i <= last_sighting_index)
    list_remedy(edit top_ups, timeline.start + i, remedy)
    added += remedy.added
    arrived.push(entered + missing)
  }

  // Up to the last sighting people were only moved, which is how `explains` describes a stretch.
  prove every j in 1..last_sighting_index + 1 { added_before(top_ups, timeline.start + j) == 0 }
  prove every j in 1..last_sighting_index + 1 {
    arrived[j] == max(arrived[j - 1], scaled[j]) + topped_up(top_ups, timeline.start + j)
  }

  Correction { arrived, stretches, top_ups }
}

// How many of the people that a bus is missing are moved earlier, and how many are added.
data Remedy { moved: Int, added: Int }

// Decides where to find the people whom a bus took before the count has them entering.
//
// If a sighting is still to come, the stretch's total is already right, so they're all moved up
// from later in it. After the last sighting, each minute's count is believed. So only those who are
// counted in the rest of this minute can be moved up, and the counter must have missed any more.
fn remedy_for(missing: Int, rest_of_minute: Int, is_sighting_to_come: Bool) -> Remedy {
  moved = if is_sighting_to_come { missing } else { min(missing, rest_of_minute) }
  Remedy { moved, added: missing - moved }
}

// Lists a remedy as up to two top-ups, after those of all the earlier seconds.
fn list_remedy(edit top_ups: List<TopUp>, at: Time, remedy: Remedy) {
  proved require remedy.moved >= 0 and remedy.added >= 0
  proved require every top_up in top_ups { top_up.at < at }

  // The list accounts for this second's people, and says the same as before of the earlier ones.
  claim topped_up(top_ups, at) == remedy.moved + remedy.added
  claim every earlier: Time {
    if earlier < at {
      topped_up(top_ups, earlier) == topped_up(old top_ups, earlier)
    }
  }

  claim every earlier: Time {
    if earlier <= at {
      added_before(top_ups, earlier) == added_before(old top_ups, earlier)
    }
  }

  if remedy.moved > 0 {
    top_ups.push(TopUp { at, people: remedy.moved, is_added: false })
  }

  if remedy.added > 0 {
    top_ups.push(TopUp { at, people: remedy.added, is_added: true })
  }
}

// `totals` has a running total for each tick. `last_sighting_index` is 0 if there was none.
data Scaled { totals: List<Int>, stretches: List<Stretch>, last_sighting_index: Int }

// Scales the count in each stretch to the people who must have entered, since a counter misses more
// people when more are passing. After the last sighting, the count stands as it is.
fn scaled_counts(timeline: Timeline) -> Scaled {
  // The totals agree with every sighting, and a count that already fits is left alone.
  claim result.totals.size == timeline.ticks.size and is_running_total(result.totals)
  claim every i, tick in timeline.ticks { agrees_with_sighting(result.totals[i], tick) }
  claim if count_fits(timeline.ticks) {
    every i, tick in timeline.ticks { result.totals[i] == tick.counted }
  }

  // The stretches cover the time up to the last sighting, and each is scaled in proportion.
  claim are_consecutive(timeline.start, result.stretches)
  claim every stretch in result.stretches {
    is_scaled(stretch, timeline, result.totals)
      and stretch.to <= timeline.start + result.last_sighting_index
  }

  claim 0 <= result.last_sighting_index < timeline.ticks.size
  claim result.last_sighting_index == 0 or timeline.ticks[result.last_sighting_index].is_seen_empty
  claim timeline.start + result.last_sighting_index
    == checked_until(timeline.start, result.stretches)
  claim every i in result.last_sighting_index + 1..timeline.ticks.size {
    not timeline.ticks[i].is_seen_empty
  }

  // From then on, the totals differ from the count by just what the stretches list.
  claim every i in result.last_sighting_index..timeline.ticks.size {
    result.totals[i] == timeline.ticks[i].counted + listed_change(result.stretches, [])
  }

  ticks = timeline.ticks
  var scaled: List<Int> = [0], stretches = List<Stretch>()
  for to_index in 1..ticks.size {
    // `scaled` reaches as far as the latest sighting, and the stretches describe it.
    invariant every stretch in stretches { is_scaled(stretch, timeline, scaled) }
    invariant every i in scaled.size..to_index { not ticks[i].is_seen_empty }
    invariant if count_fits(ticks) {
      every i, total in scaled { total == ticks[i].counted }
    }

    invariant scaled[scaled.size - 1]
      == ticks[scaled.size - 1].counted + listed_change(stretches, [])

    if not ticks[to_index].is_seen_empty { continue }
    from_index = scaled.size - 1
    entered = entered_by_sighting(timeline, from_index, to_index, scaled[from_index])
    stretches.push(Stretch {
      from: timeline.start + from_index,
      to: timeline.start + to_index,
      counted: ticks[to_index].counted - ticks[from_index].counted,
      corrected: entered - scaled[from_index],
    })

    scaled.append(scaled_stretch(ticks[from_index..to_index + 1], scaled[from_index], entered))
  }

  // The counts after the last sighting carry on from the corrected total.
  last_sighting_index = scaled.size - 1
  change = scaled[last_sighting_index] - ticks[last_sighting_index].counted
  totals = scaled + ticks[last_sighting_index + 1..].map(tick => tick.counted + change)
  Scaled { totals, stretches, last_sighting_index }
}

// Returns how many people had entered by the sighting that ends a stretch, given those by its
// start.
//
// With no bus loading, that's exactly the people who have left. Otherwise the records don't say how
// much of the load was already aboard. So we believe the counter as far as the buses allow, after
// raising it by the share that it must have missed by the time that those buses left.
fn entered_by_sighting(
  timeline: Timeline,
  from_index: Int,
  to_index: Int,
  entered_before: Int,
) -> Int {
  require 0 <= from_index < to_index < timeline.ticks.size
  require 0 <= entered_before <= timeline.ticks[from_index].boardable
  claim entered_before <= result
  claim timeline.ticks[to_index].departed <= result <= timeline.ticks[to_index].boardable
  claim if count_fits(timeline.ticks) and entered_before == timeline.ticks[from_index].counted {
    result == timeline.ticks[to_index].counted or not timeline.ticks[to_index].is_seen_empty
  }

  first = timeline.ticks[from_index]
  sighting = timeline.ticks[to_index]
  all_gone = timeline.ticks[sighting.loading_ends_at - timeline.start]
  counted = sighting.counted - first.counted
  carried = max(all_gone.departed - entered_before, 0)
  raised = share(carried, counted, all_gone.counted - first.counted)
  (entered_before + max(counted, raised)).clamp(sighting.departed, sighting.boardable)
}

// Returns the running totals for all but the first of a stretch's ticks. They rise from `before` to
// `after`, in step with the count.
fn scaled_stretch(ticks: [Tick], before: Int, after: Int) -> List<Int> {
  require ticks.size >= 2, before <= after
  proved require every early in 0..ticks.size {
    every late in early..ticks.size { ticks[early].counted <= ticks[late].counted }
  }

  claim result.size == ticks.size - 1 and result[result.size - 1] == after
  claim every total in result { before <= total <= after }
  claim every early in 0..result.size {
    every late in early..result.size { result[early] <= result[late] }
  }

  claim every i in 1..ticks.size - 1 {
    part = ticks[i].counted - ticks[0].counted
    whole = ticks[ticks.size - 1].counted - ticks[0].counted
    result[i - 1] == before + fair_share(after - before, part, whole)
  }

  claim if before == ticks[0].counted and after == ticks[ticks.size - 1].counted {
    every i, total in result { total == ticks[i + 1].counted }
  }

  counted = ticks[ticks.size - 1].counted - ticks[0].counted
  within = ticks[1..ticks.size - 1].map(
    tick => before + share(after - before, tick.counted - ticks[0].counted, counted)
  )
  within + [after]
}

// Returns `part / whole` of `people`, to the nearest person, or nobody if `whole` is 0.
fn share(people: Int, part: Int, whole: Int) -> Int {
  require 0 <= people, 0 <= part <= whole
  claim 0 <= result <= people
  claim if whole > 0 and people == whole { result == part }
  claim if people <= whole { result <= part }
  claim result == fair_share(people, part, whole)

  if whole == 0 { return 0 }
  people.mul_div(part, whole, :half_up) else panic("a share is no more than the whole")
}

// The rest of this file defines the terms that the claims use.

// The index of the first tick from `i` on that ends a minute.
pub spec fn minute_end_index(i: Int) -> Int { (i + 59) / 60 * 60 }

pub spec fn is_running_total(totals: [Int]) -> Bool {
  totals.size > 0 and totals[0] == 0 and every early in 0..totals.size {
    every late in early..totals.size { totals[early] <= totals[late] }
  }
}

// If the pen was seen empty, everyone who had entered by then was on a bus.
spec fn agrees_with_sighting(entered: Int, tick: Tick) -> Bool {
  not tick.is_seen_empty or tick.departed <= entered <= tick.boardable
}

// Says that the counter, as it stands, contradicts no bus and no steward.
pub spec fn count_fits(ticks: [Tick]) -> Bool {
  every tick in ticks {
    tick.departed <= tick.counted and agrees_with_sighting(tick.counted, tick)
  }
}

// The change to the count that the listed corrections come to. People who were only moved earlier
// are already in their stretch's total.
pub spec fn listed_change(stretches: [Stretch], top_ups: [TopUp]) -> Int {
  stretches.sum(stretch => stretch.corrected - stretch.counted)
    + top_ups.sum(top_up => if top_up.is_added { top_up.people } else { 0 })
}

// When the last stretch ends. The counts after that are unchecked.
pub spec fn checked_until(start: Time, stretches: [Stretch]) -> Time {
  if stretches.size == 0 { start } else { stretches[stretches.size - 1].to }
}

// `part / whole` of `people`, to the nearest person.
spec fn fair_share(people: Int, part: Int, whole: Int) -> Int {
  opaque
  if whole <= 0 { 0 } else { (2 * people * part + whole) / (2 * whole) }
}

spec fn topped_up(top_ups: [TopUp], at: Time) -> Int {
  top_ups.sum(top_up => if top_up.at == at { top_up.people } else { 0 })
}

spec fn added_before(top_ups: [TopUp], at: Time) -> Int {
  top_ups.sum(top_up => if top_up.is_added and top_up.at < at { top_up.people } else { 0 })
}

// Says that the stretches follow one another from the start.
spec fn are_consecutive(start: Time, stretches: [Stretch]) -> Bool {
  every i, stretch in stretches {
    stretch.from == if i == 0 { start } else { stretches[i - 1].to }
  }
}

spec fn ends_at_next_sighting(stretch: Stretch, timeline: Timeline) -> Bool {
  from_index = stretch.from - timeline.start
  to_index = stretch.to - timeline.start
  0 <= from_index < to_index < timeline.ticks.size
    and timeline.ticks[to_index].is_seen_empty
    and every i in from_index + 1..to_index { not timeline.ticks[i].is_seen_empty }
}

// Says that a stretch runs from one sighting to the next, and that its people are shared out in
// proportion to the count.
spec fn is_scaled(stretch: Stretch, timeline: Timeline, totals: [Int]) -> Bool {
  ticks = timeline.ticks
  from_index = stretch.from - timeline.start
  to_index = stretch.to - timeline.start
  0 <= from_index < to_index < totals.size <= ticks.size
    and (from_index == 0 or ticks[from_index].is_seen_empty)
    and ticks[to_index].is_seen_empty
    and stretch.counted == ticks[to_index].counted - ticks[from_index].counted
    and stretch.corrected == totals[to_index] - totals[from_index]
    and every i in from_index + 1..to_index {
      due = fair_share(
        stretch.corrected,
        ticks[i].counted - ticks[from_index].counted,
        stretch.counted,
      )
      totals[i] == totals[from_index] + due and not ticks[i].is_seen_empty
    }
}

// Running totals for each second from `start`, before and after they're corrected.
pub spec data Totals { start: Time, counted: List<Int>, arrived: List<Int> }

// Says that a stretch's figures are true, and that its people arrive in proportion to the count,
// apart from those who are listed as moved earlier.
spec fn explains_stretch(stretch: Stretch, top_ups: [TopUp], totals: Totals) -> Bool {
  Totals { start, counted, arrived } = totals
  from_index = stretch.from - start
  to_index = stretch.to - start
  0 <= from_index < to_index < arrived.size == counted.size
    and stretch.counted == counted[to_index] - counted[from_index]
    and stretch.corrected == arrived[to_index] - arrived[from_index]
    and every i in from_index + 1..to_index {
      due = fair_share(stretch.corrected, counted[i] - counted[from_index], stretch.counted)
      arrived[i] == max(arrived[i - 1], arrived[from_index] + due) + topped_up(top_ups, start + i)
    }
}

// Says that the arrivals at every second follow from the counts and the listed corrections alone,
// so that there's no change which isn't shown.
pub spec fn explains(stretches: [Stretch], top_ups: [TopUp], totals: Totals) -> Bool {
  Totals { start, counted, arrived } = totals
  unchecked = checked_until(start, stretches)
  0 <= unchecked - start < arrived.size == counted.size
    and are_consecutive(start, stretches)
    and (every stretch in stretches { explains_stretch(stretch, top_ups, totals) })
    and (every top_up in top_ups {
      top_up.people > 0 and (top_up.at > unchecked or not top_up.is_added)
    })
    and every i in unchecked - start + 1..arrived.size {
      due = counted[i] + listed_change(stretches, []) + added_before(top_ups, start + i)
      arrived[i] == max(arrived[i - 1], due) + topped_up(top_ups, start + i)
    }
}
