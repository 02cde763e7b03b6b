// The signs that a pen's count can't be trusted. Each gets a warning, and changes no figure.
import ./clock { Time }
import ./correction { Stretch }
import ./queue { Queue }

// Corrections are large if they come to at least this many people, and also to at least one part in
// this many of the whole count.
const large_correction_people = 20
const large_correction_parts = 3

// Returns the people by whom the count was corrected, up or down, if that's enough to suggest that
// records are missing. Those who were only moved earlier don't count.
pub fn large_corrections(queue: Queue) -> Int? {
  // A crowd never strays far from its count without a warning.
  spec change = queue.last().arrived - queue.last().counted
  claim if result is none {
    -20 < change < 20 or -queue.last().counted < 3 * change < queue.last().counted
  }

  people = queue.stretches.sum(stretch => (stretch.corrected - stretch.counted).abs())
    + queue.top_ups.sum(top_up => if top_up.is_added { top_up.people } else { 0 })
  is_large =
    people >= large_correction_people and people * large_correction_parts >= queue.last().counted
  if is_large { people } else { none }
}

// Returns the time of the last sighting, or of the start, if anyone arrived after it.
pub fn unchecked_since(queue: Queue) -> Time? {
  checked_until = queue.stretches.last()?.to else queue.start
  if queue.last().arrived > queue.at(checked_until).arrived { checked_until } else { none }
}

// People came during the stretch, but the counter saw none of them.
pub fn had_dead_counter(stretch: Stretch) -> Bool { stretch.counted == 0 and stretch.corrected > 0 }
