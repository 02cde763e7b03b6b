// Short ways to write a pen's records in a test. Times are in seconds.
import ./clock { Time }
import ./records { Bus, Count, Headcount, Pen }

// The counts are for one minute after another, from time 0.
pub fn pen(counts: [Headcount], buses: [Bus] = [], seen_empty: [Time] = []) -> Pen {
  Pen {
    name: "North",
    counts: List.filled_by(counts.size, i => Count { minute: i * 60, people: counts[i] }),
    buses: copy buses,
    seen_empty: copy seen_empty,
  }
}

// A bus that loads from the moment that it arrives.
pub fn bus(arrived: Time, departed: Time, boarded: Headcount) -> Bus {
  Bus { arrived, loading: arrived, departed, boarded }
}
