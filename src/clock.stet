// Times of day, for an evening that may run past midnight.
import time

const seconds_per_day = 86_400

// Seconds since the midnight before the match. Times on the next morning are above 24 hours.
//
// `at`, `from`, `to` and `start` are always times. A list with an item for each second begins at
// its pen's `start`, so an index into one isn't a time. It's a loop's counter, or ends in `_index`.
pub type Time = Int

// A time that the files can give. A report may start just before these, and end after them.
pub type RecordedTime = Time where 0 <= it < 2 * seconds_per_day

// A time of day that's earlier than `day_start` belongs to the next morning.
pub fn place(time_of_day: time.TimeOfDay, day_start: time.TimeOfDay) -> RecordedTime {
  seconds = time_of_day.ms_since_midnight() / 1000
  if seconds < day_start.ms_since_midnight() / 1000 { seconds + seconds_per_day } else { seconds }
}

// If the start of the day cuts an evening in two, its parts are placed most of a day apart.
pub const max_gap_hours = 16

pub data Gap { from: RecordedTime, to: RecordedTime }

// Says that two of the times are more than 16 hours apart, with none of the others between them.
pub spec fn is_long_gap(times: [RecordedTime], from: RecordedTime, to: RecordedTime) -> Bool {
  times.has(from)
    and times.has(to)
    and to - from > 16 * 60 * 60
    and every at in times { at <= from or to <= at }
}

// The times may come in any order.
pub fn long_gap(times: [RecordedTime]) -> Gap? {
  claim if result is some(gap) { is_long_gap(times, gap.from, gap.to) }
  claim if result is none {
    every from in times {
      every to in times { not is_long_gap(times, from, to) }
    }
  }

  sorted = times.sorted()
  for i in 1..sorted.size {
    if sorted[i] - sorted[i - 1] > max_gap_hours * 3600 {
      return Gap { from: sorted[i - 1], to: sorted[i] }
    }
  }

  none
}

// Writes a time as HH:MM.
pub fn minute_text(at: Time) -> Text {
  minutes = at.floor_mod(seconds_per_day) / 60
  "{(minutes / 60).zero_pad(2)}:{(minutes % 60).zero_pad(2)}"
}

// Writes a time as HH:MM:SS.
pub fn second_text(at: Time) -> Text { "{minute_text(at)}:{at.floor_mod(60).zero_pad(2)}" }

test second_text {
  0      => "00:00:00"
  79_265 => "22:01:05"
  87_000 => "00:10:00"
  -60    => "23:59:00"
}
