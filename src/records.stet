// Reads the three CSV files, checks each row, and sorts the rows into pens.
import csv
import time
import ./clock { Gap, Time }

// No counter or bus comes near this limit, so a larger number is a mistake in the file.
pub type Headcount = Int where 0 <= it <= 1_000_000

// The people who were counted in during the minute that starts at `minute`.
pub data Count { minute: Time, people: Headcount } where minute % 60 == 0

// One visit of a bus to a pen.
pub data Bus { arrived: Time, loading: Time, departed: Time, boarded: Headcount }
  where arrived <= loading <= departed

// All that was recorded at one pen, in no particular order.
pub data Pen {
  name: Text,
  counts: List<Count> = [],
  buses: List<Bus> = [],
  seen_empty: List<Time> = [],
}

fn Pen.times(self) -> List<Time> {
  @counts.map(count => count.minute)
    + @buses.flat_map(bus => [bus.arrived, bus.loading, bus.departed])
    + @seen_empty
}

pub data BadRow { line: Int, problem: Problem }

pub table Problem | message: Str {
  blank_pen       | "the pen has no name"
  unknown_pen     | "the counts don't name this pen"
  partial_minute  | "a count's time has to be the start of a minute"
  out_of_order    | "a bus has to arrive, start loading and depart in that order"
}

BadRow is Shown {
  fn text(self) -> Text { "line {@line}: {@problem.message}" }
}

pub data MissingColumn { name: Text }

MissingColumn is Shown {
  fn text(self) -> Text { "line 1: expected a header that has the column '{@name}'" }
}

fn day_start_advice(pen: Str) -> Text {
  "If the records of pen '{pen}' run across the start of the day, move it with --day-start HH:MM"
}

// A pen whose times seem to lie on both sides of the start of the day.
pub data SplitEvening { pen: Text, gap: Gap }

SplitEvening is Shown {
  fn text(self) -> Text {
    "there's a gap of over {clock.max_gap_hours} hours, from {clock.second_text(@gap.from)} "
      + "to {clock.second_text(@gap.to)}. {day_start_advice(@pen)}"
  }
}

// The same for one bus's own times, which then come out of order.
pub data SplitVisit { pen: Text, line: Int }

SplitVisit is Shown {
  fn text(self) -> Text {
    "line {@line}: {Problem.out_of_order.message}. {day_start_advice(@pen)}"
  }
}

data CountRow { pen: Text, time: time.TimeOfDay, count: Headcount }
CountRow is csv.Csv

data BusRow {
  pen: Text,
  arrived: time.TimeOfDay,
  loading: time.TimeOfDay?,
  departed: time.TimeOfDay,
  boarded: Headcount,
}

BusRow is csv.Csv

data SightingRow { pen: Text, time: time.TimeOfDay }
SightingRow is csv.Csv

const cells = csv.RecordOptions { trim_cells: true, allow_missing: ["loading"] }

// Without this check, a failed export of the buses would read as an evening when none came.
fn open_rows<Row: csv.Csv>(text: Str) -> csv.Reader {
  reader = csv.named_reader(text, ',')
  for column in csv.column_names<Row>() {
    if cells.allow_missing.has(column) { continue }
    if not reader.names.any(name => name.trim() == column) { fail MissingColumn { name: column } }
  }

  reader
}

pub type Records { day_start: time.TimeOfDay, pub readonly pens: Map<Text, Pen> }

pub fn Records.new(day_start: time.TimeOfDay) -> Records { Records { day_start, pens: Map() } }

// The counts come first, since they say which pens there are.
pub fn Records.add_counts(edit self, text: Str) {
  var reader = open_rows<CountRow>(text)
  while reader.next() {
    row = reader.decode<CountRow>(cells)
    minute = clock.place(row.time, @day_start)
    if row.pen.is_empty() { fail BadRow { line: reader.line, problem: :blank_pen } }
    if minute % 60 != 0 { fail BadRow { line: reader.line, problem: :partial_minute } }

    edit pen = @pens.get_or_insert(row.pen, Pen { name: row.pen })
    pen.counts.push(Count { minute, people: row.count })
  }
}

pub fn Records.add_buses(edit self, text: Str) {
  var reader = open_rows<BusRow>(text)
  while reader.next() {
    row = reader.decode<BusRow>(cells)
    arrived = clock.place(row.arrived, @day_start)
    loading = clock.place(row.loading else row.arrived, @day_start)
    departed = clock.place(row.departed, @day_start)
    if not (arrived <= loading <= departed) {
      if clock.long_gap([arrived, loading, departed]) is not none {
        fail SplitVisit { pen: row.pen, line: reader.line }
      }

      fail BadRow { line: reader.line, problem: :out_of_order }
    }

    edit pen = @pens.get(row.pen) else fail BadRow { line: reader.line, problem: :unknown_pen }
    pen.buses.push(Bus { arrived, loading, departed, boarded: row.boarded })
  }
}

pub fn Records.add_sightings(edit self, text: Str) {
  var reader = open_rows<SightingRow>(text)
  while reader.next() {
    row = reader.decode<SightingRow>(cells)
    at = clock.place(row.time, @day_start)
    edit pen = @pens.get(row.pen) else fail BadRow { line: reader.line, problem: :unknown_pen }
    pen.seen_empty.push(at)
  }
}

// This comes last, since a time from any of the files can fill a gap.
pub fn Records.check_gaps(self) {
  for _, pen in @pens {
    if clock.long_gap(pen.times()) is some(gap) { fail SplitEvening { pen: pen.name, gap } }
  }
}
