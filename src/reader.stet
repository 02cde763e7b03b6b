// Reads the CSV files, checks each row, and sorts the rows into pens.
import csv
import time
import ./clock { Gap }
import ./defaults
import ./plans { Hire, Plan, TargetMinutes }
import ./records { Bus, Count, Headcount, Pen }
import ./replay { Bays, ChangeoverSeconds, Fleet, HoldMinutes, Service, TripMinutes }

pub data BadRow { line: Int, problem: Problem }

pub type Problem =
  | blank_pen
  | unknown_pen
  | partial_minute
  | out_of_order(advice: Text?)
  | blank_plan
  | buses_or_target
  | no_seats
  | no_pace

table message(problem: Problem) -> Str {
  :blank_pen       => "the pen has no name"
  :unknown_pen     => "the counts don't name this pen"
  :partial_minute  => "a count's time has to be the start of a minute"
  :out_of_order(_) => "a bus has to arrive, start loading and depart in that order"
  :blank_plan      => "the plan has no name"
  :buses_or_target => "a plan needs exactly one of 'buses' and 'target'"
  :no_seats        => "the plan needs 'seats', since no bus at this pen took anybody"
  :no_pace         => "the plan needs 'pace', since no bus at this pen spent time loading anybody"
}

BadRow is Shown {
  fn text(self) -> Text {
    mistake = "line {@line}: {message(@problem)}"
    if @problem is :out_of_order(some(advice)) { "{mistake}. {advice}" } else { mistake }
  }
}

pub data MissingColumn { name: Text }

MissingColumn is Shown {
  fn text(self) -> Text { "line 1: expected a header that has the column '{@name}'" }
}

fn day_start_advice(pen: Str) -> Text {
  "If the records of pen '{pen}' run across the start of the day, move it with --day-start HH:MM"
}

// A pen whose times seem to lie on both sides of the start of the day.
pub data SplitEvening { pen: Text, gap: Gap }

SplitEvening is Shown {
  fn text(self) -> Text {
    "there's a gap of over {clock.max_gap_hours} hours, from {clock.second_text(@gap.from)} "
      + "to {clock.second_text(@gap.to)}. {day_start_advice(@pen)}"
  }
}

// A time in one of the files, where a spreadsheet may have dropped the hour's leading zero.
data TimeCell { value: time.TimeOfDay }

TimeCell is Shown {
  fn text(self) -> Text { "{@value}" }
}

TimeCell is FromText {
  misfit = "must be a time of day, such as 09:30"

  fn read(text: Str) -> TimeCell? {
    padding = if text.find(':') == 1 { "0" } else { "" }
    TimeCell { value: try time.TimeOfDay.parse("{padding}{text}") }
  }
}

data CountRow { pen: Text, time: TimeCell, count: Headcount }
CountRow is csv.Csv

fn CountRow.to_count(self, day_start: time.TimeOfDay, line: Int) -> Count {
  minute = clock.place(@time.value, day_start)
  if @pen.is_empty() { fail BadRow { line, problem: :blank_pen } }
  if minute % 60 != 0 { fail BadRow { line, problem: :partial_minute } }
  Count { minute, people: @count }
}

data BusRow {
  pen: Text,
  arrived: TimeCell,
  loading: TimeCell?,
  departed: TimeCell,
  boarded: Headcount,
}

BusRow is csv.Csv

fn BusRow.to_bus(self, day_start: time.TimeOfDay, line: Int) -> Bus {
  arrived_at = clock.place(@arrived.value, day_start)
  loading_at = clock.place((@loading else @arrived).value, day_start)
  departed_at = clock.place(@departed.value, day_start)
  if not (arrived_at <= loading_at <= departed_at) {
    // A bus that stands across the start of the day seems to depart long before it arrives.
    advice = clock.long_gap([arrived_at, loading_at, departed_at]).map(_ => day_start_advice(@pen))
    fail BadRow { line, problem: :out_of_order(advice) }
  }

  Bus { arrived_at, loading_at, departed_at, boarded: @boarded }
}

data SightingRow { pen: Text, time: TimeCell }
SightingRow is csv.Csv

// These limits are only for what a plan gives. A default from the records may be larger.
type GivenSeats = Int where 1 <= it <= 1000
type GivenPace = Int where 1 <= it <= 1000

data PlanRow {
  pen: Text,
  plan: Text,
  buses: Fleet?,
  target: TargetMinutes?,
  trip: TripMinutes,
  bays: Bays?,
  seats: GivenSeats?,
  pace: GivenPace?,
  hold: HoldMinutes?,
  changeover: ChangeoverSeconds?,
}

PlanRow is csv.Csv

// Fills in what the row leaves out with the defaults for this pen.
fn PlanRow.to_plan(self, pen: Pen, line: Int) -> Plan {
  if @plan.is_blank() { fail BadRow { line, problem: :blank_plan } }
  hire: Hire = match (@buses, @target) {
    (some(fleet), none) => :buses(fleet)
    (none, some(minutes)) => :target(minutes)
    else => fail BadRow { line, problem: :buses_or_target }
  }

  seats = @seats else defaults.seats(pen) else fail BadRow { line, problem: :no_seats }
  pace = @pace else defaults.pace(pen) else fail BadRow { line, problem: :no_pace }
  service = Service {
    trip: @trip,
    bays: @bays else defaults.bays,
    seats,
    pace,
    hold: @hold else defaults.hold,
    changeover: @changeover else defaults.changeover,
  }

  Plan { name: @plan, hire, service }
}

const cells = csv.RecordOptions {
  trim_cells: true,
  allow_missing: ["loading", "buses", "target", "bays", "seats", "pace", "hold", "changeover"],
}

// Returns the file with the columns that `Row` reads under their own names, whatever capitals they
// had. The others are numbered, so that a reader only refuses a repeated name if it's one we read.
fn with_plain_header<Row: csv.Csv>(text: Str) -> Text {
  var header = csv.reader(text, ',')
  _ = header.next()  // An empty file has no names.
  names = header.row.map(heading => heading.trim().lower_ascii())
  columns = csv.column_names<Row>()

  // Without this check, a failed export of the buses would read as an evening when none came.
  for column in columns {
    if cells.allow_missing.has(column) { continue }
    if not names.has(column) { fail MissingColumn { name: column } }
  }

  changes = List.filled_by(names.size, i => {
    name = if columns.has(names[i]) { names[i] } else { "{i} {header.row[i]}" }
    csv.Change.set(header.row_number, i, name)
  })

  csv.with_changes(text, csv.Writer.for_programs(','), changes) catch csv.MissingRow(_) {
    panic("the header was just read from that row")
  }
}

// Passes each of a file's rows to `add`, with the line that it starts on.
fn each_row<Row: csv.Csv + Owned, E>(text: Str, add: fn(Row, Int) fails E) {
  plain = with_plain_header<Row>(text)
  var rows = csv.named_reader(plain, ',')
  while rows.next() { add(rows.decode<Row>(cells), rows.line) }
}

// The plans are kept out of the pens, so that they can't change what's worked out from the records.
pub type Records {
  day_start: time.TimeOfDay,
  pub readonly pens: Map<Text, Pen>,
  plans: Map<Text, List<Plan>>,
}

pub fn Records.new(day_start: time.TimeOfDay) -> Records {
  Records { day_start, pens: Map(), plans: Map() }
}

// The counts come first, since they say which pens there are.
pub fn Records.add_counts(edit self, text: Str) {
  each_row(text, (row: CountRow, line: Int) => {
    count = row.to_count(@day_start, line)
    @pens.get_or_insert(row.pen, Pen { name: row.pen }).counts.push(count)
  })
}

pub fn Records.add_buses(edit self, text: Str) {
  each_row(text, (row: BusRow, line: Int) => {
    bus = row.to_bus(@day_start, line)
    edit pen = @pens.get(row.pen) else fail BadRow { line, problem: :unknown_pen }
    pen.buses.push(bus)
  })
}

pub fn Records.add_sightings(edit self, text: Str) {
  each_row(text, (row: SightingRow, line: Int) => {
    at = clock.place(row.time.value, @day_start)
    edit pen = @pens.get(row.pen) else fail BadRow { line, problem: :unknown_pen }
    pen.seen_empty.push(at)
  })
}

// The plans come after the buses, which give their defaults.
pub fn Records.add_plans(edit self, text: Str) {
  each_row(text, (row: PlanRow, line: Int) => {
    pen = @pens.get(row.pen) else fail BadRow { line, problem: :unknown_pen }
    plan = row.to_plan(pen, line)
    @plans.get_or_insert(row.pen, []).push(plan)
  })
}

// A pen's plans, in the order of their file.
pub fn Records.plans_for(self, pen: Str) -> List<Plan> { @plans.get(pen) else [] }

// This comes last, since a time from any of the files can fill a gap.
pub fn Records.check_gaps(self) {
  for _, pen in @pens {
    if clock.long_gap(pen.times()) is some(gap) { fail SplitEvening { pen: pen.name, gap } }
  }
}
