// The command: reads the files that it's given, and prints the report.
import cli
import io
import system
import time
import ./buildups { Threshold }
import ./numbers { Positive }
import ./reader { Records }
import ./records { Approach }
import ./report

// Reconstructs the shuttle queues after a match, from three CSV files.
data Options {
  counts: cli.File,  // people counted in, by minute: pen,time,count
  buses: cli.File,   // each bus's visit: pen,arrived,loading,departed,boarded
  empty: cli.File?,  // when a steward saw a pen empty: pen,time

  // replay the crowd under these plans: pen,plan,trip and buses or target
  plans: cli.File?,

  long_queue: Positive = 20,   // a long buildup has at least this many people
  long_minutes: Positive = 5,  // and lasts at least this many minutes

  // a bus reaches the pen this long after `arrived`, unless it loads sooner
  approach: Approach = 0,

  // earlier times belong to the next morning
  day_start: time.TimeOfDay = time.TimeOfDay { hour: 4, minute: 0, second: 0, ms: 0 },
}

Options is cli.Cli {
  counts as "COUNTS"
  buses as "BUSES"
  empty as "EMPTY"
  plans as "--plans FILE"
  long_queue as "--long-queue PEOPLE"
  long_minutes as "--long-minutes MINUTES"
  approach as "--approach SECONDS"
  day_start as "--day-start HH:MM"
}

table Trouble | exit_code: u8 {
  bad_records | 1
  unreadable  | 2
  output_lost | 3
}

type Failure { trouble: Trouble, message: Text }

// Passes a file's text to `add`, and names the file in any failure.
fn load<E: Shown>(file: cli.File, add: fn(Str) fails E) {
  text = io.read_text(file.path()) catch e { fail Failure { trouble: :unreadable, message: "{e}" } }
  add(text) catch e {
    fail Failure { trouble: :bad_records, message: "{file.path()}: {e}" }
  }
}

fn run(options: Options) {
  var recorded = Records(options.day_start)
  load(options.counts, text => recorded.add_counts(text))
  load(options.buses, text => recorded.add_buses(text))
  if options.empty is some(file) { load(file, text => recorded.add_sightings(text)) }
  if options.plans is some(file) { load(file, text => recorded.add_plans(text)) }
  if recorded.pens.is_empty() {
    fail Failure { trouble: :bad_records, message: "{options.counts.path()}: there are no counts" }
  }

  recorded.check_gaps() catch e { fail Failure { trouble: :bad_records, message: "{e}" } }

  threshold = Threshold { people: options.long_queue, minutes: options.long_minutes }
  text = recorded.pens
    .map((name, pen) => report.for_pen(pen, threshold, recorded.plans_for(name), options.approach))
    .join("\n\n")
  io.with_stdout(add => add(text)) catch e {
    fail Failure { trouble: :output_lost, message: "the report is incomplete: {e.text()}" }
  }
}

fn main() -> u8 {
  options = cli.read<Options>("shuttle-queue", reject_repeats: true) catch e {
    return cli.report(e)
  }

  run(options) catch e {
    return io.report(e.trouble.exit_code, "shuttle-queue: {system.unquoted_line(e.message)}")
  }

  0
}
