// Runs the real main on a simulated machine. The helpers here are shared by the tests in command/,
// which has a file for each subject.
import server/scenarios { CommandResult, run_command, start_command, write_file }
import ./samples { buses_header, counts_header, sightings_header }

pub fn with_files(files: [(Str, [u8])], scene: fn()) {
  scenarios.run(main, autostart: false, files: files, scene)
}

// The machine starts with the records of a short evening, in the files counts, buses and empty.
pub fn with_tool(scene: fn()) {
  files: [(Str, [u8])] = [
    ("counts", "{counts_header}\nNorth,22:00,60\nNorth,22:01,30\n"),
    ("buses", "{buses_header}\nNorth,22:02,22:02:30,22:04,100\n"),
    ("empty", "{sightings_header}\nNorth,22:04\n"),
  ]

  with_files(files, scene)
}

pub fn write_csv(file: Str, header: Str, rows: [Text]) {
  write_file(file, "{header}\n" + rows.map(row => "{row}\n").join(""))
}

pub fn write_counts(rows: [Text]) { write_csv("counts", counts_header, rows) }

pub fn write_buses(rows: [Text]) { write_csv("buses", buses_header, rows) }

pub fn write_sightings(rows: [Text]) { write_csv("empty", sightings_header, rows) }

pub fn refusal(exit_code: u8, message: Str) -> CommandResult {
  CommandResult { exit_code, stderr: "shuttle-queue: {message}\n" }
}

// What a refusal suggests if the start of the day seems to cut an evening in two.
pub fn advice(pen: Str) -> Text {
  "If the records of pen '{pen}' run across the start of the day, move it with --day-start HH:MM"
}

// Returns what a command prints, and expects it to succeed with no message.
pub fn report_from(command: Str) -> Text {
  outcome = run_command(command)
  expect outcome.exit_code == 0 and outcome.stderr == ""
  outcome.stdout
}

// Returns one pen's part of what was printed.
pub fn pen_report(printed: Str, pen: Str) -> Text {
  printed.split_text("\n\n\n").first_where(part => part.starts_with("Pen {pen}, "))
    else panic("expected a report on that pen")
}

const saved_reports = embed "command/reports/"

// A test spells out the lines that it's about, and then compares all the rest with one of these.
pub fn saved_report(name: Str) -> Text {
  (_, contents) = saved_reports.first_where(((file, _)) => file == "{name}.txt")
    else panic("expected a file in command/reports")
  contents.utf8_lossy()
}

// The report on the records that the machine starts with.
pub const short_report = """
  Pen North, 22:00 to 22:04
    Counted 90, corrected by +10.
    Arrived 100 = 100 boarded on 1 bus + 0 still waiting.
    The longest queue was 100 people, at 22:01:59.
    Those who left waited 3:10 (min:sec) on average, and 3:59 at most.

  Buildups of at least 20 people for at least 5 minutes
    None.

  Corrections
    From      Seen empty  Counted  Correction  Arrived
    22:00:00    22:04:00       90         +10      100

  By minute, with the queue at the end of each
    Minute  Counted  Correction  Arrived  Boarded  No bus  Queue
    22:00        60          +7       67        0    1:00     67  #################
    22:01        30          +3       33        0    1:00    100  ########################
    22:02         0           0        0       33    0:00     67  #################
    22:03         0           0        0       67    0:00      0

  Waits by arrival minute, until the bus left
    Minute  Arrived  Mean  Longest
    22:00        67  3:29     3:59
    22:01        33  2:30     2:59

  """

test "the whole report on a short evening" with scenarios {
  with_tool(() => {
    expect run_command("counts buses empty") == CommandResult { stdout: short_report }
  })
}

test "a reader that goes away ends the tool with 141" with scenarios {
  with_tool(() => {
    process = start_command("counts buses")
    process.close_output()
    expect process.wait_for_exit(1m) == 141
  })
}
