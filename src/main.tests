// These tests run the real main on a simulated machine.
import server/scenarios { CommandResult, run_command, start_command, write_file }
import ./samples { buses_header, counts_header, sightings_header }

pub const short_report = """
  Pen North, 22:00 to 22:04
    Counted 90, corrected by +10.
    Arrived 100 = 100 boarded on 1 bus + 0 still waiting.
    The longest queue was 100 people, at 22:01:59.
    Those who left waited 3:10 (min:sec) on average, and 3:59 at most.

  Buildups of at least 20 people for at least 5 minutes
    None.

  Corrections
    From      Seen empty  Counted  Correction  Arrived
    22:00:00    22:04:00       90         +10      100

  By minute, with the queue at the end of each
    Minute  Counted  Correction  Arrived  Boarded  No bus  Queue
    22:00        60          +7       67        0    1:00     67  #################
    22:01        30          +3       33        0    1:00    100  ########################
    22:02         0           0        0       33    0:00     67  #################
    22:03         0           0        0       67    0:00      0

  Waits by arrival minute, until the bus left
    Minute  Arrived  Mean  Longest
    22:00        67  3:29     3:59
    22:01        33  2:30     2:59

  """

// The machine starts with the records of a short evening, in the files counts, buses and empty.
pub fn with_tool(scene: fn()) {
  files: [(Str, [u8])] = [
    ("counts", "{counts_header}\nNorth,22:00,60\nNorth,22:01,30\n"),
    ("buses", "{buses_header}\nNorth,22:02,22:02:30,22:04,100\n"),
    ("empty", "{sightings_header}\nNorth,22:04\n"),
  ]

  scenarios.run(main, autostart: false, files: files, scene)
}

pub fn write_csv(file: Str, header: Str, rows: [Text]) {
  write_file(file, "{header}\n" + rows.map(row => "{row}\n").join(""))
}

pub fn write_counts(rows: [Text]) { write_csv("counts", counts_header, rows) }

pub fn write_buses(rows: [Text]) { write_csv("buses", buses_header, rows) }

pub fn write_sightings(rows: [Text]) { write_csv("empty", sightings_header, rows) }

pub fn refusal(exit_code: u8, message: Str) -> CommandResult {
  CommandResult { exit_code, stderr: "shuttle-queue: {message}\n" }
}

// What a refusal suggests if the start of the day seems to cut an evening in two.
pub fn advice(pen: Str) -> Text {
  "If the records of pen '{pen}' run across the start of the day, move it with --day-start HH:MM"
}

// Returns what a command prints, and expects it to succeed with no message.
pub fn report_from(command: Str) -> Text {
  outcome = run_command(command)
  expect outcome.exit_code == 0 and outcome.stderr == ""
  outcome.stdout
}

// Returns one pen's part of what was printed.
pub fn pen_report(printed: Str, pen: Str) -> Text {
  printed.split_text("\n\n\n").first_where(part => part.starts_with("Pen {pen}, "))
    else panic("expected a report on that pen")
}

const saved_reports = embed "command/reports/"

// A test spells out the lines that it's about, and then compares all the rest with one of these.
pub fn saved_report(name: Str) -> Text {
  (_, contents) = saved_reports.first_where(((file, _)) => file == "{name}.txt")
    else panic("expected a file in command/reports")
  contents.utf8_lossy()
}

test "the whole report on a short evening" with scenarios {
  with_tool(() => {
    expect run_command("counts buses empty") == CommandResult { stdout: short_report }
  })
}

test "a reader that goes away ends the tool with 141" with scenarios {
  with_tool(() => {
    process = start_command("counts buses")
    process.close_output()
    expect process.wait_for_exit(1m) == 141
  })
}

test "two pens whose rows are mixed together each get their own report" with scenarios {
  with_tool(() => {
    write_counts(["North,22:01,30", "South,22:00,500", "North,22:00,60", "South,22:09,7"])
    write_buses([
      "South,21:58,21:59,22:02,40",
      "North,22:02,22:02:30,22:04,100",
      "South,22:02,22:02:30,22:04,100",
    ])
    write_sightings(["South,22:02", "North,22:04"])

    printed = run_command("counts buses empty").stdout
    expect printed.starts_with("{short_report}\n\nPen South, 21:58 to 22:10\n")
    expect printed.contains("Arrived 147 = 140 boarded on 2 buses + 7 still waiting.")
  })
}

const example_counts: [u8] = embed "../example/counts.csv"
const example_buses: [u8] = embed "../example/buses.csv"
const example_empty: [u8] = embed "../example/empty.csv"

// The example was simulated person by person, with a counter that missed 9% of them at random. The
// true longest queues were 462 and 183, and the true mean waits were 12:01 and 6:33.
test "the example match is reconstructed closely, and its two causes are told apart"
    with scenarios {
  files = [("counts", example_counts), ("buses", example_buses), ("empty", example_empty)]
  scenarios.run(main, autostart: false, files: files, () => {
    (north, some(south)) = run_command("counts buses empty").stdout.cut_text("Pen South")
      else panic("there are two pens")
    expect north.contains("Arrived 742 = 742 boarded on 11 buses + 0 still waiting.")
    expect north.contains("waited 11:58 (min:sec) on average")
    expect north.contains("23:33:11 to 00:06:27, up to 463 people: mostly missing buses")
    expect south.contains("Arrived 567 = 567 boarded on 9 buses + 0 still waiting.")
    expect south.contains("waited 6:29 (min:sec) on average")
    expect south.contains("23:33:43 to 23:58:18, up to 180 people: mostly slow boarding")
  })
}

test "a column headed Loading says when the bus began to load" with scenarios {
  with_tool(() => {
    write_file("counts", "Pen,Time,Count\nA,22:00,60\n")
    write_file("buses", "pen,arrived,Loading,departed,boarded\nA,22:00,22:08,22:09,60\n")
    write_file("empty", "PEN,TIME\nA,22:09\n")
    expect run_command("counts buses empty") == CommandResult {
      stdout: """
        Pen A, 22:00 to 22:09
          Counted 60, corrected by 0.
          Arrived 60 = 60 boarded on 1 bus + 0 still waiting.
          The longest queue was 60 people, at 22:01:00.
          Those who left waited 8:30 (min:sec) on average, and 8:59 at most.

        Buildups of at least 20 people for at least 5 minutes
          22:00:19 to 22:08:40, up to 60 people: slow boarding
            At the pen       Time  Person-minutes  Share  Blamed on
            Bus not loading  7:41             447    94%  slow boarding
            Bus loading      0:40              26     6%  slow boarding
            People arrived at 5 a minute, and boarded at 60 a minute while a bus was loading.

        Corrections
          From      Seen empty  Counted  Correction  Arrived
          22:00:00    22:09:00       60           0       60

        By minute, with the queue at the end of each
          Minute  Counted  Correction  Arrived  Boarded  No bus  Queue
          22:00        60           0       60        0    0:00     60  ########################
          22:01         0           0        0        0    0:00     60  ########################
          22:02         0           0        0        0    0:00     60  ########################
          22:03         0           0        0        0    0:00     60  ########################
          22:04         0           0        0        0    0:00     60  ########################
          22:05         0           0        0        0    0:00     60  ########################
          22:06         0           0        0        0    0:00     60  ########################
          22:07         0           0        0        0    0:00     60  ########################
          22:08         0           0        0       60    0:00      0

        Waits by arrival minute, until the bus left
          Minute  Arrived  Mean  Longest
          22:00        60  8:30     8:59

        """,
    }
  })
}

test "an hour may have one digit in each of the files" with scenarios {
  with_tool(() => {
    write_counts(["A,3:58,60"])
    write_buses(["A,4:02,4:02:00,4:03,60"])
    write_sightings(["A,4:03:30"])
    expect run_command("counts buses empty --day-start 12:00") == CommandResult {
      stdout: """
        Pen A, 03:58 to 04:04
          Counted 60, corrected by 0.
          Arrived 60 = 60 boarded on 1 bus + 0 still waiting.
          The longest queue was 60 people, at 03:59:00.
          Those who left waited 4:30 (min:sec) on average, and 4:59 at most.

        Buildups of at least 20 people for at least 5 minutes
          None.

        Corrections
          From      Seen empty  Counted  Correction  Arrived
          03:58:00    04:03:30       60           0       60

        By minute, with the queue at the end of each
          Minute  Counted  Correction  Arrived  Boarded  No bus  Queue
          03:58        60           0       60        0    1:00     60  ########################
          03:59         0           0        0        0    1:00     60  ########################
          04:00         0           0        0        0    1:00     60  ########################
          04:01         0           0        0        0    1:00     60  ########################
          04:02         0           0        0       60    0:00      0
          04:03         0           0        0        0    1:00      0

        Waits by arrival minute, until the bus left
          Minute  Arrived  Mean  Longest
          03:58        60  4:30     4:59

        """,
    }
  })
}

const example_plans: [u8] = embed "../example/plans.csv"

test "the example's plans show that the South pen needs a bay, and not more buses" with scenarios {
  files = [
    ("counts", example_counts),
    ("buses", example_buses),
    ("empty", example_empty),
    ("plans", example_plans),
  ]

  scenarios.run(main, autostart: false, files: files, () => {
    expect run_command("counts buses empty --plans plans").stdout.contains("""
      Replays of the same crowd
        Plan          Buses  Bays  Seats  Pace  Visits  Mean  Longest
        As recorded       -     -      -     -       9  6:29    11:41
        9 buses           9     1     70    25       9  4:46     8:53
        a second bay      9     2     70    25      10  1:45     4:12
        within 5        200     1     70    25       9  4:46     8:53  target missed
      """)
  })
}
