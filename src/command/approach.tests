// Tests of --approach, for buses whose arrivals are logged before they reach the pen.
import server/scenarios { run_command, write_file }
import /src/main {
  pen_report, report_from, saved_report, with_tool, write_buses, write_counts, write_sightings,
}

// Each bus is logged two minutes before it starts to load.
fn write_barrier_log() {
  write_counts(["North,22:00,60", "North,22:01,60"])
  write_buses(["North,22:01:00,22:03:00,22:04:00,60", "North,22:05:00,22:07:00,22:08:00,60"])
  write_sightings(["North,22:09"])
}

test "the drive from the barrier is blamed on missing buses" with scenarios {
  with_tool(() => {
    write_barrier_log()

    printed = report_from("counts buses empty --approach 90")
    expect printed.contains("to reach the pen 90 seconds after their recorded arrival.\n")
    expect printed.contains("up to 120 people: mostly missing buses\n")
    expect printed == saved_report("approach-90")
  })
}

test "an approach of 0 is the same as none" with scenarios {
  with_tool(() => {
    write_barrier_log()

    printed = report_from("counts buses empty --approach 0")
    expect not printed.contains("reach the pen")
    expect printed.contains("up to 120 people: mostly slow boarding\n")
    expect printed == saved_report("approach-0")
    expect report_from("counts buses empty") == printed
  })
}

test "an approach has to be a whole number from 0 to 600" with scenarios {
  with_tool(() => {
    write_barrier_log()
    outcome = run_command("counts buses empty --approach {each("601", "1.5", "-1", "90s", "")}")
    expect outcome.exit_code == 2 and outcome.stdout == ""
    expect outcome.stderr.lines()[0].contains("--approach")
  })
}

test "an approach of one second opens a gap between two buses" with scenarios {
  with_tool(() => {
    write_counts(["North,22:00,120"])
    write_buses(["North,21:59:30,22:00:00,22:03:00,60", "North,22:03:00,22:03:30,22:06:30,60"])
    write_sightings(["North,22:07"])

    printed = report_from("counts buses empty --approach 1")
    expect printed.contains("to reach the pen 1 second after their recorded arrival.\n")
    expect printed.contains("No bus           0:01")
    expect printed == saved_report("approach-1")
  })
}

test "the longest approach applies to every pen, and runs past midnight" with scenarios {
  with_tool(() => {
    write_counts(["North,23:57,60", "South,23:58,30"])
    write_buses(["North,23:53:00,00:03:00,00:04:00,60", "South,23:48:00,00:03:00,00:04:00,30"])
    write_sightings(["North,00:04"])

    printed = report_from("counts buses empty --approach 600")
    expect pen_report(printed, each("North", "South")).contains("to reach the pen 600 seconds")
    expect printed.contains("23:57:19 to 00:03:40, up to 60 people: mostly missing buses\n")
    expect printed == saved_report("approach-600")
  })
}

test "a bus on the road isn't missed while another is at the pen" with scenarios {
  with_tool(() => {
    write_counts(["North,22:00,120"])
    write_buses(["North,21:59:00,22:00:00,22:04:00,60", "North,22:03:00,22:04:30,22:08:30,60"])
    write_sightings(["North,22:09"])

    printed = report_from("counts buses empty --approach 60")
    expect printed.contains("up to 105 people: slow boarding\n")
    expect printed == saved_report("approach-behind-another-bus")
  })
}

test "an approach leaves the corrections and the replays alone" with scenarios {
  with_tool(() => {
    write_counts(["North,22:00,60", "North,22:01,50"])
    write_buses(["North,21:58:30,22:01:00,22:02:00,60", "North,22:05:00,22:07:20,22:08:20,60"])
    write_sightings(["North,22:09"])
    write_file(
      "plans",
      """
        pen,plan,buses,target,trip,changeover
        North,one bus,1,,5,240
        North,within 3,,3,5,
        """,
    )

    printed = report_from("counts buses empty --plans plans --approach 120")
    expect printed.contains("Counted 110, corrected by +10.\n")
    expect printed.contains(
      "within 3         2     1     60    60       2  0:43     1:25  target met"
    )
    expect printed == saved_report("approach-with-plans")
  })
}

test "the summary says that a bus with no loading is at the pen sooner" with scenarios {
  with_tool(() => {
    write_counts(["North,22:00,100"])
    write_buses(["North,22:04,,22:09,100"])

    printed = report_from("counts buses --approach 120")
    expect printed.contains("sooner, as loading had begun or wasn't recorded: 1 of 1.\n")
    expect printed == saved_report("approach-without-loading")
  })
}

test "each pen counts the visits that load before their approach is over, even empty ones"
    with scenarios {
  with_tool(() => {
    write_counts(["North,22:00,90", "South,22:00,30"])
    write_buses([
      "North,22:00:00,22:01:30,22:02:00,30",
      "North,22:02:00,22:03:29,22:04:00,30",
      "North,22:04:00,,22:04:30,0",
      "North,22:05:00,22:07:00,22:08:00,30",
      "South,22:00:00,22:01:30,22:02:00,30",
    ])
    write_sightings(["North,22:08", "South,22:02"])

    printed = report_from("counts buses empty --approach 90")
    expect pen_report(printed, "North").contains("wasn't recorded: 2 of 4.\n")
    expect not pen_report(printed, "South").contains("sooner")
    expect printed == saved_report("approach-cut-short")
  })
}
