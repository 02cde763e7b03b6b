// Tests of the corrections that the command lists, and of its warning when they're large.
import server/scenarios { run_command, write_file }
import /src/main {
  pen_report, report_from, saved_report, with_tool, write_buses, write_counts, write_sightings,
}

test "a sighting in the middle of a minute can correct a faultless counter" with scenarios {
  with_tool(() => {
    write_counts(["North,22:00,60"])
    write_buses(["North,22:00:00,,22:00:30,60"])
    write_sightings(["North,22:00:30"])

    printed = report_from("counts buses empty")
    expect printed.contains("Counted 60, corrected by +30.\n")
    expect printed.contains("Arrived 90 = 60 boarded on 1 bus + 30 still waiting.\n")
    expect printed == saved_report("sighting-within-a-minute")
  })
}

test "a bus whose people are shown boarding at another time is listed" with scenarios {
  with_tool(() => {
    write_counts(["A,22:00,60"])
    write_buses(["A,22:00,,22:10,60", "A,22:04,,22:05,40"])
    write_sightings(["A,22:02"])

    printed = report_from("counts buses empty")
    expect printed.contains("22:05:00: 40 people on a bus that left then can't be shown boarding")
    expect printed == saved_report("shortfall")
  })
}

// Ten people enter each minute from 22:00 to 22:49, and a bus takes 50 of them every five minutes.
// The counts and the bus log stop after the given numbers of rows.
fn write_steady_evening(minutes: Int, visits: Int) {
  write_counts(List.filled_by(minutes, i => "North,22:{i.zero_pad(2)},10"))
  write_buses(
    List.filled_by(
      visits,
      i => "North,22:{(i * 5 + 4).zero_pad(2)},,22:{(i * 5 + 5).zero_pad(2)},50",
    )
  )
  write_sightings(["North,22:50"])
  write_file("plans", "pen,plan,target,trip\nNorth,within 10,10,20\n")
}

test "large corrections are warned of when the bus log stops partway" with scenarios {
  with_tool(() => {
    write_steady_evening(50, 2)

    printed = report_from("counts buses empty --plans plans")
    expect printed.contains("corrected by -400.\n  The corrections come to 400 people, so doubt")
    expect printed.contains("target met\n  The corrections are large, so doubt these replays.\n\n")
    expect printed.starts_with(saved_report("bus-log-stops-opening"))
  })
}

test "large corrections are warned of when the counter stops partway" with scenarios {
  with_tool(() => {
    write_steady_evening(50, 10)
    expect not run_command("counts buses empty --plans plans").stdout.contains("doubt")

    write_steady_evening(5, 10)
    printed = run_command("counts buses empty --plans plans").stdout
    expect printed.contains("corrected by +450.\n  The corrections come to 450 people, so doubt")
    expect printed.contains("The longest queue was 453 people")
    expect printed.contains("target met\n  The corrections are large, so doubt these replays.\n\n")
  })
}

test "large corrections are at least 20 people, and at least a third of the count" with scenarios {
  with_tool(() => {
    write_counts(["A,22:00,60", "B,22:00,61", "C,22:00,0", "D,22:00,0"])
    write_buses([
      "A,22:01,,22:02,80",
      "B,22:01,,22:02,81",
      "C,22:01,,22:02,19",
      "D,22:01,,22:02,20",
    ])
    write_sightings(["A,22:02", "B,22:02", "C,22:02", "D,22:02"])
    write_file("plans", "pen,plan,buses,trip\nB,one bus,1,10\nD,one bus,1,10\n")

    printed = report_from("counts buses empty --plans plans")
    expect pen_report(printed, each("A", "D")).contains("The corrections come to 20 people")
    expect not pen_report(printed, each("B", "C")).contains("doubt")
    expect pen_report(printed, "D").contains("The corrections are large, so doubt these replays.")
    expect printed == saved_report("large-corrections-limits")
  })
}

test "large corrections don't cancel out, and leave out people who were moved earlier"
    with scenarios {
  with_tool(() => {
    write_counts(["North,22:00,600", "South,22:00,10", "South,22:02,90"])
    write_buses([
      "North,22:04:10,,22:04:50,600",
      "South,22:00,,22:01,50",
      "South,22:03,,22:04,50",
    ])
    write_sightings(["North,22:04", "South,22:04"])
    write_file("plans", "pen,plan,buses,trip\nNorth,one bus,1,10\n")

    printed = report_from("counts buses empty --plans plans")
    expect pen_report(printed, "North").contains("The corrections come to 1,200 people")
    expect pen_report(printed, "South").contains("40 people moved earlier")
    expect not pen_report(printed, "South").contains("doubt")
    expect printed == saved_report("large-corrections-both-ways")
  })
}
