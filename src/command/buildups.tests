// Tests of what the command says of each long buildup.
import server/scenarios
import /src/main {
  pen_report, report_from, saved_report, with_tool, write_buses, write_counts, write_sightings,
}

test "each buildup has its own cause, and the last may outlast the records" with scenarios {
  with_tool(() => {
    write_counts(["North,22:00,60", "North,22:04,60", "North,22:05,0"])
    write_buses(["North,22:00,22:02,22:03,60"])
    write_sightings(["North,22:03"])

    printed = report_from("counts buses empty --long-queue 30 --long-minutes 1")
    expect printed.contains("22:00:29 to 22:02:30, up to 60 people: slow boarding\n")
    expect printed.contains("22:04:29 to 22:06:00, up to 60 people: missing buses\n")
    expect printed.contains("The records end before it cleared.\n")
    expect printed == saved_report("two-buildups")
  })
}

test "a delay that's split evenly is blamed on both causes" with scenarios {
  with_tool(() => {
    write_counts(["North,22:00,20"])
    write_buses(["North,22:03:58,22:06:59,22:06:59,20"])
    write_sightings(["North,22:07"])

    printed = report_from("counts buses empty")
    expect printed.contains("up to 20 people: missing buses and slow boarding equally\n")
    expect printed == saved_report("equal-causes")
  })
}

test "a buildup warns of buses that were logged in and out at the same time" with scenarios {
  with_tool(() => {
    write_counts(["A,22:00,200"])
    write_buses([
      "A,22:02,,22:02,50",
      "A,22:04,,22:04,50",
      "A,22:06,,22:06,50",
      "A,22:08,,22:08,50",
    ])

    printed = report_from("counts buses")
    expect printed.contains("Buses took 200 people in visits of no length")
    expect printed == saved_report("no-length-visits")
  })
}

test "the warning leaves out buses that stood, and buildups that always had one" with scenarios {
  with_tool(() => {
    write_counts(["A,22:00,60", "B,22:00,60"])
    write_buses([
      "A,22:02,,22:02,0",
      "A,22:03,22:04,22:04,10",
      "A,22:06,,22:06,1",
      "B,22:00,22:06,22:07,50",
      "B,22:03,,22:03,10",
    ])

    printed = report_from("counts buses")
    expect pen_report(printed, "A").contains("Buses took 1 person in visits of no length")
    expect not pen_report(printed, "B").contains("visits of no length")
    expect printed == saved_report("no-length-among-others")
  })
}

test "the visit of no length that ends a buildup is warned of, but not a later one" with scenarios {
  with_tool(() => {
    write_counts(["A,22:00,60", "A,22:01,60", "B,22:00,60", "B,22:01,60", "C,22:00,60"])
    write_buses([
      "A,22:08,,22:08,120",
      "B,22:08:00,,22:08:00,110",
      "B,22:08:01,,22:08:01,10",
      "C,22:00,22:07,22:09,10",
      "C,22:08,,22:08,50",
    ])

    printed = report_from("counts buses")
    expect pen_report(printed, "A").contains("Buses took 120 people in visits of no length")
    expect pen_report(printed, "B").contains("Buses took 110 people in visits of no length")
    expect not pen_report(printed, "C").contains("visits of no length")
    expect printed == saved_report("no-length-at-the-end")
  })
}
