// Tests of the ways that the records may be laid out in their files.
import server/scenarios { run_command, write_file }
import /src/main {
  report_from, saved_report, short_report, with_tool, write_buses, write_counts, write_sightings,
}

test "two pens whose rows are mixed together each get their own report" with scenarios {
  with_tool(() => {
    write_counts(["North,22:01,30", "South,22:00,500", "North,22:00,60", "South,22:09,7"])
    write_buses([
      "South,21:58,21:59,22:02,40",
      "North,22:02,22:02:30,22:04,100",
      "South,22:02,22:02:30,22:04,100",
    ])
    write_sightings(["South,22:02", "North,22:04"])

    printed = run_command("counts buses empty").stdout
    expect printed.starts_with("{short_report}\n\nPen South, 21:58 to 22:10\n")
    expect printed.contains("Arrived 147 = 140 boarded on 2 buses + 7 still waiting.")
  })
}

test "a column headed Loading says when the bus began to load" with scenarios {
  with_tool(() => {
    write_file("counts", "Pen,Time,Count\nA,22:00,60\n")
    write_file("buses", "pen,arrived,Loading,departed,boarded\nA,22:00,22:08,22:09,60\n")
    write_file("empty", "PEN,TIME\nA,22:09\n")

    printed = report_from("counts buses empty")
    expect printed.contains("Bus not loading  7:41")
    expect printed == saved_report("capitals-in-headers")
  })
}

test "an hour may have one digit in each of the files" with scenarios {
  with_tool(() => {
    write_counts(["A,3:58,60"])
    write_buses(["A,4:02,4:02:00,4:03,60"])
    write_sightings(["A,4:03:30"])

    printed = report_from("counts buses empty --day-start 12:00")
    expect printed.starts_with("Pen A, 03:58 to 04:04\n")
    expect printed == saved_report("one-digit-hours")
  })
}

test "two gates' counts add up, in any order of rows and columns, at a pen whose name is quoted"
    with scenarios {
  with_tool(() => {
    pen = `"Gate 5, east"`
    write_file(
      "counts",
      "gate,count,time,pen\r\nA,16,22:02,{pen}\r\nB,10,22:00,{pen}\r\nA,14,22:00,{pen}\r\n",
    )
    write_buses(["{pen},22:00,,22:03,50"])
    write_sightings(["{pen},22:03", "{pen},22:02"])

    printed = report_from("counts buses empty")
    expect printed.starts_with("Pen Gate 5, east, 22:00 to 22:03\n  Counted 40, corrected by +10.")
    expect printed == saved_report("two-gates")
  })
}
