// Tests of the records that the command refuses. Mistakes in plans are in replays.tests.
import server/scenarios { run_command, write_file }
import /src/main {
  advice, refusal, with_tool, write_buses, write_counts, write_csv, write_sightings,
}
import /src/samples { buses_header }

test "a mistake is reported with its file and line, and nothing is printed" with scenarios {
  with_tool(() => {
    expect run_command("counts x") == refusal(2, "\"x\": no such file or folder")

    write_file("bad", "pen,time\nNorth,22:04\nSouth,22:04\n")
    expect run_command("counts buses bad")
      == refusal(1, "bad: line 3: the counts don't name this pen")

    write_file("bad", "pen,time,count\nNorth,22:00,-4\n")
    expect run_command("bad buses") == refusal(1, "bad: count: must be 0 to 1000000, on line 2")

    write_file("bad", "pen,time,count\nNorth,22:0,4\n")
    expect run_command("bad buses")
      == refusal(1, "bad: time: must be a time of day, such as 09:30, on line 2")
    expect run_command("buses counts")
      == refusal(1, "buses: line 1: expected a header that has the column 'time'")

    write_file("bad", "pen,time,count\n")
    write_file("none", "pen,arrived,departed,boarded\n")
    expect run_command("bad none") == refusal(1, "bad: there are no counts")
  })
}

test "a file of buses that doesn't exist is named" with scenarios {
  with_tool(() => {
    write_counts(["North,22:00,60"])
    expect run_command("counts missing.csv")
      == refusal(2, "\"missing.csv\": no such file or folder")
  })
}

test "a count has to be for a whole minute" with scenarios {
  with_tool(() => {
    write_counts(["North,22:00,60", "North,22:01:30,60"])
    write_buses(["North,22:02,,22:03,120"])
    expect run_command("counts buses")
      == refusal(1, "counts: line 3: a count's time has to be the start of a minute")
  })
}

test "a file of another kind isn't read as an evening with no buses" with scenarios {
  with_tool(() => {
    write_file("unseen", "pen,time\n")
    expect run_command("counts unseen")
      == refusal(1, "unseen: line 1: expected a header that has the column 'arrived'")
  })
}

test "a file with both loading and Loading is refused" with scenarios {
  with_tool(() => {
    write_csv("buses", "{buses_header},Loading", ["A,22:00,22:08,22:09,60,22:01"])
    write_counts(["A,22:00,60"])
    expect run_command("counts buses")
      == refusal(1, "buses: two columns have the same name, on line 1")
  })
}

test "an evening that crosses 04:00 is refused, until --day-start is moved" with scenarios {
  with_tool(() => {
    write_counts(["A,03:58,60"])
    write_buses(["A,04:02,04:02,04:03,60"])
    expect run_command("counts buses")
      == refusal(1, "there's a gap of over 16 hours, from 04:03:00 to 03:58:00. {advice("A")}")
    expect run_command("counts buses --day-start 12:00").stdout
      .contains("Arrived 60 = 60 boarded on 1 bus + 0 still waiting.")
  })
}

test "a bus that stands across 04:00 is refused at its line, with advice" with scenarios {
  with_tool(() => {
    write_counts(["North,03:50,60"])
    write_buses(["North,03:58,,04:02,60"])
    out_of_order = "buses: line 2: a bus has to arrive, start loading and depart in that order"
    expect run_command("counts buses") == refusal(1, "{out_of_order}. {advice("North")}")
  })
}

test "a stray sighting at one pen means that no pen gets a report" with scenarios {
  with_tool(() => {
    write_counts(["North,22:00,10", "South,22:00,10"])
    write_buses(["North,22:01,,22:02,10", "South,22:01,,22:02,10"])
    write_sightings(["South,05:59:59"])
    expect run_command("counts buses empty")
      == refusal(1, "there's a gap of over 16 hours, from 05:59:59 to 22:00:00. {advice("South")}")

    // Another pen's records don't fill the gap.
    write_sightings(["South,05:59:59", "North,14:00"])
    expect run_command("counts buses empty").exit_code == 1

    // Exactly 16 hours is accepted.
    write_sightings(["South,06:00"])
    expect run_command("counts buses empty").exit_code == 0
  })
}
