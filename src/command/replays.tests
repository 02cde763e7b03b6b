// Tests of --plans, which replays a pen's crowd with other buses.
import server/scenarios { CommandResult, run_command, write_file }
import /src/main {
  refusal, report_from, saved_report, with_tool, write_buses, write_counts, write_sightings,
}

// Expects the report that's printed without plans, with this section added to its last pen.
fn expect_replays(files: Str, replays: Str) {
  without = run_command(files).stdout
  parts = without.split_text("\nCorrections\n").list()
  before = parts[..parts.size - 1].join("\nCorrections\n")
  expect run_command("{files} --plans plans")
    == CommandResult { stdout: "{before}\n{replays}\n{without[before.size..]}" }
}

// The second bus came ten minutes after the first had left.
fn write_late_bus() {
  write_counts(["North,22:00,60", "North,22:01,60"])
  write_buses(["North,22:00:40,22:01:00,22:02:00,60", "North,22:12:00,22:12:20,22:13:20,60"])
  write_sightings(["North,22:14"])
}

test "plans with a fleet are replayed in the file's order" with scenarios {
  with_tool(() => {
    write_late_bus()
    write_file(
      "plans",
      """
        pen,plan,buses,trip,bays,pace
        North,one bus,1,10,,
        North,two buses,2,10,,
        North,faster door,1,10,,120
        North,two bays,2,10,2,
        """,
    )
    expect_replays(
      "counts buses empty",
      """
        Replays of the same crowd
          Plan         Buses  Bays  Seats  Pace  Visits  Mean  Longest
          As recorded      -     -      -     -       2  6:40    12:19
          one bus          1     1     60    60       2  6:00    11:39
          two buses        2     1     60    60       2  1:00     1:39
          faster door      1     1     60   120       2  5:26    10:50
          two bays         2     2     60    60       2  0:40     1:19
        """,
    )
  })
}

test "a plan with a target shows the smallest fleet that meets it" with scenarios {
  with_tool(() => {
    write_late_bus()
    write_file(
      "plans",
      """
        Plan,Pen,Target,Trip,Seats,Pace,Changeover,Note
        within 5,North,5,10,30,,,minibuses
        within 12,North,12,10,30,,,minibuses
        exactly 11,North,11,10,,,0,
        a second over,North,11,10,,,1,
        slow door,North,5,10,,10,,
        """,
    )
    expect_replays(
      "counts buses empty",
      """
        Replays of the same crowd
          Plan           Buses  Bays  Seats  Pace  Visits  Mean  Longest
          As recorded        -     -      -     -       2  6:40    12:19
          within 5           4     1     30    60       4  1:05     1:49  target met
          within 12          2     1     30    60       4  5:40    10:59  target met
          exactly 11         1     1     60    60       2  5:31    11:00  target met
          a second over      2     1     60    60       2  0:31     1:01  target met
          slow door        200     1     60    10       2  8:30    11:39  target missed
        """,
    )
  })
}

test "a shorter hold can meet a missed target, and one bus meets any at an unused pen"
    with scenarios {
  with_tool(() => {
    write_counts(List.filled_by(5, i => "North,22:0{i},10") + ["South,22:00,0"])
    write_buses(["North,22:04,,22:05,50"])
    write_sightings(["North,22:05"])
    write_file(
      "plans",
      """
        pen,plan,target,trip,hold,seats,pace
        North,usual hold,3,20,,,
        North,short hold,3,20,1,,
        South,unused,1,20,,50,50
        """,
    )

    printed = report_from("counts buses empty --plans plans")
    expect printed.contains("""
        usual hold     200     1     50    50       2  1:58     3:19  target missed
        short hold       4     1     50    50       4  0:43     1:20  target met
      """)
    expect printed.contains(
      "unused           1     1     50    50       0     -        -  target met"
    )
    expect printed == saved_report("target-and-hold")
  })
}

test "buses hold for more people, and leave in order" with scenarios {
  with_tool(() => {
    write_counts(["North,22:00,60", "North,22:01,5", "North,22:10,2"])
    write_buses(["North,22:11,,22:12,67"])
    write_sightings(["North,22:12"])
    write_file(
      "plans",
      """
        pen,plan,buses,trip,bays,seats,pace,hold,changeover
        North,in order,3,30,2,60,10,1,0
        North,no hold,3,30,1,60,60,0,120
        North,long hold,1,30,1,70,60,15,0
        """,
    )
    expect_replays(
      "counts buses empty",
      """
        Replays of the same crowd
          Plan         Buses  Bays  Seats  Pace  Visits   Mean  Longest
          As recorded      -     -      -     -       1  11:07    11:59
          in order         3     2     60    10       3   5:18     6:00
          no hold          3     1     60    60       4   2:52    24:16
          long hold        1     1     70    60       1  14:08    15:00
        """,
    )
  })
}

test "people who enter late in a bus's hold still need time to board" with scenarios {
  with_tool(() => {
    write_counts(["North,22:00,1", "North,22:02,69"])
    write_buses(["North,22:02,,22:05,70"])
    write_sightings(["North,22:05"])
    write_file(
      "plans",
      """
        pen,plan,buses,target,trip,seats,pace
        North,within 3,,3,20,70,25
        North,within 5,,5,20,70,25
        North,fast door,1,,20,70,1000
        North,spare seats,1,,20,80,25
        """,
    )

    printed = report_from("counts buses empty --plans plans")
    expect printed.contains(
      "within 3       200     1     70    25       1  2:18     4:17  target missed"
    )
    expect printed.contains("fast door        1     1     70  1000       1  0:32     2:31\n")
    expect printed == saved_report("latecomers")
  })
}

test "replays note who is still waiting, and that counts are unchecked" with scenarios {
  with_tool(() => {
    write_counts(["North,22:00,30"])
    write_buses([])
    write_file(
      "plans",
      """
        pen,plan,buses,target,trip,seats,pace
        North,one taxi,1,,120,4,7
        North,taxis,,2,120,4,7
        North,a coach,,5,120,50,30
        """,
    )
    expect_replays(
      "counts buses",
      """
        Replays of the same crowd
          Plan         Buses  Bays  Seats  Pace  Visits   Mean  Longest
          As recorded      -     -      -     -       0      -        -  30 still waiting
          one taxi         1     1      4     7       2  61:15   121:41  22 still waiting
          taxis          200     1      4     7       8   3:34     8:48  target missed
          a coach          1     1     50    30       1   2:50     3:19  target met
          Some counts are unchecked, so these waits may be too short.
        """,
    )
  })
}

test "only a pen with plans gets replays, and its records give the defaults" with scenarios {
  with_tool(() => {
    write_counts(["East,23:58,10", "West,23:59,100"])
    write_buses([
      "East,23:59,,00:00,10",
      "West,00:00:00,,00:00:45,20",
      "West,00:01:00,00:01:10,00:02:00,31",
      "West,00:02:30,,00:02:30,45",
      "West,00:02:40,,00:03:00,0",
      "West,00:03:10,,00:03:10,24",
    ])
    write_sightings(["West,00:04"])
    write_file("plans", "pen,plan,buses,trip\nWest,from the records,2,5\n")
    expect_replays(
      "counts buses empty",
      """
        Replays of the same crowd
          Plan              Buses  Bays  Seats  Pace  Visits  Mean  Longest
          As recorded           -     -      -     -       5  2:42     3:21
          from the records      2     1     45    38       3  3:41     9:06
        """,
    )
  })
}

test "a mistake in the plans is reported with its file and line" with scenarios {
  with_tool(() => {
    command = "counts buses empty --plans plans"
    write_late_bus()
    expect run_command(command) == refusal(2, "\"plans\": no such file or folder")

    write_file("plans", "pen,plan,buses,target,trip\nNorth,fine,2,,10\nNorth,both,2,15,10\n")
    expect run_command(command)
      == refusal(1, "plans: line 3: a plan needs exactly one of 'buses' and 'target'")

    write_file("plans", "pen,plan,buses,trip\nNroth,misspelt,2,10\n")
    expect run_command(command) == refusal(1, "plans: line 2: the counts don't name this pen")

    write_file("plans", "pen,plan,buses,trip\nNorth,too many,201,10\n")
    expect run_command(command) == refusal(1, "plans: buses: must be 1 to 200, on line 2")

    write_file("plans", "pen,plan,buses,trip\nNorth,no pace,2,10\n")
    write_buses(["North,22:02,,22:02,60", "North,22:13,,22:13,60"])
    expect run_command(command) == refusal(
      1,
      "plans: line 2: the plan needs 'pace', since no bus at this pen spent time loading anybody",
    )
  })
}
