import ./samples { buses_header }

fn with_counts(rows: Str) -> Records {
  var records = Records(time.TimeOfDay { hour: 4, minute: 0, second: 0, ms: 0 })
  records.add_counts("pen,time,count\n{rows}")
  records
}

fn with_buses(rows: Str) -> Records {
  var records = with_counts("North,22:00,5")
  records.add_buses("{buses_header}\n{rows}")
  records
}

test "rows are sorted into pens, and the night runs past midnight" {
  var records = with_counts("North,23:59,5\nSouth,04:00,1\n North , 00:00 , 7\n")
  records.add_buses("bus,boarded,pen,departed,arrived\nX1,12,North,00:01:30,23:59\n")
  records.add_sightings("pen,time\nNorth,03:59:59\n")

  expect records.pens.keys() == ["North", "South"]
  expect records.pens.get("South")?.counts == [Count { minute: 14_400, people: 1 }]
  expect records.pens.get("North") == Pen {
    name: "North",
    counts: [Count { minute: 86_340, people: 5 }, Count { minute: 86_400, people: 7 }],
    buses: [Bus { arrived_at: 86_340, loading_at: 86_340, departed_at: 86_490, boarded: 12 }],
    seen_empty: [100_799],
  }
}

test "a bus with no loading time loads as soon as it arrives" {
  records = with_buses("North,22:00,,22:05,5\nNorth,22:00,22:01,22:05,5")
  pen = records.pens.get("North") else panic("it has a count")
  expect pen.buses.map(bus => bus.loading_at - bus.arrived_at) == [0, 60]
}

test "a row that can't be right is refused, with its line" {
  expect with_counts("North,22:00,1\n,22:01,1") fails BadRow { line: 3, problem: :blank_pen }
  expect with_counts("North,22:00:30,1") fails BadRow { line: 2, problem: :partial_minute }
  expect with_counts(
    "North,{each("22:00,-1", "22:00,1.5", "22:00,1000001", "25:00,1", ",1")}"
  ) fails csv.RecordError { line: 2, .. }
  expect with_buses("Nrth,22:00,,22:05,5") fails BadRow { line: 2, problem: :unknown_pen }
  expect with_buses(
    "North,{each("22:06,,22:05", "22:01,22:00,22:05", "22:00,22:06,22:05")},5"
  ) fails BadRow { line: 2, problem: :out_of_order(none) }

  var records = with_counts("North,22:00,5")
  expect records.add_sightings("pen,time\nSouth,22:00") fails BadRow {
    line: 2,
    problem: :unknown_pen,
  }
}

test "a file may have no rows, but it has to have a header" {
  var records = with_counts("North,22:00,5")
  expect records.add_buses("pen,arrived,departed,boarded\n") succeeds
  expect records.add_buses(each("", "North,22:00,22:05,5\n")) fails MissingColumn { name: "pen" }
}

test "a row that repeats another is kept" {
  var records = with_buses("North,22:00,,22:05,5\nNorth,22:00,,22:05,5")
  records.add_counts("pen,time,count\nNorth,22:00,5")
  pen = records.pens.get("North") else panic("it has a count")
  expect pen.counts.size == 2 and pen.buses.size == 2
}

test "fractions of a second are dropped" {
  expect with_buses("North,22:00:00.9,22:00:01.5,22:00:02.999,5").pens.get("North")?.buses
    == [Bus { arrived_at: 79_200, loading_at: 79_201, departed_at: 79_202, boarded: 5 }]
}

test "a spreadsheet's export is read, with its byte-order mark and its line endings" {
  var records = with_counts("North,22:00,5")
  records.add_sightings("\u{feff}pen, time\r\nNorth,22:04\r\n\r\n")
  expect records.pens.get("North")?.seen_empty == [79_440]
}

test "a header is accepted just if it has every column that's needed" {
  file = each("counts", "buses", "empty")
  columns = ["pen", "time", "count", "arrived", "loading", "departed", "boarded"]
  header = columns.filter(_ => each(true, false))
  needed: List<Str> = match file {
    "counts" => ["pen", "time", "count"]
    "buses" => ["pen", "arrived", "departed", "boarded"]
    else => ["pen", "time"]
  }

  var records = with_counts("North,22:00,5"), is_accepted = true
  {
    match file {
      "counts" => records.add_counts(header.join(","))
      "buses" => records.add_buses(header.join(","))
      else => records.add_sightings(header.join(","))
    }
  } catch _ {
    is_accepted = false
  }

  expect is_accepted == needed.all(column => header.has(column))
}

test "any of a pen's times can fill a gap" {
  var records = with_counts("North,04:00,1\nNorth,03:00,1")
  expect records.check_gaps() fails SplitEvening { pen: "North", .. }

  match each("count", "arrived", "loading", "departed", "sighting") {
    "count" => records.add_counts("pen,time,count\nNorth,20:00,0")
    "arrived" => records.add_buses("{buses_header}\nNorth,20:00,03:00,03:00,0")
    "loading" => records.add_buses("{buses_header}\nNorth,04:00,20:00,03:00,0")
    "departed" => records.add_buses("{buses_header}\nNorth,04:00,04:00,20:00,0")
    else => records.add_sightings("pen,time\nNorth,20:00")
  }

  expect records.check_gaps() succeeds
}

test "a gap is measured from the start of a count's minute" {
  var records = with_counts("North,04:00,1")
  records.add_sightings("pen,time\nNorth,20:00:01")
  expect records.check_gaps() fails SplitEvening { gap: Gap { from: 14_400, to: 72_001 }, .. }
}

test "a column that's read can't appear twice, even in a file with no rows" {
  var records = with_counts("North,22:00,5")
  repeated = each("pen", "PEN", " Arrived ", "Loading", "departeD", "boarded ")
  expect records.add_buses("{buses_header},{repeated}\n") fails csv.ParseError {
    line: 1,
    kind: :duplicate_column,
  }

  // Only the other files read these.
  expect records.add_buses("pen,arrived,departed,boarded,time,Time,count,count,,\n") succeeds
}

test "a mistake keeps its line, however the header is laid out" {
  header = each(
    "\u{feff}\"Pen\",Time,\r\n\r\n\r\n",
    "\n\nPEN,TIME,NOTE\n",
    "Pen,Time,\"seen,\nor \"\"heard\"\"\nby\"\n",
  )

  var records = with_counts("North,22:00,5")
  expect records.add_sightings("{header}North,22:04,\nnorth,22:05,\n") fails BadRow {
    line: 5,
    problem: :unknown_pen,
  }
}

test "only the hour may have one digit" {
  expect with_buses("North, 9:05 ,9:05:30,0:05,5").pens.get("North")?.buses
    == [Bus { arrived_at: 32_700, loading_at: 32_730, departed_at: 86_700, boarded: 5 }]

  wrong = each("9:5", "09:5", "9:05:3", "9:5:30", "009:05", ":05", "9", "9:", "-9:05", "9:60")
  expect with_buses("North,9:00,{wrong},10:00,5") fails csv.RecordError {
    column: "loading",
    line: 2,
    ..,
  }
}

// One bus took 60 people in 90 seconds.
const one_visit = "North,22:00,22:00:30,22:02,60"

fn plans_in(text: Str, buses: Str = one_visit) -> List<Plan> {
  var records = with_buses(buses)
  records.add_plans(text)
  records.plans_for("North")
}

fn default_service(buses: Str) -> Service {
  plans_in("pen,plan,buses,trip\nNorth,a,1,10", buses)[0].service
}

test "a plan's columns are read by name, and one that's blank or absent has its default" {
  header = "Changeover, HOLD ,pace,seats,bays,trip,target,buses,Plan,pen,note"
  expect plans_in("{header}\n0,0,5,4,3,2,1,, a ,North,x") == [
    Plan {
      name: "a",
      hire: :target(1),
      service: Service { trip: 2, bays: 3, seats: 4, pace: 5, hold: 0, changeover: 0 },
    },
  ]

  sparse = each("{header}\n, ,,,,10, ,2,a,North,", "pen,plan,buses,trip\nNorth,a,2,10")
  expect plans_in(sparse) == [
    Plan {
      name: "a",
      hire: :buses(2),
      service: Service { trip: 10, bays: 1, seats: 60, pace: 40, hold: 3, changeover: 20 },
    },
  ]
}

test "plans are sorted into pens in their file's order, and may share a name" {
  var records = with_counts("North,22:00,5\nSouth,22:00,0\nWest,22:00,5")
  rows = ["North,b,3", "South,c,1", "North,a,2", "North,b,1"].map(row => "{row},10,50,50")
  records.add_plans("pen,plan,buses,trip,seats,pace\n{rows.join("\n")}")
  expect records.plans_for("North").map(plan => "{plan.name} {plan.hire}")
    == ["b buses(3)", "a buses(2)", "b buses(1)"]
  expect records.plans_for("South").size == 1 and records.plans_for("West").is_empty()
}

test "each of a plan's numbers has to be whole, and within its limits" {
  (column, low, high) = each(
    ("buses", 1, 200),
    ("target", 1, 240),
    ("trip", 1, 240),
    ("bays", 1, 20),
    ("seats", 1, 1000),
    ("pace", 1, 1000),
    ("hold", 0, 60),
    ("changeover", 0, 600),
  )
  others = match column {
    "buses" | "target" => "trip,note"
    "trip" => "buses,note"
    else => "buses,trip"
  }

  start = "pen,plan,{others},{column}\nNorth,a,1,1,"
  for fits in [low, high] { expect plans_in("{start}{fits}") succeeds }
  for wrong in ["{low - 1}", "{high + 1}", "1.5", "two", "99999999999999999999"] {
    expect plans_in("{start}{wrong}") fails csv.RecordError { line: 2, .. }
  }
}

test "a plan needs a known pen, a name, a trip, and either buses or a target" {
  start = "pen,plan,buses,target,trip\nNorth,fine,2,,10\n"
  expect plans_in("{start}{each("north", "")},a,2,,10") fails BadRow {
    line: 3,
    problem: :unknown_pen,
  }

  expect plans_in("{start}North, ,2,,10") fails BadRow { line: 3, problem: :blank_plan }
  expect plans_in("{start}North,a,2,,") fails csv.RecordError { line: 3, column: "trip", .. }
  expect plans_in("{start}North,a,{each(",", "2,15")},10") fails BadRow {
    line: 3,
    problem: :buses_or_target,
  }
}

test "a file of plans may have no rows, but its header is checked" {
  expect plans_in("pen,plan,trip\n").is_empty()
  expect plans_in("pen,plan,buses\n") fails MissingColumn { name: "trip" }
  expect plans_in("pen,plan,trip,bays,Bays\n") fails csv.ParseError { kind: :duplicate_column, .. }
}

test "the default pace is the median of the loading buses' paces, each rounded up" {
  // These paces are 37.2, 10 and 90. The first counts from its loading, and not its arrival.
  three = "North,22:00,22:01:10,22:02,31\nNorth,22:03,,22:04,10\nNorth,22:05,,22:05:20,30"
  expect default_service(three).pace == 38
  expect default_service("{three}\nNorth,22:06,,22:07,50").pace == 50

  // A bus that took nobody or loaded in no time has no pace, but any load may be the largest.
  service = default_service(three + "\nNorth,22:06,,22:07,0".repeat(2))
  expect service.pace == 38 and service.seats == 31
  expect default_service("{three}\nNorth,22:06,22:07,22:07,45") == Service { ..service, seats: 45 }
}

test "a default may be more than a plan could give" {
  expect default_service("North,22:00,,22:00:01,1000000")
    is Service { seats: 1_000_000, pace: 60_000_000, .. }
}

test "a default that the records can't give is refused, but only if it's needed" {
  header = "pen,plan,buses,trip,seats,pace\n"
  nobody = each("", "North,22:00,,22:05,0")
  expect plans_in("{header}North,a,1,10,,50", nobody) fails BadRow { line: 2, problem: :no_seats }
  expect plans_in("{header}North,a,1,10,50,", nobody) fails BadRow { line: 2, problem: :no_pace }
  expect plans_in("{header}North,a,1,10,50,50", nobody) succeeds

  at_once = "North,22:00,22:05,22:05,60"
  expect default_service(at_once) fails BadRow { line: 2, problem: :no_pace }
  expect plans_in("{header}North,a,1,10,,50", at_once) succeeds
}
