// Runs the command on generated evenings, which are written out as files.
import random
import server/scenarios { CommandResult, run_command, write_file }
import /src/main { advice, with_tool }
import /src/plans { Plan }
import /src/records { Bus, Count, Pen }
import /src/report
import /src/samples { buses_header, counts_header, sightings_header, small, usual }

// A time from just before a late evening to just after it.
type LateTime = Int where 85_900 <= it <= 87_000

test "one pen's rows never change another's report" (seeds: [u64; 3], order: u64) with scenarios {
  // The names are nearly the same, and the evenings overlap.
  pens = [late_pen("North", seeds[0]), late_pen("north", seeds[1]), late_pen("North 2", seeds[2])]
  alone = pens.map(pen => report.for_pen(pen, small))
  with_tool(() => {
    write_records(pens, order)

    together = run_command("counts buses empty --long-queue 5 --long-minutes 1")
    expect together.exit_code == 0 and together.stderr == ""
    expect together.stdout.replace("\n\n\n", "\n|").split('|').map(part => Text(part)).sorted()
      == alone.sorted()
  })
}

test "wherever the day starts, an evening is read in its true order or refused" (
  seed: u64,
  day_start: LateTime,
) with scenarios {
  pen = late_pen("North", seed)
  times = pen.counts.map(count => count.minute)
    + pen.buses.flat_map(bus => [bus.arrived_at, bus.departed_at])
    + pen.seen_empty
  with_tool(() => {
    write_records([pen], seed)
    outcome = run_command("counts buses empty --day-start {clock_text(day_start)}")
    if times.any(at => at < day_start) and times.any(at => at >= day_start) {
      expect outcome.exit_code == 1 and outcome.stdout == ""
      expect outcome.stderr.contains(advice("North"))
    } else {
      expect outcome == CommandResult { stdout: report.for_pen(pen, usual) }
    }
  })
}

test "capitals in a header, or an hour's leading zero, never change a report" (
  seed: u64,
  spelling: u64,
) with scenarios {
  pen = late_pen("North", seed)
  with_tool(() => {
    write_export("counts", counts_header, count_rows(pen), spelling)
    write_export("buses", buses_header, bus_rows(pen), spelling)
    write_export("empty", sightings_header, sighting_rows(pen), spelling)
    expect run_command("counts buses empty") == CommandResult { stdout: report.for_pen(pen, usual) }
  })
}

test "plans never change each other's figures, or the rest of the report" (seeds: [u64; 5])
    with scenarios {
  names = ["first", "second", "third"]
  rows = List.filled_by(3, i => {
    plan_line(if i == 1 { "South" } else { "North" }, samples.drawn_plan(names[i], seeds[i]))
  })

  with_tool(() => {
    write_records([late_pen("North", seeds[3]), late_pen("South", seeds[4])], seeds[0])
    without = run_command("counts buses empty").stdout
    expect report_with_plans([]) == without

    together = report_with_plans(rows)
    rest = together.split_text("\n\n").filter(part => not part.starts_with("Replays"))
    expect rest.join("\n\n") == without
    for i, name in names {
      expect printed_row(together, name) == printed_row(report_with_plans([rows[i]]), name)
    }
  })
}

// Moves a generated evening to start at 23:53, so that it runs past midnight.
fn late_pen(name: Str, seed: u64) -> Pen {
  pen = samples.busy_pen(seed)
  start = 85_980
  Pen {
    name,
    counts: pen.counts.map(count => Count { ..count, minute: start + count.minute }),
    buses: pen.buses.map(bus => Bus {
      arrived_at: start + bus.arrived_at,
      loading_at: start + bus.loading_at,
      departed_at: start + bus.departed_at,
      boarded: bus.boarded,
    }),
    seen_empty: pen.seen_empty.map(at => start + at),
  }
}

fn clock_text(at: Int) -> Text {
  [at / 3600 % 24, at / 60 % 60, at % 60].map(part => part.zero_pad(2)).join(":")
}

fn count_rows(pen: Pen) -> List<Text> {
  pen.counts.map(count => "{pen.name},{clock_text(count.minute)},{count.people}")
}

fn bus_rows(pen: Pen) -> List<Text> {
  pen.buses.map(bus => {
    times = [bus.arrived_at, bus.loading_at, bus.departed_at].map(at => clock_text(at)).join(",")
    "{pen.name},{times},{bus.boarded}"
  })
}

fn sighting_rows(pen: Pen) -> List<Text> { pen.seen_empty.map(at => "{pen.name},{clock_text(at)}") }

fn write_shuffled(file: Str, header: Str, take rows: List<Text>, seed: u64) {
  var rng = random.new(seed)
  rng.shuffle(edit rows)
  write_file(file, "{header}\n{rows.join("\n")}")
}

fn write_records(pens: [Pen], order: u64) {
  write_shuffled("counts", counts_header, pens.flat_map(count_rows), order)
  write_shuffled("buses", buses_header, pens.flat_map(bus_rows), order)
  write_shuffled("empty", sightings_header, pens.flat_map(sighting_rows), order)
}

// Writes a file as a spreadsheet might, with any capitals in its header, and some hours of one
// digit. It also gets two columns of notes, whose names may or may not come out the same.
fn write_export(file: Str, header: Str, rows: [Text], seed: u64) {
  var rng = random.new(seed), text = ""
  for letter in "{header},n,n".chars {
    text.add(if rng.below(2) == 0 { "{letter}".upper_ascii() } else { "{letter}" })
  }

  for row in rows {
    text.add("\n")
    for cell in row.split(',') {
      is_short = cell.contains(":") and rng.below(2) == 0
      text.add("{if is_short { cell.trim_prefix("0") } else { cell }},")
    }

    text.add("wet,late")
  }

  write_file(file, text)
}

fn plan_line(pen: Str, plan: Plan) -> Text {
  hire = match plan.hire {
    :buses(fleet) => "{fleet},"
    :target(minutes) => ",{minutes}"
  }

  service = plan.service
  "{pen},{plan.name},{hire},{service.trip},{service.bays},{service.seats},{service.pace},"
    + "{service.hold},{service.changeover}"
}

fn report_with_plans(rows: [Text]) -> Text {
  header = "pen,plan,buses,target,trip,bays,seats,pace,hold,changeover"
  write_file("plans", "{header}\n{rows.join("\n")}")
  outcome = run_command("counts buses empty --plans plans")
  expect outcome.exit_code == 0
  outcome.stdout
}

// The words of the one row that has this name, since the columns' widths depend on the others.
fn printed_row(printed: Str, name: Str) -> Text {
  rows = printed.lines().filter(line => line.starts_with("  {name} "))
  expect rows.size == 1
  rows[0].words().list().join(" ")
}
