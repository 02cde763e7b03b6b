// Reads the printed report back, as a planner would, and checks it against generated records.
import ./buildups
import ./clock
import ./plans
import ./queue { Queue }
import ./records { Approach, Bus, Pen }
import ./report
import ./samples { Drawn, drawn_plan, small }
import ./waits { Waits }

fn printed(pen: Pen, approach: Approach = 0) -> Text { report.for_pen(pen, small, [], approach) }

// Returns the words of each line below a section's title.
fn section(text: Str, title: Str) -> List<List<Str>> {
  found = text.split_text("\n\n").filter(each => each.starts_with(title))
  expect found.size == 1
  found[0].lines()[1..].map(line => line.words().list())
}

fn number(word: Str) -> Int {
  word.trim_suffix(".").replace(",", "").to_int() else panic("expected a number")
}

// Reads HH:MM or HH:MM:SS. Generated evenings are near time 0, so an hour of 23 is before it.
fn time(word: Str) -> Int {
  parts = word.trim_suffix(":").trim_suffix(",").split(':').map(part => number(part))
  seconds = parts[0] * 3600 + parts[1] * 60 + (parts.get(2) else 0)
  if parts[0] == 23 { seconds - 86_400 } else { seconds }
}

fn first_minute(text: Str) -> Int {
  time(text.words().get(2) else panic("expected the report's first minute"))
}

// The summary's lines, without any warning of large corrections, which has its own test.
fn summary_figures(text: Str) -> List<List<Str>> {
  section(text, "Pen ").filter(words => words is not ["The", "corrections", ..])
}

data Totals { counted: Int, correction: Int, arrived: Int, boarded: Int, waiting: Int }

fn totals(text: Str) -> Totals {
  lines = summary_figures(text)
  ["Counted", counted, "corrected", "by", correction] = lines[0] else panic("expected the count")
  ["Arrived", arrived, "=", boarded, "boarded", "on", _, _, "+", waiting, "still", "waiting."] =
    lines[1] else panic("expected the arrivals")
  Totals {
    counted: number(counted),
    correction: number(correction),
    arrived: number(arrived),
    boarded: number(boarded),
    waiting: number(waiting),
  }
}

// A row of the table in Corrections, for the time up to one sighting.
data StretchRow { from: Int, to: Int, counted: Int, correction: Int, arrived: Int, note: Text }

// Only a stretch's row has a time as its second word. The others have a word or a number there.
fn stretch_row(words: [Str]) -> StretchRow? {
  [from, to, counted, correction, arrived, ..] = words else return none
  if not to.contains(":") { return none }
  StretchRow {
    from: time(from),
    to: time(to),
    counted: number(counted),
    correction: number(correction),
    arrived: number(arrived),
    note: words[5..].join(" "),
  }
}

fn stretch_rows(text: Str) -> List<StretchRow> {
  section(text, "Corrections").filter_map(words => stretch_row(words))
}

test "the printed corrections add up to the printed total" (drawn: Drawn) {
  pen = drawn.pen()
  text = printed(pen)
  total = totals(text)
  expect total.counted == pen.counts.sum(count => count.people)
  expect total.counted + total.correction == total.arrived

  start = first_minute(text)
  var listed = 0, checked_until = start, sightings = List<Int>()
  for words in section(text, "Corrections") {
    match words {
      ["None."] | ["From", "Seen", "empty", "Counted", "Correction", "Arrived"] => {}
      ["Nobody", "saw", "the", "pen", "empty", "after", since, ..] =>
        expect time(since) == checked_until
      [at, people, _, "added,", ..] => {
        expect time(at) > checked_until and pen.buses.any(bus => bus.departed_at == time(at))
        listed += number(people)
      }
      [at, _, _, "moved", "earlier,", ..] =>
        // After the last sighting, people are only moved within a minute.
        expect (time(at) < checked_until or (time(at) > checked_until and time(at) % 60 != 0))
          and pen.buses.any(bus => bus.departed_at == time(at))
      [_, _, _, "on", "a", "bus", ..] => {}  // This changes no count, and has its own test.
      else => {
        row = stretch_row(words) else panic("expected a correction")
        expect row.from == checked_until
        expect row.counted + row.correction == row.arrived
        listed += row.correction
        checked_until = row.to
        sightings.push(checked_until)
      }
    }
  }

  expect listed == total.correction

  // Each sighting has a row, unless the records start with it.
  var expected = pen.seen_empty.map(at => Int(at)).filter(at => at > start).sorted()
  expected.dedup()
  expect sightings == expected
}

// The people who were counted by a time, with each minute's spread evenly over it.
fn counted_by(pen: Pen, at: Int) -> Int {
  rounded(pen.counts.sum(count => count.people * (at - count.minute).clamp(0, 60)), 60)
}

// The people whom the corrections list as added or moved earlier, for a bus that left at this time.
fn listed_for_bus(corrections: [List<Str>], at: Int) -> Int {
  corrections.sum(words => match words {
    [left, people, _, "added," | "moved", ..] if time(left) == at => number(people)
    else => 0
  })
}

test "the counts and the printed corrections give each minute's arrivals" (drawn: Drawn) {
  pen = drawn.pen()
  text = printed(pen)
  corrections = section(text, "Corrections")
  minutes = section(text, "By minute")[1..]
  start = first_minute(text)

  // This is a running total for each second from the start.
  var arrived: List<Int> = [0]
  for row in stretch_rows(text) {
    before = arrived[row.from - start]
    expect row.counted == counted_by(pen, row.to) - counted_by(pen, row.from)
    for at in row.from + 1..row.to {
      part = counted_by(pen, at) - counted_by(pen, row.from)
      due = if part == 0 { 0 } else { rounded(row.arrived * part, row.counted) }
      arrived.push(max(arrived[at - 1 - start], before + due) + listed_for_bus(corrections, at))
    }

    arrived.push(before + row.arrived)
  }

  // People who were moved earlier don't arrive again when the count reaches them.
  moves = corrections.filter(words => words.has("moved"))
  var early = 0
  for at in start + arrived.size..=start + minutes.size * 60 {
    counted = counted_by(pen, at) - counted_by(pen, at - 1)
    newcomers = max(counted - early, 0) + listed_for_bus(corrections, at)
    arrived.push(arrived[at - 1 - start] + newcomers)
    early = max(early - counted, 0) + listed_for_bus(moves, at)
    if at % 60 == 0 { expect early == 0 }
  }

  expect arrived == Queue.of(pen).states.map(state => state.arrived)
  for i, words in minutes {
    expect number(words[3]) == arrived[i * 60 + 60] - arrived[i * 60]
  }
}

test "the report warns of a dead counter, and of arrivals after the last sighting" (drawn: Drawn) {
  pen = drawn.pen()
  text = printed(pen)
  rows = stretch_rows(text)
  for row in rows {
    expect row.note == if row.counted == 0 and row.arrived != 0 { "nobody was counted" } else { "" }
  }

  checked = rows.sum(row => row.arrived)
  expect text.contains("are unchecked.") == (totals(text).arrived > checked)
}

// The people in the rows of Corrections, ignoring signs, and those who are listed as added.
fn listed_corrections(text: Str) -> Int {
  added = section(text, "Corrections").sum(words => match words {
    [_, people, _, "added,", ..] => number(people)
    else => 0
  })

  stretch_rows(text).sum(row => row.correction.abs()) + added
}

test "a pen and its replays are doubted exactly when the listed corrections reach both limits" (
  drawn: Drawn,
  seed: u64,
) {
  pen = drawn.pen()
  text = report.for_pen(pen, small, [drawn_plan("mine", seed)])
  listed = listed_corrections(text)
  if listed < 20 or listed < pen.counts.sum(count => count.people).ceil_div(3) {
    expect not text.contains("doubt")
    return
  }

  expect section(text, "Pen ")[1].join(" ")
    == "The corrections come to {headcount(listed)}, so doubt these figures, and check the records."
  expect section(text, "Replays").last()?.join(" ")
    == "The corrections are large, so doubt these replays."
}

test "a bus's load boards while it's loading, or the report says by how many it falls short" (
  drawn: Drawn,
) {
  pen = drawn.pen()
  queue = Queue.of(pen)
  var expected = List<Text>()
  for at in queue.start..=queue.end() {
    differences = pen.buses.filter(bus => bus.departed_at == at).map(bus => {
      from = if bus.loading_at == at { at - 1 } else { bus.loading_at }
      bus.boarded - seconds_between(pen, 0, queue, from, at).sum(second => second.boarded)
    })

    for people in reverse differences.filter(difference => difference > 0).sorted() {
      expected.push(
        "{clock.second_text(at)}: {headcount(people)} on a bus that left then "
          + "can't be shown boarding while it loaded."
      )
    }
  }

  // They come last, but for the warning of unchecked counts.
  var lines = section(printed(pen), "Corrections").map(words => words.join(" "))
  if lines[lines.size - 1].starts_with("Nobody saw") { _ = lines.pop() }
  expect lines.last_items(expected.size) == expected
  expect lines.count(line => line.contains("can't be shown")) == expected.size
}

test "the printed minutes are the counts that were given, and they balance" (drawn: Drawn) {
  pen = drawn.pen()
  text = printed(pen)
  var sum = Totals { counted: 0, correction: 0, arrived: 0, boarded: 0, waiting: 0 }
  for words in section(text, "By minute")[1..] {
    [minute, counted, correction, arrived, boarded, _, waiting, ..] =
      words else panic("expected a minute")
    given = pen.counts.filter(count => count.minute == time(minute))
    expect number(counted) == given.sum(count => count.people)
    expect number(counted) + number(correction) == number(arrived)

    sum.counted += number(counted)
    sum.correction += number(correction)
    sum.arrived += number(arrived)
    sum.boarded += number(boarded)
    sum.waiting = number(waiting)
    expect sum.arrived == sum.boarded + sum.waiting and sum.waiting >= 0
    if pen.seen_empty.any(at => at == time(minute) + 60) { expect sum.waiting == 0 }
  }

  expect sum == totals(text)
  expect sum.boarded == pen.buses.sum(bus => bus.boarded)
}

fn duration(seconds: Int) -> Text { "{seconds / 60}:{(seconds % 60).zero_pad(2)}" }

fn headcount(people: Int) -> Text {
  if people == 1 { "1 person" } else { "{people.with_commas()} people" }
}

fn rounded(amount: Int, divisor: Int) -> Int { (2 * amount + divisor) / (2 * divisor) }

// A bus is on the road during its approach, unless it has begun to load.
fn is_on_the_road(bus: Bus, approach: Int, at: Int) -> Bool {
  at - bus.arrived_at < approach and at < bus.loading_at
}

// What the bus records say of the second that starts at `at`, in the report's words.
fn at_the_pen(pen: Pen, approach: Int, at: Int) -> Str {
  present = pen.buses.filter(
    bus => bus.arrived_at <= at < bus.departed_at and not is_on_the_road(bus, approach, at)
  )
  if present.is_empty() { return "No bus" }
  if present.any(bus => bus.loading_at <= at) { "Bus loading" } else { "Bus not loading" }
}

data Second { stood: Text, waiting: Int, arrived: Int, boarded: Int, taken_at_once: Int }

fn seconds_between(pen: Pen, approach: Int, queue: Queue, from: Int, to: Int) -> List<Second> {
  List.filled_by(to - from, i => {
    before = queue.states[from + i - queue.start]
    after = queue.states[from + i + 1 - queue.start]
    passing = pen.buses.filter(
      bus => bus.departed_at == from + i + 1 and is_on_the_road(bus, approach, from + i)
    )
    Second {
      stood: at_the_pen(pen, approach, from + i),
      waiting: after.arrived - after.boarded,
      arrived: after.arrived - before.arrived,
      boarded: after.boarded - before.boarded,
      taken_at_once: passing.sum(bus => bus.boarded),
    }
  })
}

fn expected_cause(seconds: [Second]) -> Str {
  delay = seconds.sum(second => second.waiting)
  without_bus = seconds.filter(second => second.stood == "No bus").sum(second => second.waiting)
  if without_bus == delay { return "missing buses" }
  if without_bus == 0 { return "slow boarding" }
  if 2 * without_bus == delay { return "missing buses and slow boarding equally" }
  if 2 * without_bus > delay { "mostly missing buses" } else { "mostly slow boarding" }
}

// The lines about one buildup, with single spaces, and without the times that they start with.
fn expected_buildup(seconds: [Second]) -> List<Text> {
  longest = seconds.map(second => second.waiting).max() else panic("a buildup isn't empty")
  var lines: List<Text> = [
    "up to {longest} people: {expected_cause(seconds)}",
    "At the pen Time Person-minutes Share Blamed on",
  ]

  for stood in ["No bus", "Bus not loading", "Bus loading"] {
    part = seconds.filter(second => second.stood == stood)
    if part.is_empty() { continue }
    delay = part.sum(second => second.waiting)
    share = rounded(100 * delay, seconds.sum(second => second.waiting))
    blame = if stood == "No bus" { "missing buses" } else { "slow boarding" }
    lines.push("{stood} {duration(part.size)} {rounded(delay, 60)} {share}% {blame}")
  }

  arrivals = rounded(60 * seconds.sum(second => second.arrived), seconds.size)
  loading = seconds.filter(second => second.stood == "Bus loading")
  lines + [
    if loading.is_empty() {
      "People arrived at {arrivals} a minute."
    } else {
      pace = rounded(60 * loading.sum(second => second.boarded), loading.size)
      "People arrived at {arrivals} a minute, and boarded at {pace} a minute while a bus was loading."
    },
  ]
}

// Time with no bus is in doubt if people were taken by a bus that never stood at the pen, in these
// seconds or in the next, if the records have one.
fn expected_warning(seconds: [Second], next: [Second]) -> Text? {
  taken = (seconds + next).sum(second => second.taken_at_once)
  if taken == 0 or seconds.all(second => second.stood != "No bus") { return none }
  "Buses took {headcount(taken)} in visits of no length, so the time with no bus may be overstated."
}

test "all that's printed of a buildup comes from the buses between its times, or as it ends" (
  drawn: Drawn,
  drive: Approach,
) {
  pen = drawn.pen()
  approach: Approach = each(0, drive)
  queue = Queue.of(pen)
  lines = section(printed(pen, approach), "Buildups")
  var expected = List<Text>(), spans = List<(Int, Int)>()
  for words in lines {
    [from, "to", to, "up", ..] = words else continue
    spans.push((time(from), time(to)))
    seconds = seconds_between(pen, approach, queue, time(from), time(to))
    details = expected_buildup(seconds)
    expected.push("{from} to {to} {details[0]}")
    expected.extend(details[1..])
    next = seconds_between(pen, approach, queue, time(to), min(time(to) + 1, queue.end()))
    if expected_warning(seconds, next) is some(warning) { expected.push(warning) }
    if time(to) == queue.end() { expected.push("The records end before it cleared.") }
  }

  if expected.is_empty() { expected.push("None.") }
  expect lines.map(words => words.join(" ")) == expected
  expect spans == buildups.find(queue, small).map(buildup => (buildup.from, buildup.to))
}

test "nobody leaves a buildup with no bus at the pen, unless its warning covers them" (
  drawn: Drawn,
  drive: Approach,
) {
  pen = drawn.pen()
  approach: Approach = each(0, drive)
  queue = Queue.of(pen)
  lines = section(printed(pen, approach), "Buildups")
  for i, words in lines {
    [from, "to", _, "up", ..] = words else continue
    if lines[i + 2] is not ["No", "bus", ..] { continue }

    // Follow the queue itself until it's short again, whatever end is printed.
    var unexplained = 0
    for second in seconds_between(pen, approach, queue, time(from), queue.end()) {
      if second.stood == "No bus" { unexplained += second.boarded }
      if second.waiting < small.people { break }
    }

    next = lines[i + 1..].first_where(line => line.has("up") or line.has("overstated."))
    warned = if next is some(["Buses", "took", people, ..]) { number(people) } else { 0 }
    expect unexplained <= warned
  }
}

test "each minute's printed time without a bus is what the bus records say" (
  drawn: Drawn,
  drive: Approach,
) {
  pen = drawn.pen()
  approach: Approach = each(0, drive)
  for words in section(printed(pen, approach), "By minute")[1..] {
    stood = List.filled_by(60, second => at_the_pen(pen, approach, time(words[0]) + second))
    expect words[5] == duration(stood.count(each => each == "No bus"))
  }
}

test "the summary owns up to every visit that isn't on the road for its whole approach" (
  drawn: Drawn,
  drive: Approach,
) {
  pen = drawn.pen()
  approach: Approach = each(0, 30, drive)
  text = printed(pen, approach)
  sooner = pen.buses.count(bus => {
    seconds = List.filled_by(approach, i => bus.arrived_at + i)
    seconds.any(at => not is_on_the_road(bus, approach, at))
  })

  if sooner > 0 {
    lines = section(text, "Pen ").last_items(2).map(words => words.join(" "))
    expect lines[0].starts_with("Buses are taken to reach the pen {approach} second")
    expect lines[1]
      == "Visits taken to reach it sooner, as loading had begun or wasn't recorded: "
        + "{sooner} of {pen.buses.size}."
    return
  }

  // With no exception given, a planner can take the approach at its word.
  expect not text.contains("sooner")
  for words in section(text, "By minute")[1..] {
    seconds = List.filled_by(60, i => time(words[0]) + i)
    without_bus = seconds.count(
      at => not pen.buses.any(bus => bus.arrived_at + approach <= at < bus.departed_at)
    )
    expect words[5] == duration(without_bus)
  }
}

fn mean_text(served: Waits) -> Text { duration(rounded(served.total, served.people)) }

test "the printed waits cover everyone who arrived" (drawn: Drawn) {
  pen = drawn.pen()
  text = printed(pen)
  estimate = waits.estimate(Queue.of(pen))
  rows = section(text, "Waits")[1..]
  busy = section(text, "By minute")[1..].filter(words => words[3] != "0")
  expect rows.map(words => (words[0], words[1])) == busy.map(words => (words[0], words[3]))

  var still_waiting = 0
  for words in rows {
    minute = estimate.by_minute.first_where(each => each.start == time(words[0]))
      else panic("expected a minute of the evening")
    served = minute.served
    stranded = number(words[1]) - served.people
    figures = if served.people > 0 {
      "{mean_text(served)} {duration(served.longest)}"
    } else {
      "- -"
    }

    expect words[2..].join(" ")
      == if stranded > 0 { "{figures} {stranded} still waiting" } else { figures }
    still_waiting += stranded
  }

  expect still_waiting == totals(text).waiting
}

test "the summary has the buses, the longest queue and the whole evening's waits" (drawn: Drawn) {
  pen = drawn.pen()
  queue = Queue.of(pen)
  lines = summary_figures(printed(pen))
  expect number(lines[1][6]) == pen.buses.size

  lengths = queue.states.map(state => state.arrived - state.boarded)
  if lines.get(2) is some(["The", "longest", "queue", "was", people, _, "at", at]) {
    expect number(people) == lengths.max()
    expect time(at.trim_suffix(".")) - queue.start == lengths.find(number(people))
  } else {
    expect lengths.max() == 0
  }

  overall = waits.estimate(queue).overall
  if lines.last() is some(["Those", "who", "left", "waited", mean, _, _, _, _, longest, ..]) {
    expect mean == mean_text(overall) and longest == duration(overall.longest)
  } else {
    expect pen.buses.all(bus => bus.boarded == 0)
  }
}

test "a report runs from the minute of its first record to that of its last" (drawn: Drawn) {
  pen = drawn.pen()
  var seconds = pen.seen_empty.map(at => Int(at))
  for count in pen.counts { seconds.extend([count.minute, count.minute + 60]) }
  for bus in pen.buses {
    seconds.extend([bus.arrived_at, bus.departed_at - 1, bus.departed_at])
  }

  ["Pen", "North,", from, "to", to, ..] = printed(pen).words().list() else panic("expected a title")
  expect 0 <= (seconds.min() else 0) - time(from) < 60
  expect 0 <= time(to) - (seconds.max() else 0) < 60
}

// The end of a row of the replays, with single spaces.
fn expected_waits(served: Waits, arrived: Int, take notes: List<Text>) -> Text {
  if served.people < arrived { notes.push("{arrived - served.people} still waiting") }
  figures = if served.people > 0 { "{mean_text(served)} {duration(served.longest)}" } else { "- -" }
  "{figures} {notes.join(", ")}".trim()
}

test "the printed replays account for everyone, and warn just when the rest of the report does" (
  drawn: Drawn,
  seed: u64,
) {
  pen = drawn.pen()
  queue = Queue.of(pen)
  plan = drawn_plan("mine", seed)
  text = report.for_pen(pen, small, [plan])
  arrived = totals(text).arrived
  outcome = plans.outcome(queue, plan)
  notes: List<Text> = match plan.hire {
    :buses(_) => []
    :target(minutes) => {
      is_met = outcome.served.people == arrived and outcome.served.longest <= minutes * 60
      [if is_met { "target met" } else { "target missed" }]
    }
  }

  service = plan.service
  recorded = expected_waits(waits.estimate(queue).overall, arrived, [])
  var expected: List<Text> = [
    "Plan Buses Bays Seats Pace Visits Mean Longest",
    "As recorded - - - - {pen.buses.size} {recorded}",
    "mine {outcome.fleet} {service.bays} {service.seats} {service.pace} {outcome.visits} "
      + expected_waits(outcome.served, arrived, notes),
  ]

  if text.contains("from then on are unchecked") {
    expected.push("Some counts are unchecked, so these waits may be too short.")
  }

  if text.contains("so doubt these figures") {
    expected.push("The corrections are large, so doubt these replays.")
  }

  expect section(text, "Replays").map(words => words.join(" ")) == expected
}

// The words of a report, without the summary's notes of the approach and what's said of the buses
// at the pen: each buildup's cause, table and warning, and the "No bus" column.
fn without_blame(text: Str) -> List<Text> {
  var kept = List<Text>()
  for part in text.split_text("\n\n") {
    for line in part.lines() {
      words = line.words().list()
      if part.starts_with("Buildups") and words.has("up") {
        kept.push(words[..7].join(" "))
      } else if part.starts_with("Buildups") and line.starts_with("    ") {
        if words[0] == "People" or words[0] == "The" { kept.push(words.join(" ")) }
      } else if part.starts_with("By minute") and words[0].contains(":") {
        kept.push((words[..5] + words[6..]).join(" "))
      } else if not line.starts_with("  Buses are taken")
          and not line.starts_with("  Visits taken") {
        kept.push(words.join(" "))
      }
    }
  }

  kept
}

test "an approach changes no printed queue, wait, correction or replay" (
  drawn: Drawn,
  seed: u64,
  approach: Approach,
) {
  pen = drawn.pen()
  pen_plans = [drawn_plan("mine", seed)]
  expect without_blame(report.for_pen(pen, small, pen_plans, approach))
    == without_blame(report.for_pen(pen, small, pen_plans))
}
