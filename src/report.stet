// The report on one pen, as text for a terminal. This only words and lays out what the other
// modules have decided.
import printf
import unicode { Align }
import ./buildups { Buildup, Share, Threshold }
import ./clock
import ./correction { TopUp }
import ./doubts
import ./minutes
import ./plans { Plan }
import ./queue { Queue }
import ./records { Approach, Pen }
import ./shortfalls { Shortfall }
import ./timeline { Stand }
import ./waits { MinuteWaits, Waits }

const chart_width = 24

fn people(count: Int) -> Text { count.with_noun("person", "people") }

fn plus_sign(change: Int) -> Str {
  if change > 0 { "+" } else { "" }
}

fn signed(change: Int) -> Text { "{plus_sign(change)}{change}" }

fn minutes_and_seconds(seconds: Int) -> Text { "{seconds / 60}:{(seconds % 60).zero_pad(2)}" }

// Lines up a table, whose first and last columns are words or times and whose others are numbers.
fn table_lines(rows: [List<Text>]) -> List<Text> {
  columns = rows[0].size
  alignments = List.filled_by(columns, i => if 0 < i < columns - 1 { Align.right } else { :left })
  unicode.format_table(rows, alignments).lines().map(line => Text(line.trim_end()))
}

fn section(title: Str, lines: [Text]) -> Text {
  "{title}\n" + lines.map(line => "  {line}\n").join("")
}

fn summary(pen: Pen, approach: Approach, queue: Queue, overall: Waits) -> Text {
  last = queue.last()
  change = last.arrived - last.counted
  buses = pen.buses.size.with_noun("bus", "buses")
  var lines: List<Text> = [
    "Counted {last.counted.with_commas()}, corrected by {plus_sign(change)}{change.with_commas()}.",
  ]

  if doubts.large_corrections(queue) is some(count) {
    lines.push(
      "The corrections come to {people(count)}, so doubt these figures, and check the records."
    )
  }

  lines.push(
    "Arrived {last.arrived.with_commas()} = {last.boarded.with_commas()} boarded on {buses} "
      + "+ {last.waiting().with_commas()} still waiting."
  )

  peak = queue.peak()
  if peak.people > 0 {
    lines.push("The longest queue was {people(peak.people)}, at {clock.second_text(peak.at)}.")
  }

  if overall.mean() is some(mean) {
    lines.push(
      "Those who left waited {minutes_and_seconds(mean)} (min:sec) on average, "
        + "and {minutes_and_seconds(overall.longest)} at most."
    )
  }

  if approach > 0 {
    drive = approach.with_noun("second", "seconds")
    lines.push("Buses are taken to reach the pen {drive} after their recorded arrival.")

    sooner = pen.visits_reaching_it_sooner(approach)
    if sooner > 0 {
      lines.push(
        "Visits taken to reach it sooner, as loading had begun or wasn't recorded: "
          + "{sooner.with_commas()} of {pen.buses.size.with_commas()}."
      )
    }
  }

  name = printf.replace_control_chars(pen.name)
  section("Pen {name}, {clock.minute_text(queue.start)} to {clock.minute_text(queue.end())}", lines)
}

table stand_words(stand: Stand) -> Str {
  :no_bus      => "No bus"
  :bus_waiting => "Bus not loading"
  :bus_loading => "Bus loading"
}

fn blame_lines(shares: [Share]) -> List<Text> {
  var rows: List<List<Text>> = [["At the pen", "Time", "Person-minutes", "Share", "Blamed on"]]
  for share in shares {
    rows.push([
      stand_words(share.stand),
      minutes_and_seconds(share.seconds),
      "{share.person_minutes}",
      "{share.percent}%",
      buildups.blame(share.stand).words,
    ])
  }

  table_lines(rows)
}

fn buildup_lines(pen: Pen, approach: Approach, queue: Queue, buildup: Buildup) -> List<Text> {
  from = clock.second_text(buildup.from)
  to = clock.second_text(buildup.to)
  boarding = if buildup.boardings_per_minute(queue) is some(pace) {
    ", and boarded at {pace} a minute while a bus was loading"
  } else {
    ""
  }

  var details = blame_lines(buildup.shares(queue))
  details.push("People arrived at {buildup.arrivals_per_minute(queue)} a minute{boarding}.")

  if buildup.taken_in_no_time(queue, pen, approach) is some(taken) {
    details.push(
      "Buses took {people(taken)} in visits of no length, "
        + "so the time with no bus may be overstated."
    )
  }

  if buildup.outlasts_the_records(queue) { details.push("The records end before it cleared.") }

  heading = "{from} to {to}, up to {people(buildup.longest)}: {buildup.cause.words}"
  [heading] + details.map(line => "  {line}")
}

fn long_buildups(pen: Pen, approach: Approach, queue: Queue, threshold: Threshold) -> Text {
  lines = buildups.find(queue, threshold)
    .flat_map(buildup => buildup_lines(pen, approach, queue, buildup))
  minutes = threshold.minutes.with_noun("minute", "minutes")
  section(
    "Buildups of at least {people(threshold.people)} for at least {minutes}",
    if lines.is_empty() { ["None."] } else { lines },
  )
}

fn wait_cells(served: Waits) -> List<Text> {
  mean = served.mean() else return ["-", "-"]
  [minutes_and_seconds(mean), minutes_and_seconds(served.longest)]
}

fn still_waiting_note(count: Int) -> Text {
  if count > 0 { "{count} still waiting" } else { "" }
}

fn plan_row(queue: Queue, plan: Plan) -> List<Text> {
  outcome = plans.outcome(queue, plan)
  service = plan.service
  figures: List<Int> = [outcome.fleet, service.bays, service.seats, service.pace, outcome.visits]
  notes: List<Text> = [outcome.verdict?.words else "", still_waiting_note(outcome.still_waiting)]
  [plan.name]
    + figures.map(figure => "{figure}")
    + wait_cells(outcome.served)
    + [notes.filter(note => not note.is_empty()).join(", ")]
}

fn replays(pen: Pen, queue: Queue, overall: Waits, pen_plans: [Plan]) -> Text {
  var rows: List<List<Text>> = [
    ["Plan", "Buses", "Bays", "Seats", "Pace", "Visits", "Mean", "Longest", ""],
    ["As recorded", "-", "-", "-", "-", "{pen.buses.size}"]
      + wait_cells(overall)
      + [still_waiting_note(queue.last().waiting())],
  ]

  for plan in pen_plans { rows.push(plan_row(queue, plan)) }

  var lines = table_lines(rows)
  if doubts.unchecked_since(queue) is not none {
    lines.push("Some counts are unchecked, so these waits may be too short.")
  }

  if doubts.large_corrections(queue) is not none {
    lines.push("The corrections are large, so doubt these replays.")
  }

  section("Replays of the same crowd", lines)
}

fn top_up_line(top_up: TopUp) -> Text {
  remedy = if top_up.is_added { "added" } else { "moved earlier" }
  "{clock.second_text(top_up.at)}: {people(top_up.people)} {remedy}, to match a bus that left then."
}

fn shortfall_line(shortfall: Shortfall) -> Text {
  "{clock.second_text(shortfall.at)}: {people(shortfall.people)} on a bus that left then "
    + "can't be shown boarding while it loaded."
}

fn corrections(pen: Pen, queue: Queue) -> Text {
  var rows: List<List<Text>> = [["From", "Seen empty", "Counted", "Correction", "Arrived", ""]]
  for stretch in queue.stretches {
    rows.push([
      clock.second_text(stretch.from),
      clock.second_text(stretch.to),
      "{stretch.counted}",
      signed(stretch.corrected - stretch.counted),
      "{stretch.corrected}",
      if doubts.had_dead_counter(stretch) { "nobody was counted" } else { "" },
    ])
  }

  var lines = if queue.stretches.is_empty() { List<Text>() } else { table_lines(rows) }
  lines.append(queue.top_ups.map(top_up => top_up_line(top_up)))
  lines.append(shortfalls.find(pen, queue).map(shortfall => shortfall_line(shortfall)))

  if doubts.unchecked_since(queue) is some(checked_until) {
    since = clock.second_text(checked_until)
    lines.push("Nobody saw the pen empty after {since}, so the counts from then on are unchecked.")
  }

  section("Corrections", if lines.is_empty() { ["None."] } else { lines })
}

fn by_minute(queue: Queue) -> Text {
  longest = queue.peak().people
  var rows: List<List<Text>> = [
    ["Minute", "Counted", "Correction", "Arrived", "Boarded", "No bus", "Queue", ""],
  ]

  for minute in minutes.of(queue) {
    bar = if minute.waiting == 0 { 0 } else { (minute.waiting * chart_width).ceil_div(longest) }
    rows.push([
      clock.minute_text(minute.start),
      "{minute.counted}",
      signed(minute.correction),
      "{minute.arrived}",
      "{minute.boarded}",
      minutes_and_seconds(minute.seconds_without_bus),
      "{minute.waiting}",
      "#".repeat(bar),
    ])
  }

  section("By minute, with the queue at the end of each", table_lines(rows))
}

fn waits_by_minute(minutes: [MinuteWaits]) -> Text {
  var rows: List<List<Text>> = [["Minute", "Arrived", "Mean", "Longest", ""]]
  for minute in minutes {
    if minute.arrived == 0 { continue }
    rows.push(
      [clock.minute_text(minute.start), "{minute.arrived}"]
        + wait_cells(minute.served)
        + [still_waiting_note(minute.still_waiting)]
    )
  }

  section("Waits by arrival minute, until the bus left", table_lines(rows))
}

pub fn for_pen(
  pen: Pen,
  threshold: Threshold,
  pen_plans: [Plan] = [],
  approach: Approach = 0,
) -> Text {
  queue = Queue.of(pen, approach)
  estimate = waits.estimate(queue)
  var sections: List<Text> = [
    summary(pen, approach, queue, estimate.overall),
    long_buildups(pen, approach, queue, threshold),
  ]

  if not pen_plans.is_empty() {
    sections.push(replays(pen, queue, estimate.overall, pen_plans))
  }

  sections.append([corrections(pen, queue), by_minute(queue), waits_by_minute(estimate.by_minute)])
  sections.join("\n")
}
