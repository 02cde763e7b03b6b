// Reads the printed report back, as a planner would, and checks it against generated records.
import ./buildups { Threshold }
import ./records { Pen }
import ./report
import ./samples { Drawn }

fn printed(pen: Pen) -> Text { report.for_pen(pen, Threshold { people: 5, minutes: 1 }) }

// Returns the words of each line below a section's title.
fn section(text: Str, title: Str) -> List<List<Str>> {
  found = text.split_text("\n\n").filter(each => each.starts_with(title))
  expect found.size == 1
  found[0].lines()[1..].map(line => line.words().list())
}

fn number(word: Str) -> Int {
  word.trim_suffix(".").replace(",", "").to_int() else panic("expected a number")
}

// Reads HH:MM or HH:MM:SS. Generated evenings start at midnight, or in the minute before it.
fn time(word: Str) -> Int {
  parts = word.trim_suffix(":").trim_suffix(",").split(':').map(part => number(part))
  seconds = parts[0] * 3600 + parts[1] * 60 + (parts.get(2) else 0)
  if parts[0] == 23 { seconds - 86_400 } else { seconds }
}

data Totals { counted: Int, correction: Int, arrived: Int, boarded: Int, waiting: Int }

fn totals(text: Str) -> Totals {
  lines = section(text, "Pen ")
  ["Counted", counted, "corrected", "by", correction] = lines[0] else panic("expected the count")
  ["Arrived", arrived, "=", boarded, "boarded", "on", _, _, "+", waiting, "still", "waiting."] =
    lines[1] else panic("expected the arrivals")
  Totals {
    counted: number(counted),
    correction: number(correction),
    arrived: number(arrived),
    boarded: number(boarded),
    waiting: number(waiting),
  }
}

test "the printed corrections add up to the printed total" (drawn: Drawn) {
  pen = drawn.pen()
  text = printed(pen)
  total = totals(text)
  expect total.counted == pen.counts.sum(count => count.people)
  expect total.counted + total.correction == total.arrived

  start = time(text.words().get(2) else panic("expected the report's first minute"))
  var listed = 0, checked_until = start, sightings = List<Int>()
  for words in section(text, "Corrections") {
    match words {
      ["None."] | ["From", "Seen", "empty", "Counted", "Correction", "Arrived"] => {}
      ["Nobody", "saw", "the", "pen", "empty", "after", since, ..] =>
        expect time(since) == checked_until
      [at, people, _, "added,", ..] => {
        expect time(at) > checked_until and pen.buses.any(bus => bus.departed == time(at))
        listed += number(people)
      }
      [at, _, _, "moved", "earlier,", ..] =>
        expect time(at) < checked_until and pen.buses.any(bus => bus.departed == time(at))
      [from, to, counted, correction, arrived, ..] => {
        expect time(from) == checked_until
        expect number(counted) + number(correction) == number(arrived)
        listed += number(correction)
        checked_until = time(to)
        sightings.push(checked_until)
      }
      else => panic("expected a correction")
    }
  }

  expect listed == total.correction

  // Each sighting has a row, unless the records start with it.
  var expected = pen.seen_empty.map(at => Int(at)).filter(at => at > start).sorted()
  expected.dedup()
  expect sightings == expected
}

test "the printed minutes are the counts that were given, and they balance" (drawn: Drawn) {
  pen = drawn.pen()
  text = printed(pen)
  var sum = Totals { counted: 0, correction: 0, arrived: 0, boarded: 0, waiting: 0 }
  for words in section(text, "By minute")[1..] {
    [minute, counted, correction, arrived, boarded, _, waiting, ..] =
      words else panic("expected a minute")
    given = pen.counts.filter(count => count.minute == time(minute))
    expect number(counted) == given.sum(count => count.people)
    expect number(counted) + number(correction) == number(arrived)

    sum.counted += number(counted)
    sum.correction += number(correction)
    sum.arrived += number(arrived)
    sum.boarded += number(boarded)
    sum.waiting = number(waiting)
    expect sum.arrived == sum.boarded + sum.waiting and sum.waiting >= 0
    if pen.seen_empty.any(at => at == time(minute) + 60) { expect sum.waiting == 0 }
  }

  expect sum == totals(text)
  expect sum.boarded == pen.buses.sum(bus => bus.boarded)
}
