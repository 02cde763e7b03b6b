import ./records { Bus }
import ./replay { Service }
import ./samples { bus, coaches, pen, usual }

fn usual_report(recorded: Pen) -> Text { for_pen(recorded, usual) }

test "a buildup shows what stood at the pen, and for how much of the delay" {
  recorded = pen([1200], [Bus { arrived_at: 300, loading_at: 360, departed_at: 480, boarded: 120 }])
  expect long_buildups(recorded, 0, Queue.of(recorded), usual) == """
    Buildups of at least 20 people for at least 5 minutes
      00:00:00 to 00:08:00, up to 1,200 people: mostly missing buses
        At the pen       Time  Person-minutes  Share  Blamed on
        No bus           5:00            5410    61%  missing buses
        Bus not loading  1:00            1200    13%  slow boarding
        Bus loading      2:00            2279    26%  slow boarding
        People arrived at 150 a minute, and boarded at 60 a minute while a bus was loading.
        The records end before it cleared.

    """
}

test "people who are moved or added are listed, and unchecked counts are pointed out" {
  recorded = pen([0, 0, 10], [bus(0, 30, 1), bus(120, 180, 25)], [60])
  expect corrections(recorded, Queue.of(recorded)) == """
    Corrections
      From      Seen empty  Counted  Correction  Arrived
      00:00:00    00:01:00        0          +1        1  nobody was counted
      00:00:30: 1 person moved earlier, to match a bus that left then.
      00:03:00: 15 people added, to match a bus that left then.
      Nobody saw the pen empty after 00:01:00, so the counts from then on are unchecked.

    """
}

test "people who never got a bus are shown beside the waits" {
  expect usual_report(pen([60, 60, 5], [bus(120, 180, 61)])).ends_with("""
      00:00        60  2:30     2:59
      00:01        60  1:59     1:59  59 still waiting
      00:02         5     -        -  5 still waiting

    """)
}

test "a pen that nobody used has a report" {
  report = usual_report(pen([0]))
  expect report.contains("Arrived 0 = 0 boarded on 0 buses + 0 still waiting.")
  expect report.contains("Corrections\n  None.\n")
}

test "a pen's name can't control the terminal" {
  expect not usual_report(Pen { ..pen([1]), name: "a\u{1b}[2J" }).contains("\u{1b}")
}

test "a bus that leaves early in a minute takes that minute's people before any are added" {
  report = usual_report(pen([60], [bus(0, 30, 60), bus(900, 960, 0)]))
  expect report.contains("Arrived 60 = 60 boarded on 2 buses + 0 still waiting.")
  expect report.contains("00:00:30: 30 people moved earlier, to match a bus that left then.")
  expect not report.contains("missing buses")
}

test "a visit of no length counts at a buildup's printed end, but not at its printed start" {
  // The first bus takes the few who were waiting, just as the crowd starts to come.
  report = usual_report(pen([7, 3000], [bus(60, 60, 7), bus(61, 61, 10), bus(600, 600, 1190)]))
  expect report.contains("00:01:00 to 00:10:00, up to 2,990 people: missing buses")
  expect report.contains("Buses took 1,200 people in visits of no length")
}

test "a bus that only reaches the pen as it departs is warned of, as a visit of no length" {
  recorded = pen([100], [Bus { arrived_at: 540, loading_at: 600, departed_at: 600, boarded: 60 }])
  expect not for_pen(recorded, usual, approach: 59).contains("visits of no length")

  report = for_pen(recorded, usual, approach: each(60, 600))
  expect report.contains("up to 100 people: missing buses")
  expect report.contains("Buses took 60 people in visits of no length")
}

test "a bus that's loading is never missing, though its approach outlasts its visit" {
  report = for_pen(pen([60], [bus(0, 590, 60)]), usual, approach: 600)
  expect report.contains("up to 54 people: slow boarding")
  expect not report.contains("missing buses")
}

test "loads that fall short are listed by time, and then largest first" {
  // Everyone who was counted is aboard the first bus before any of the others comes.
  others: List<Bus> = [bus(240, 300, 7), bus(300, 300, 1200), bus(200, 210, 1), bus(270, 300, 7)]
  recorded = pen([2000], [bus(0, 600, 2000)] + others, [120])
  expect corrections(recorded, Queue.of(recorded)) == """
    Corrections
      From      Seen empty  Counted  Correction  Arrived
      00:00:00    00:02:00     2000           0     2000
      00:10:00: 1,215 people added, to match a bus that left then.
      00:03:30: 1 person on a bus that left then can't be shown boarding while it loaded.
      00:05:00: 1,200 people on a bus that left then can't be shown boarding while it loaded.
      00:05:00: 7 people on a bus that left then can't be shown boarding while it loaded.
      00:05:00: 7 people on a bus that left then can't be shown boarding while it loaded.
      Nobody saw the pen empty after 00:02:00, so the counts from then on are unchecked.

    """
}

test "each bus is compared with everyone who boards any bus while it loads" {
  buses = [bus(0, 600, 60), bus(240, 300, 40), bus(240, 300, 55)]
  recorded = pen([60, 0, 0, 50, 0, 0, 45], buses, [120])
  expect shortfalls.find(recorded, Queue.of(recorded)) == [Shortfall { at: 300, people: 5 }]
}

fn with_plan(recorded: Pen, name: Str, service: Service) -> Text {
  for_pen(recorded, usual, [Plan { name, hire: :target(5), service }])
}

test "a replay in which nobody leaves has no waits, and both of its notes" {
  // A full bus would take over 16 hours to load.
  report = with_plan(pen([1200]), "crawl", Service { ..coaches, seats: 1000, pace: 1 })
  expect report.contains("""
      As recorded      -     -      -     -       0     -        -  1200 still waiting
      crawl          200     1   1000     1       0     -        -  target missed, 1200 still waiting
    """)
}

test "a plan's name can't control the terminal, or break its row" {
  report = with_plan(pen([1]), "a\u{1b}[2J\nb", coaches)
  expect report.contains("\n  a\u{fffd}[2J\u{fffd}b  ")
}

test "visits that reach the pen sooner are counted with commas" {
  waiting = Bus { arrived_at: 0, loading_at: 30, departed_at: 60, boarded: 0 }
  recorded = pen([0], List.filled(1000, bus(0, 60, 0)) + [waiting])
  expect for_pen(recorded, usual, approach: 30).contains("wasn't recorded: 1,000 of 1,001.\n")
}
