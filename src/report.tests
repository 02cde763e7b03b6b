import ./samples { bus, pen }

test "people who are moved or added are listed, and unchecked counts are pointed out" {
  recorded = pen([0, 0, 10], [bus(0, 30, 1), bus(120, 180, 25)], [60])
  expect corrections(Queue.of(recorded)) == """
    Corrections
      From      Seen empty  Counted  Correction  Arrived
      00:00:00    00:01:00        0          +1        1  nobody was counted
      00:00:30: 1 person moved earlier, to match a bus that left then.
      00:03:00: 15 people added, to match a bus that left then.
      Nobody saw the pen empty after 00:01:00, so the counts from then on are unchecked.

    """
}

test "people who never got a bus are shown beside the waits" {
  expect for_pen(pen([60, 60, 5], [bus(120, 180, 61)])).ends_with("""
      00:00        60  2:30     2:59
      00:01        60  1:59     1:59  59 still waiting
      00:02         5     -        -  5 still waiting

    """)
}

test "a pen that nobody used has a report" {
  report = for_pen(pen([0]))
  expect report.contains("Arrived 0 = 0 boarded on 0 buses + 0 still waiting.")
  expect report.contains("Corrections\n  None.\n")
}

test "a pen's name can't control the terminal" {
  expect not for_pen(Pen { ..pen([1]), name: "a\u{1b}[2J" }).contains("\u{1b}")
}
