// Runs the command on the files in example/, which README.md shows.
import random
import server/scenarios { run_command }
import /src/main { with_files }

const example_counts: [u8] = embed "../../example/counts.csv"
const example_buses: [u8] = embed "../../example/buses.csv"
const example_empty: [u8] = embed "../../example/empty.csv"
const example_plans: [u8] = embed "../../example/plans.csv"

fn with_example(scene: fn()) {
  files = [
    ("counts", example_counts),
    ("buses", example_buses),
    ("empty", example_empty),
    ("plans", example_plans),
  ]

  with_files(files, scene)
}

// The example was simulated person by person, with a counter that missed 9% of them at random. The
// true longest queues were 462 and 183, and the true mean waits were 12:01 and 6:33.
test "the example match is reconstructed closely, and its two causes are told apart"
    with scenarios {
  with_example(() => {
    (north, some(south)) = run_command("counts buses empty").stdout.cut_text("Pen South")
      else panic("there are two pens")
    expect north.contains("Arrived 742 = 742 boarded on 11 buses + 0 still waiting.")
    expect north.contains("waited 11:58 (min:sec) on average")
    expect north.contains("23:33:11 to 00:06:27, up to 463 people: mostly missing buses")
    expect south.contains("Arrived 567 = 567 boarded on 9 buses + 0 still waiting.")
    expect south.contains("waited 6:29 (min:sec) on average")
    expect south.contains("23:33:43 to 23:58:18, up to 180 people: mostly slow boarding")
  })
}

test "the example's plans show that the South pen needs a bay, and not more buses" with scenarios {
  with_example(() => {
    expect run_command("counts buses empty --plans plans").stdout.contains("""
      Replays of the same crowd
        Plan          Buses  Bays  Seats  Pace  Visits  Mean  Longest
        As recorded       -     -      -     -       9  6:29    11:41
        9 buses           9     1     70    25       9  4:46     8:53
        a second bay      9     2     70    25      10  1:45     4:12
        within 5        200     1     70    25       9  4:46     8:53  target missed
      """)
  })
}
