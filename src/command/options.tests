// Tests of the command's options. --approach and --plans also have files of their own.
import server/scenarios { CommandResult, run_command, write_file }
import /src/main { advice, refusal, short_report, with_tool, write_buses, write_counts }

test "options say what a long buildup is" with scenarios {
  with_tool(() => {
    expect run_command("counts buses empty --long-queue 50 --long-minutes 2").stdout
      .contains("22:00:44 to 22:03:15, up to 100 people: mostly slow boarding\n")
    expect run_command("counts buses {each("--long-queue", "--long-minutes")} 0").exit_code == 2
  })
}

test "--day-start says which times are on the next morning" with scenarios {
  with_tool(() => {
    out_of_order = "buses: line 2: a bus has to arrive, start loading and depart in that order"
    expect run_command("counts buses --day-start 22:03")
      == refusal(1, "{out_of_order}. {advice("North")}")

    // A plain slip in a bus's times isn't put down to the start of the day.
    write_file("buses", "pen,arrived,departed,boarded\nNorth,22:04,22:02,100\n")
    expect run_command("counts buses") == refusal(1, out_of_order)
  })
}

test "each option may be given once, and is refused by name if it's repeated" with scenarios {
  with_tool(() => {
    write_file("plans", "pen,plan,buses,trip\n")
    options = "--plans plans --long-queue 20 --long-minutes 5 --approach 0 --day-start 04:00"
    expect run_command("counts buses empty {options}") == CommandResult { stdout: short_report }

    // That's so even with the same value, however it's written.
    words = options.words().list()
    i = 2 * each(0..5)
    outcome = run_command("{words[i]}{each(" ", "=")}{words[i + 1]} counts buses empty {options}")
    expect outcome.exit_code == 2 and outcome.stdout == ""
    expect outcome.stderr.lines()[0].contains("{words[i]} was given twice")
  })
}

test "a second file of plans is refused, so that the first isn't dropped" with scenarios {
  with_tool(() => {
    write_counts(["North,22:00,60", "South,22:00,60"])
    write_buses(["North,22:01,,22:02,60", "South,22:01,,22:02,60"])
    write_file("north", "pen,plan,buses,trip\nNorth,one bus,1,10\n")
    write_file("south", "pen,plan,buses,trip\nSouth,one bus,1,10\n")
    outcome = run_command("counts buses --plans north --plans south")
    expect outcome.exit_code == 2 and outcome.stdout == ""
    expect outcome.stderr.lines()[0].contains("--plans")
  })
}
