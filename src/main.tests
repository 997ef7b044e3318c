// These tests run the real main on a simulated machine.
import server/scenarios { CommandResult, run_command, start_command }

fn with_tool(scene: fn()) { scenarios.run(main, autostart: false, scene) }

// If an option is given again, the later value counts.
const two_columns =
  "--carton 400x300x250.5 --weight 7.5 --crush 8 --pallet 800x300 --max-height 900 --max-weight 100"

test "reports the load and every carton's position" with scenarios {
  with_tool(() => {
    expect run_command("{two_columns} --deck-height 144 --pallet-weight 25") == CommandResult {
      stdout: """
        4 cartons in 2 layers (the best plain grid holds 4)

        Height         645 (limit 900)
        Weight         55 (limit 100)
        Most overhang  0 (limit 0)
        Least support  100% (required 75%)
        Greatest load  7.5 (crush limit 8)

        carton  layer    x  y      z  size x  size y  support %  load
             1      1    0  0    144     400     300        100   7.5
             2      1  400  0    144     400     300        100   7.5
             3      2    0  0  394.5     400     300        100     0
             4      2  400  0  394.5     400     300        100     0

        """,
    }
  })
}

test "says why no carton fits" with scenarios {
  (change, reason) = each(
    ("--deck-height 901", "one carton is over the height limit"),
    ("--pallet-weight 93", "one carton is over the weight limit"),
    ("--pallet 399x300", "the deck is too small for one carton, with this overhang and support"),
  )
  with_tool(() => {
    expect run_command("{two_columns} {change}")
      == CommandResult { exit_code: 1, stderr: "palletize: no carton fits: {reason}\n" }
  })
}

test "refuses a value that's malformed or out of range, and names its option" with scenarios {
  (option, value) = each(
    ("--carton", "400x300"),
    ("--carton", "400x0x250"),
    ("--carton", "400x300x250.0001"),
    ("--pallet", "100001x800"),
    ("--pallet", "1200x800x144"),
    ("--weight", "0"),
    ("--weight", "heavy"),
    ("--crush", "-1"),
    ("--overhang", "-1"),
    ("--support", "100.001"),
  )
  with_tool(() => {
    ran = run_command("{two_columns} {option} {value}")
    expect ran.exit_code == 2 and ran.stdout == "" and ran.stderr.contains(option)
  })
}

test "a reader that goes away ends the tool with 141" with scenarios {
  with_tool(() => {
    process = start_command(two_columns)
    process.close_output()
    expect process.wait_for_exit(1m) == 141
  })
}
