// These tests run the real main on a simulated machine.
import server/scenarios { CommandResult, run_command, start_command }
import ./geometry { Rect }
import ./job { number }
import ./model
import ./samples { SmallJob }

fn with_tool(scene: fn()) { scenarios.run(main, autostart: false, scene) }

// If an option is given again, the later value counts.
const two_columns =
  "--carton 400x300x250.5 --weight 7.5 --crush 8 --pallet 800x300 --max-height 900 --max-weight 100"

test "reports the load and every carton's position" with scenarios {
  with_tool(() => {
    expect run_command("{two_columns} --deck-height 144 --pallet-weight 25") == CommandResult {
      stdout: """
        4 cartons in 2 layers (the best plain grid holds 4)

        Height         645 (limit 900)
        Weight         55 (limit 100)
        Most overhang  0 (limit 0)
        Least support  100% (required 75%)
        Greatest load  7.5 (crush limit 8)

        Layers 1-2: 2 cartons
        ┌───────────────────────┬───────────────────────┐
        │                       │                       │
        │                       │                       │
        │                       │                       │
        │                       │                       │
        │                       │                       │
        │                       │                       │
        │                       │                       │
        │                       │                       │
        └───────────────────────┴───────────────────────┘

        carton  layer    x  y      z  size x  size y  support %  load
             1      1    0  0    144     400     300        100   7.5
             2      1  400  0    144     400     300        100   7.5
             3      2    0  0  394.5     400     300        100     0
             4      2  400  0  394.5     400     300        100     0

        """,
    }
  })
}

test "prints JSON" with scenarios {
  carton = `"y":0.000,"z":0.000,"size_x":400.000,"size_y":300.000,"support_percent":100.000`
  with_tool(() => {
    expect run_command("{two_columns} --max-weight 8 --json").stdout
      == `{"count":1,"plain_grid_count":1,"layer_counts":[1],"height":250.500,"weight":7.500,`
        + `"cartons":[{"layer":1,"x":200.000,`
        + carton
        + `,"load":0.000}]}`
        + "\n"
  })
}

fn arguments(small: SmallJob) -> Text {
  job = small.job()
  carton = job.carton
  pallet = job.pallet
  [
    "--carton {number(carton.length)}x{number(carton.width)}x{number(carton.height)}",
    "--weight {number(carton.weight)} --crush {number(carton.crush_limit)}",
    "--pallet {number(pallet.length)}x{number(pallet.width)}",
    "--max-height {number(pallet.height_limit)} --deck-height {number(pallet.deck_height)}",
    "--max-weight {number(pallet.weight_limit)} --pallet-weight {number(pallet.weight)}",
    "--overhang {number(job.overhang)} --support {number(job.min_support)}",
  ].join(" ")
}

test "the printed positions pass the model's rules" (small: SmallJob) with scenarios {
  set_time_limit(120s)
  job = small.job()
  with_tool(() => {
    ran = run_command("{arguments(small)} --json")
    grid_count = model.best_grid_count(job)
    expect ran.exit_code == if grid_count == 0 { 1 } else { 0 }
    if grid_count == 0 { return }

    printed = json.decode<summary.Summary>(ran.stdout) catch e { panic("{e}") }
    var layers = List.filled(printed.layer_counts.size, List<Rect>())
    for carton in printed.cartons {
      expect carton.z.units == job.pallet.deck_height + (carton.layer - 1) * job.carton.height
      layers[carton.layer - 1].push(Rect {
        x: carton.x.units,
        y: carton.y.units,
        length: carton.size_x.units,
        width: carton.size_y.units,
      })
    }

    expect model.is_valid(job, layers)
    expect printed.count == printed.cartons.size and printed.count >= grid_count
    expect printed.plain_grid_count == grid_count
  })
}

test "cartons that are too small to draw are still listed" with scenarios {
  with_tool(() => {
    ran = run_command("{two_columns} --carton 20x20x900")
    expect ran.stdout.contains("Layer 1: 13 cartons, too small to draw\n")
    expect ran.stdout.lines().count(line => line.contains("  20      20  ")) == 13
  })
}

test "says why no carton fits" with scenarios {
  (change, reason) = each(
    ("--deck-height 901", "one carton is over the height limit"),
    ("--pallet-weight 93", "one carton is over the weight limit"),
    ("--pallet 399x300", "the deck is too small for one carton, with this overhang and support"),
  )
  with_tool(() => {
    expect run_command("{two_columns} {change}")
      == CommandResult { exit_code: 1, stderr: "palletize: no carton fits: {reason}\n" }
  })
}

test "refuses a value that's malformed or out of range, and names its option" with scenarios {
  (option, value) = each(
    ("--carton", "400x300"),
    ("--carton", "400x0x250"),
    ("--carton", "400x300x250.0001"),
    ("--pallet", "100001x800"),
    ("--pallet", "1200x800x144"),
    ("--weight", "0"),
    ("--weight", "heavy"),
    ("--crush", "-1"),
    ("--overhang", "-1"),
    ("--support", "100.001"),
  )
  with_tool(() => {
    ran = run_command("{two_columns} {option} {value}")
    expect ran.exit_code == 2 and ran.stdout == "" and ran.stderr.contains(option)
  })
}

test "a reader that goes away ends the tool with 141" with scenarios {
  with_tool(() => {
    process = start_command(two_columns)
    process.close_output()
    expect process.wait_for_exit(1m) == 141
  })
}
