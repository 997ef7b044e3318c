// These tests run the real main on a simulated machine.
import server/scenarios { CommandResult, run_command, start_command }
import ./model { decimal }
import ./summary { Summary }

pub fn with_tool(scene: fn()) { scenarios.run(main, autostart: false, scene) }

// If an option is given again, the later value counts.
const two_columns =
  "--carton 400x300x250.5 --weight 7.5 --crush 8 --pallet 800x300 --max-height 900 --max-weight 100"

test "reports the load and every carton's position" with scenarios {
  with_tool(() => {
    expect run_command("{two_columns} --deck-height 144 --pallet-weight 25") == CommandResult {
      stdout: """
        4 cartons in 2 layers (the best plain grid holds 4)

        Height         645 (limit 900)
        Weight         55 (limit 100)
        Most overhang  0 (limit 0)
        Least support  100% (required 75%)
        Greatest load  7.5 (crush limit 8)

        Layers 1-2: 2 cartons
        ┌───────────────────────┬───────────────────────┐
        │                       │                       │
        │                       │                       │
        │                       │                       │
        │                       │                       │
        │                       │                       │
        │                       │                       │
        │                       │                       │
        │                       │                       │
        └───────────────────────┴───────────────────────┘

        carton  layer    x  y      z  size x  size y  support %  load
             1      1    0  0    144     400     300        100   7.5
             2      1  400  0    144     400     300        100   7.5
             3      2    0  0  394.5     400     300        100     0
             4      2  400  0  394.5     400     300        100     0

        """,
    }
  })
}

test "prints JSON" with scenarios {
  carton = `"y":0.000,"z":0.000,"size_x":400.000,"size_y":300.000,"support_percent":100.000`
  with_tool(() => {
    expect run_command("{two_columns} --max-weight 8 --json").stdout
      == `{"count":1,"plain_grid_count":1,"layer_counts":[1],"height":250.500,"weight":7.500,`
        + `"cartons":[{"layer":1,"x":200.000,`
        + carton
        + `,"load":0.000}]}`
        + "\n"
  })
}

// The upper layer is the lower one's mirror image. Its corner cartons have 45 of their 330 over a
// gap, so they're 86.363% supported.
test "the README's example has uneven support and loads" with scenarios {
  with_tool(() => {
    report = run_command(
      "--carton 450x330x700 --weight 12.5 --crush 60 --pallet 1200x1000 --deck-height 144 "
        + "--max-height 1600 --max-weight 1000"
    ).stdout
    expect report.contains("Least support  86.363% (required 75%)\nGreatest load  13.75 (crush")
    expect report.contains("""
      carton  layer    x    y    z  size x  size y  support %    load
           1      1   45   50  144     330     450        100   13.75
           2      1   45  500  144     330     450        100   13.75
           3      1  375   50  144     330     450        100  12.955
           4      1  375  500  144     330     450        100  12.955
           5      1  705    5  144     450     330        100  10.795
           6      1  705  335  144     450     330        100    12.5
           7      1  705  665  144     450     330        100  10.795
           8      2   45    5  844     450     330     86.363       0
           9      2   45  335  844     450     330        100       0
      """)
  })
}

test "the count is the better one whichever side is given first" with scenarios {
  deck_job = "--carton 490x200x190 --weight 6 --crush 80 --overhang 50"
  carton_job = "--weight 13 --crush 25 --pallet 1200x1000"
  (job, count) = each(
    ("{deck_job} --pallet 1200x800", 87),
    ("{deck_job} --pallet 800x1200", 87),
    ("{carton_job} --carton 470x200x380", 34),
    ("{carton_job} --carton 200x470x380", 34),
  )
  with_tool(() => {
    ran = run_command("{job} --max-height 1600 --max-weight 1000")
    expect ran.stdout.cut(' ').0 == "{count}"
  })
}

test "cartons that are too small to draw are still listed" with scenarios {
  with_tool(() => {
    ran = run_command("{two_columns} --carton 20x20x900")
    expect ran.stdout.contains("Layer 1: 13 cartons, too small to draw\n")
    expect ran.stdout.lines().count(line => line.contains("  20      20  ")) == 13
  })
}

test "a thousand cartons are counted without a separator" with scenarios {
  with_tool(() => {
    ran = run_command(
      "--carton 10x10x1 --weight 1 --crush 1000 --pallet 10x10 --max-height 1000 --max-weight 1000"
    )
    expect ran.stdout.lines()[0] == "1000 cartons in 1000 layers (the best plain grid holds 1000)"
  })
}

type Thousands = Int where 1000 <= it <= 3000

test "every number in a large load's report is in plain digits" (many: Thousands) with scenarios {
  set_time_limit(120s)
  (per_layer, layers) = each((Int(many), 1), (1, Int(many)))
  with_tool(() => {
    text = run_command(
      "--carton 1x1x1 --weight 1 --crush 5000 --pallet {per_layer}x1 --max-height {layers} "
        + "--max-weight 5000"
    ).stdout
    expect text.starts_with(
      "{many} cartons in {model.amount(layers, "layer")} (the best plain grid holds {many})\n"
    )
    heading = if layers == 1 { "Layer 1" } else { "Layers 1-{layers}" }
    expect text.contains("\n{heading}: {model.amount(per_layer, "carton")}")
    expect text.replace(", too small to draw", "").count(",") == 0
  })
}

test "says why no carton fits" with scenarios {
  (change, reason) = each(
    ("--deck-height 901", "one carton is over the height limit"),
    ("--pallet-weight 93", "one carton is over the weight limit"),
    ("--pallet 399x300", "the deck is too small for one carton, with this overhang and support"),
  )
  with_tool(() => {
    expect run_command("{two_columns} {change}")
      == CommandResult { exit_code: 1, stderr: "palletize: no carton fits: {reason}\n" }
  })
}

test "refuses a value that's malformed or out of range, and names its option" with scenarios {
  (option, value) = each(
    ("--carton", "400x300"),
    ("--carton", "400x0x250"),
    ("--carton", "400x300x250.0001"),
    ("--pallet", "100001x800"),
    ("--pallet", "1200x800x144"),
    ("--weight", "0"),
    ("--weight", "heavy"),
    ("--crush", "-1"),
    ("--side-crush", "-1"),
    ("--end-crush", "10000000.001"),
    ("--overhang", "-1"),
    ("--support", "100.001"),
  )
  with_tool(() => {
    ran = run_command("{two_columns} {option} {value}")
    expect ran.exit_code == 2 and ran.stdout == "" and ran.stderr.contains(option)
  })
}

pub fn expect_refusal(ran: CommandResult, words: [Str]) {
  expect ran.exit_code == 2 and ran.stdout == ""
  expect words.all(word => ran.stderr.contains(word))
}

test "refuses a support that's given as a fraction" with scenarios {
  job = "--carton 410x390x390 --weight 15 --crush 110 --pallet 1200x800 --max-height 1600 "
    + "--max-weight 1000"
  support = each("0.75", "1 --json")
  with_tool(() => {
    expect_refusal(run_command("{job} --support {support}"), ["--support", "percentage"])
  })
}

test "a support is refused just when it's above 0 and at most 1" with scenarios {
  with_tool(() => {
    for support in 0..=1100 {
      ran = run_command("{two_columns} --support {decimal(support)}")
      if 0 < support <= 1000 {
        expect_refusal(ran, ["--support", "percentage"])
      } else {
        expect ran.exit_code == 0 and ran.stdout.contains("(required {decimal(support)}%)")
      }
    }
  })
}

test "a support of 0 or just over 1 is allowed, and x is along the deck's first side"
    with scenarios {
  (sides, size) = each(
    ("--carton 400x300x200 --pallet 300x400 --support 1.001", `"size_x":300.000,"size_y":400.000`),
    ("--carton 300x400x200 --pallet 400x300 --support 0", `"size_x":400.000,"size_y":300.000`),
  )
  with_tool(() => {
    expect run_command("{sides} --weight 5 --crush 5 --max-height 1000 --max-weight 100 --json")
      == CommandResult {
        stdout: `{"count":2,"plain_grid_count":2,"layer_counts":[1,1],"height":400.000,`
          + `"weight":10.000,"cartons":[{"layer":1,"x":0.000,"y":0.000,"z":0.000,`
          + size
          + `,"support_percent":100.000,"load":5.000},{"layer":2,"x":0.000,"y":0.000,"z":200.000,`
          + size
          + `,"support_percent":100.000,"load":0.000}]}`
          + "\n",
      }
  })
}

test "the help says that the support is a percentage" with scenarios {
  with_tool(() => {
    help = run_command("--help").stdout
    expect help.lines().any(line => line.contains("--support") and line.contains("percentage"))
  })
}

test "refuses a job whose best plain grid holds over a million cartons" with scenarios {
  (job, count) = each(
    ("--carton 1x1x1 --weight 0.001 --crush 10 --max-weight 1000000", 1_000_000_000),
    ("--carton 10x10x10 --weight 1 --crush 1000 --max-weight 1000001 --json", 1_000_001),
    (
      "--carton 0.001x0.001x0.001 --weight 0.001 --crush 1000 --max-weight 10000000",
      10_000_000_000,
    ),
  )
  with_tool(() => {
    expect run_command("{job} --pallet 1200x1000 --max-height 1800") == CommandResult {
      exit_code: 2,
      stderr: "palletize: the best plain grid holds {count} cartons, and the limit is 1000000\n",
    }
  })
}

test "a job is refused by its plain grid's full count, though a load would stop at a million"
    with scenarios {
  job = "--carton 1000x1x1 --weight 0.001 --crush 1000 --pallet 1x10 --max-height 100000 "
    + "--max-weight 10000000 --overhang 2000 --support 0"
  with_tool(() => expect_refusal(run_command(job), ["holds 2200000", "1000000"]))
}

// With none of these limits, this job's column would have ten million cartons.
test "a job isn't too large if any one of its limits keeps it small" with scenarios {
  job = "--carton 1x1x0.001 --weight 1 --crush 10000000 --pallet 1x1 --max-height 100000 "
    + "--max-weight 10000000 --json"
  limit = each(
    "--max-weight 3",
    "--pallet-weight 9999997",
    "--max-height 0.003",
    "--deck-height 99999.997",
    "--crush 2",
  )
  with_tool(() => {
    ran = run_command("{job} {limit}")
    expect ran.exit_code == 0
    expect ran.stdout.starts_with(`{"count":3,"plain_grid_count":3,"layer_counts":[1,1,1],`)
  })
}

test "a reader that goes away ends the tool with 141" with scenarios {
  with_tool(() => {
    process = start_command(two_columns)
    process.close_output()
    expect process.wait_for_exit(1m) == 141
  })
}

// Each row has the layer, position and size of a carton that's fully supported, and then its load.
fn cartons_json(rows: [([Int; 7], Str)]) -> Text {
  cartons = rows.map(((numbers, load)) => {
    var members: List<Text> = [`"layer":` + "{numbers[0]}"]
    for at, name in ["x", "y", "z", "size_x", "size_y", "size_z"] {
      members.push("\"{name}\":{numbers[at + 1]}.000")
    }

    `{` + members.join(",") + `,"support_percent":100.000,"load":` + load + `}`
  })

  `"cartons":[` + cartons.join(",") + `]}` + "\n"
}

test "a carton that only fits on its end has that way's limit" with scenarios {
  with_tool(() => {
    expect run_command(
      "--carton 500x200x300 --weight 10 --crush 100 --side-crush 100 --end-crush 10 "
        + "--pallet 200x300 --deck-height 100 --pallet-weight 7 --max-height 1600 "
        + "--max-weight 1000 --json"
    )
      == CommandResult {
        stdout: `{"count":2,"plain_grid_count":2,"upright_count":0,"layer_counts":[1,1],`
          + `"layer_ways":["end","end"],"height":1100.000,"weight":27.000,`
          + cartons_json([
            ([1, 0, 0, 100, 200, 300, 500], "10.000"),
            ([2, 0, 0, 600, 200, 300, 500], "0.000"),
          ]),
      }
  })
}

test "cartons stay upright if laying them down gains nothing" with scenarios {
  with_tool(() => {
    expect run_command(
      "--carton 500x300x200 --weight 10 --crush 100 --side-crush 100 --pallet 500x600 "
        + "--max-height 600 --max-weight 1000 --json"
    )
      == CommandResult {
        stdout: `{"count":6,"plain_grid_count":6,"upright_count":6,"layer_counts":[2,2,2],`
          + `"layer_ways":["upright","upright","upright"],"height":600.000,"weight":60.000,`
          + cartons_json([
            ([1, 0, 0, 0, 500, 300, 200], "20.000"),
            ([1, 0, 300, 0, 500, 300, 200], "20.000"),
            ([2, 0, 0, 200, 500, 300, 200], "10.000"),
            ([2, 0, 300, 200, 500, 300, 200], "10.000"),
            ([3, 0, 0, 400, 500, 300, 200], "0.000"),
            ([3, 0, 300, 400, 500, 300, 200], "0.000"),
          ]),
      }
  })
}

// The carton is 300 high when it's upright and 200 on its side, and neither face fits the deck.
test "the reason that no carton fits is true of every allowed way" with scenarios {
  job = "--carton 500x200x300 --weight 10 --crush 100 --side-crush 100 --pallet 200x300 "
    + "--max-weight 1000"
  (change, reason) = each(
    ("--max-height 1600", "the deck is too small"),
    ("--max-height 199", "one carton is over the height limit"),
    ("--max-height 200 --pallet 500x300 --max-weight 9", "one carton is over the weight limit"),
    ("--max-height 200 --pallet 500x200", "in each allowed way up, one carton is either"),
    ("--max-height 499 --end-crush 0", "in each allowed way up, one carton is either"),
  )
  with_tool(() => {
    ran = run_command("{job} {change}")
    expect ran.exit_code == 1 and ran.stdout == ""
    expect ran.stderr.starts_with("palletize: no carton fits: {reason}")
  })
}

test "refuses an end for a carton whose length is its width" with scenarios {
  job = "--carton 300x300x200 --weight 10 --crush 100 --pallet 1200x800 --max-height 1600 "
    + "--max-weight 1000"
  with_tool(() => {
    expect_refusal(run_command("{job} --end-crush 50"), ["--end-crush"])
    expect run_command("{job} --side-crush 50").exit_code == 0
  })
}

test "refuses a job whose plain grid holds over a million on their side" with scenarios {
  job = "--carton 20x10x10 --weight 1 --crush 0 --side-crush 1000 --pallet 1200x1000 "
    + "--max-height 1800 --max-weight 2000000"
  with_tool(() => expect_refusal(run_command(job), ["holds 1080000", "1000000"]))
}

test "the help says what's vertical on a carton's side and on its end" with scenarios {
  with_tool(() => {
    help = run_command("--help").stdout.words().list().join(" ")
    expect help.contains("--side-crush WEIGHT allow cartons on their side (the shorter")
    expect help.contains("--end-crush WEIGHT allow cartons on their end (the longer")
  })
}

test "a layer on its side fills the height that upright ones leave" with scenarios {
  with_tool(() => {
    ran = run_command(
      "--carton 570x240x280 --weight 8 --crush 100 --pallet 1200x1000 --deck-height 144 "
        + "--max-height 1800 --max-weight 1000 --side-crush 60 --json"
    )
    printed = json.decode<Summary>(ran.stdout) catch e { panic("{e}") }
    expect printed.count >= 46 and printed.upright_count == 40
  })
}

// Three upright layers of 14, in blocks of nine and five, can go under seven grids of 12.
test "two blocks go under a grid that's another way up" with scenarios {
  with_tool(() => {
    ran = run_command(
      "--carton 398x206x252 --weight 17 --crush 1000 --side-crush 136 --pallet 1219x1016 "
        + "--max-height 2200 --max-weight 2500 --json"
    )
    printed = json.decode<Summary>(ran.stdout) catch e { panic("{e}") }
    expect printed.count >= 126
  })
}

test "a limit of 0 allows a way, with nothing on top" with scenarios {
  with_tool(() => {
    expect run_command(
      "--carton 500x200x300 --weight 10 --crush 100 --side-crush 0 --pallet 500x600 "
        + "--max-height 500 --max-weight 1000 --json"
    )
      == CommandResult {
        stdout: `{"count":5,"plain_grid_count":3,"upright_count":3,"layer_counts":[3,2],`
          + `"layer_ways":["upright","side"],"height":500.000,"weight":50.000,`
          + cartons_json([
            ([1, 0, 0, 0, 500, 200, 300], "6.667"),
            ([1, 0, 200, 0, 500, 200, 300], "6.667"),
            ([1, 0, 400, 0, 500, 200, 300], "6.667"),
            ([2, 0, 0, 300, 500, 300, 200], "0.000"),
            ([2, 0, 300, 300, 500, 300, 200], "0.000"),
          ]),
      }
  })
}

test "cartons that are stronger on their side go under upright ones" with scenarios {
  with_tool(() => {
    expect run_command(
      "--carton 200x500x300 --weight 10 --crush 5 --side-crush 16 --pallet 600x500 "
        + "--max-height 500 --max-weight 1000 --json"
    )
      == CommandResult {
        stdout: `{"count":5,"plain_grid_count":4,"upright_count":3,"layer_counts":[2,3],`
          + `"layer_ways":["side","upright"],"height":500.000,"weight":50.000,`
          + cartons_json([
            ([1, 0, 0, 0, 300, 500, 200], "15.000"),
            ([1, 300, 0, 0, 300, 500, 200], "15.000"),
            ([2, 0, 0, 200, 200, 500, 300], "0.000"),
            ([2, 200, 0, 200, 200, 500, 300], "0.000"),
            ([2, 400, 0, 200, 200, 500, 300], "0.000"),
          ]),
      }
  })
}

test "the report names each layer's way, and each way's greatest load" with scenarios {
  with_tool(() => {
    expect run_command(
      "--carton 2000x20x30 --weight 10 --crush 100 --side-crush 5 --pallet 2000x60 "
        + "--max-height 80 --max-weight 1000"
    )
      == CommandResult {
        stdout: """
          8 cartons in 3 layers (the best plain grid holds 6)

          Height         80 (limit 80)
          Weight         80 (limit 1000)
          Most overhang  0 (limit 0)
          Least support  100% (required 75%)
          Greatest load  16.667 (crush limit 100, upright)
          Greatest load  0 (crush limit 5, on side)
          Upright only   6

          Layers 1-2: 3 cartons, upright, too small to draw

          Layer 3: 2 cartons, on side, too small to draw

          carton  layer  x   y   z  size x  size y  size z  support %    load
               1      1  0   0   0    2000      20      30        100  16.667
               2      1  0  20   0    2000      20      30        100  16.667
               3      1  0  40   0    2000      20      30        100  16.667
               4      2  0   0  30    2000      20      30        100   6.667
               5      2  0  20  30    2000      20      30        100   6.667
               6      2  0  40  30    2000      20      30        100   6.667
               7      3  0   0  60    2000      30      20        100       0
               8      3  0  30  60    2000      30      20        100       0

          """,
      }
  })
}

// Each row has the layer, position, size and load of a carton that's fully supported.
fn rows_json(rows: [Str]) -> Text {
  cartons = rows.map(row => {
    words = row.words().list()
    names = ["x", "y", "z", "size_x", "size_y", "size_z"]
    var members: List<Text> = [`"layer":` + words[0]]
    for at, word in words[1..words.size - 1] { members.push(json_member(names[at], word)) }
    members.push(json_member("support_percent", "100"))
    members.push(json_member("load", words[words.size - 1]))
    `{` + members.join(",") + `}`
  })

  `"cartons":[` + cartons.join(",") + `]}` + "\n"
}

fn json_member(name: Str, amount: Str) -> Text {
  (whole, places) = amount.cut('.')
  "\"{name}\":{whole}.{(places else "").pad_end(3, '0')}"
}

test "centering counts the cartons of every layer" with scenarios {
  with_tool(() => {
    expect run_command(
      "--carton 400x400x200 --weight 10 --crush 100 --pallet 1000x700 --max-height 500 "
        + "--max-weight 30 --center --json"
    )
      == CommandResult {
        stdout: `{"count":3,"plain_grid_count":3,"layer_counts":[2,1],`
          + `"height":400.000,"weight":30.000,"moved_x":66.667,"moved_y":0.000,`
          + `"off_center_x":0.000,"off_center_y":0.000,`
          + rows_json([
            "1 166.667 150 0 400 400 10",
            "1 566.667 150 0 400 400 0",
            "2 166.667 150 200 400 400 0",
          ]),
      }
  })
}

test "the pallet's own weight plays no part in centering" with scenarios {
  with_tool(() => {
    expect run_command(
      "--carton 300x200x300 --weight 10 --crush 100 --pallet 1200x1000 --deck-height 144 "
        + "--pallet-weight 25 --max-height 800 --max-weight 55 --center --json"
    )
      == CommandResult {
        stdout: `{"count":3,"plain_grid_count":3,"layer_counts":[3],`
          + `"height":444.000,"weight":55.000,"moved_x":50.000,"moved_y":33.333,`
          + `"off_center_x":0.000,"off_center_y":0.000,`
          + rows_json([
            "1 350 333.333 144 300 200 0",
            "1 350 533.333 144 300 200 0",
            "1 650 333.333 144 300 200 0",
          ]),
      }
  })
}

test "a lopsided load of 29 is centered" with scenarios {
  with_tool(() => {
    expect run_command(
      "--carton 413x260x173 --weight 17 --crush 56 --pallet 1200x800 --max-height 1800 "
        + "--max-weight 1000 --center --json"
    )
      == CommandResult {
        stdout: `{"count":29,"plain_grid_count":24,"layer_counts":[7,7,7,7,1],`
          + `"height":865.000,"weight":493.000,"moved_x":-55.103,"moved_y":4.483,`
          + `"off_center_x":0.000,"off_center_y":0.000,`
          + rows_json([
            "1 1.897 197.983 0 260 413 51",
            "1 261.897 14.483 0 413 260 55.25",
            "1 261.897 274.483 0 413 260 55.25",
            "1 261.897 534.483 0 413 260 51",
            "1 674.897 14.483 0 413 260 55.25",
            "1 674.897 274.483 0 413 260 55.25",
            "1 674.897 534.483 0 413 260 51",
            "2 1.897 197.983 173 260 413 34",
            "2 261.897 14.483 173 413 260 38.25",
            "2 261.897 274.483 173 413 260 38.25",
            "2 261.897 534.483 173 413 260 34",
            "2 674.897 14.483 173 413 260 38.25",
            "2 674.897 274.483 173 413 260 38.25",
            "2 674.897 534.483 173 413 260 34",
            "3 1.897 197.983 346 260 413 17",
            "3 261.897 14.483 346 413 260 21.25",
            "3 261.897 274.483 346 413 260 21.25",
            "3 261.897 534.483 346 413 260 17",
            "3 674.897 14.483 346 413 260 21.25",
            "3 674.897 274.483 346 413 260 21.25",
            "3 674.897 534.483 346 413 260 17",
            "4 1.897 197.983 519 260 413 0",
            "4 261.897 14.483 519 413 260 4.25",
            "4 261.897 274.483 519 413 260 4.25",
            "4 261.897 534.483 519 413 260 0",
            "4 674.897 14.483 519 413 260 4.25",
            "4 674.897 274.483 519 413 260 4.25",
            "4 674.897 534.483 519 413 260 0",
            "5 468.397 144.483 692 413 260 0",
          ]),
      }
  })
}

test "centering counts a carton on its side" with scenarios {
  with_tool(() => {
    expect run_command(
      "--carton 800x200x300 --weight 10 --crush 100 --side-crush 50 --pallet 1000x700 "
        + "--max-height 500 --max-weight 40 --center --json"
    )
      == CommandResult {
        stdout: `{"count":4,"plain_grid_count":4,"upright_count":3,"layer_counts":[3,1],"layer_ways":["upright","side"],`
          + `"height":500.000,"weight":40.000,"moved_x":0.000,"moved_y":37.500,`
          + `"off_center_x":0.000,"off_center_y":0.000,`
          + rows_json([
            "1 100 87.5 0 800 200 300 6.667",
            "1 100 287.5 0 800 200 300 3.333",
            "1 100 487.5 0 800 200 300 0",
            "2 100 87.5 300 800 300 200 0",
          ]),
      }
  })
}

test "a slide of half a thousandth is no slide" with scenarios {
  with_tool(() => {
    expect run_command(
      "--carton 1x1x1 --weight 1 --crush 0 --pallet 1.001x1.003 --max-height 1 "
        + "--max-weight 1 --center --json"
    )
      == CommandResult {
        stdout: `{"count":1,"plain_grid_count":1,"layer_counts":[1],`
          + `"height":1.000,"weight":1.000,"moved_x":0.000,"moved_y":0.000,`
          + `"off_center_x":0.000,"off_center_y":0.000,`
          + rows_json(["1 0 0.001 0 1 1 0"]),
      }
  })
}

test "the report says how far the load was moved" with scenarios {
  with_tool(() => {
    expect run_command(
      "--carton 2000x20x30 --weight 10 --crush 100 --pallet 2000x78 --max-height 60 "
        + "--max-weight 50 --center"
    )
      == CommandResult {
        stdout: """
          5 cartons in 2 layers (the best plain grid holds 5)

          Height         60 (limit 60)
          Weight         50 (limit 50)
          Most overhang  0 (limit 0)
          Least support  100% (required 75%)
          Greatest load  10 (crush limit 100)
          Off center     x 0, y 0 (moved x 0, y 4)

          Layer 1: 3 cartons, too small to draw

          Layer 2: 2 cartons, too small to draw

          carton  layer  x   y   z  size x  size y  support %  load
               1      1  0  13   0    2000      20        100    10
               2      1  0  33   0    2000      20        100    10
               3      1  0  53   0    2000      20        100     0
               4      2  0  13  30    2000      20        100     0
               5      2  0  33  30    2000      20        100     0

          """,
      }
  })
}

test "that line comes after the count for upright only" with scenarios {
  with_tool(() => {
    expect run_command(
      "--carton 2000x20x30 --weight 10 --crush 100 --side-crush 5 --pallet 2000x78 "
        + "--max-height 50 --max-weight 40 --center"
    )
      == CommandResult {
        stdout: """
          4 cartons in 2 layers (the best plain grid holds 3)

          Height         50 (limit 50)
          Weight         40 (limit 40)
          Most overhang  0 (limit 0)
          Least support  100% (required 75%)
          Greatest load  6.667 (crush limit 100, upright)
          Greatest load  0 (crush limit 5, on side)
          Upright only   3
          Off center     x 0, y 0 (moved x 0, y 3.75)

          Layer 1: 3 cartons, upright, too small to draw

          Layer 2: 1 carton, on side, too small to draw

          carton  layer  x      y   z  size x  size y  size z  support %   load
               1      1  0  12.75   0    2000      20      30        100  6.667
               2      1  0  32.75   0    2000      20      30        100  3.333
               3      1  0  52.75   0    2000      20      30        100      0
               4      2  0  12.75  30    2000      30      20        100      0

          """,
      }
  })
}

test "there's nothing to center if no carton fits" with scenarios {
  with_tool(() => {
    ran = run_command(
      "--carton 1300x200x250 --weight 10 --crush 100 --pallet 1200x800 --max-height 200 "
        + "--max-weight 1000 --center"
    )
    expect ran.exit_code == 1 and ran.stdout == "" and ran.stderr.contains("no carton fits")
  })
}

test "the off-center line is there if the load moved, stayed or stopped short" with scenarios {
  lopsided = "--carton 413x260x173 --weight 17 --crush 56 --pallet 1200x800 --max-height 1800 "
    + "--max-weight 1000"

  // The third carton is on top of one of the two that leave 10 at each end of the deck.
  tight = "{two_columns} --pallet 820x300 --max-weight 22.5"
  (job, figures) = each(
    (lopsided, "x 0, y 0 (moved x -55.103, y 4.483)"),
    ("{two_columns}", "x 0, y 0 (moved x 0, y 0)"),
    (tight, "x -56.667, y 0 (moved x 10, y 0)"),
    ("{tight} --overhang 5", "x -51.667, y 0 (moved x 15, y 0)"),
    ("{tight} --overhang 100 --support 90", "x -16.667, y 0 (moved x 50, y 0)"),
    ("{tight} --overhang 100", "x 0, y 0 (moved x 66.667, y 0)"),
  )
  with_tool(() => {
    ran = run_command("{job} --center")
    expect ran.exit_code == 0 and ran.stdout.contains(")\nOff center     {figures}\n\nLayer")
  })
}

// The figures are the plain grid's count, the slide and what's left off center. Each load is one
// layer, and a row has the position, size and support of a carton.
test "the slide stops where a carton's center reaches the edge of the deck" with scenarios {
  (job, figures, rows): (Str, Str, List<Str>) = each(
    (
      "--carton 600x400x1000 --pallet 1200x1000 --max-weight 90 --overhang 300 --support 30",
      "9 0 0 22.222 0",
      [
        "-200 -100 400 600 41.666",
        "-200 500 400 600 41.666",
        "200 -200 600 400 50",
        "200 200 600 400 100",
        "200 600 400 600 66.666",
        "600 600 400 600 66.666",
        "800 -200 600 400 33.333",
        "800 200 600 400 66.666",
        "1000 600 400 600 33.333",
      ],
    ),
    (
      "--carton 700x600x1000 --pallet 800x600 --max-weight 30 --overhang 400 --support 30",
      "2 -50 0 33.333 0",
      ["-300 -50 600 700 42.857", "300 -300 700 600 35.714", "300 300 700 600 35.714"],
    ),
    (
      "--carton 350x350x1000 --pallet 600x400 --max-weight 30 --overhang 300 --support 20",
      "3 58.333 25 0 -33.333",
      ["8.333 -125 350 350 64.285", "8.333 225 350 350 50", "358.333 -125 350 350 44.387"],
    ),
    (
      "--carton 650x550x1000 --pallet 800x600 --max-weight 30 --overhang 400 --support 20",
      "3 75 25 -33.333 -66.667",
      ["-175 -225 650 550 43.181", "-175 325 650 550 36.538", "475 -225 650 550 29.545"],
    ),
    (
      "--carton 700x550x1000 --pallet 600x400 --max-weight 30 --overhang 400 --support 0",
      "3 0 0 66.667 0",
      ["-325 -150 550 700 23.376", "225 -350 700 550 19.48", "225 200 700 550 19.48"],
    ),
    (
      "--carton 900x450x1000 --pallet 1200x800 --max-weight 40 --overhang 300 --support 20",
      "4 -56.25 0 0 0",
      [
        "-131.25 -50 450 900 62.962",
        "318.75 -275 900 450 38.078",
        "318.75 175 900 450 97.916",
        "318.75 625 900 450 38.078",
      ],
    ),
    (
      "--carton 700x600.001x1000 --pallet 800x600 --max-weight 30 --overhang 400 --support 30",
      "2 -49.999 0 33.334 0",
      [
        "-300 -50 600.001 700 42.857",
        "300.001 -300.001 700 600.001 35.714",
        "300.001 300 700 600.001 35.714",
      ],
    ),
  )
  with_tool(() => {
    ran = run_command("{job} --weight 10 --crush 100 --max-height 1800 --center --json")
    printed = json.decode<Summary>(ran.stdout) catch e { panic("{e}") }
    slide = [
      printed.moved_x,
      printed.moved_y,
      printed.off_center_x,
      printed.off_center_y,
    ].filter_map(amount => amount.map(given => decimal(given.units)))
    expect ran.exit_code == 0 and "{printed.plain_grid_count} {slide.join(" ")}" == figures
    expect printed.layer_counts == [rows.size]
    for at, carton in printed.cartons {
      amounts = [carton.x, carton.y, carton.size_x, carton.size_y, carton.support_percent]
      expect amounts.map(amount => decimal(amount.units)).join(" ") == rows[at]
    }
  })
}

test "the help explains --center" with scenarios {
  with_tool(() => {
    help = run_command("--help").stdout.words().list().join(" ")
    expect help.contains("--center slide the load to center its weight")
  })
}
