// What's printed for jobs that neither lay cartons down nor center the load.
import server/scenarios { CommandResult, run_command }
import ../main { two_columns, with_tool }
import ../model
import ./expected_json { cartons_json }

test "reports the load and every carton's position" with scenarios {
  with_tool(() => {
    expect run_command("{two_columns} --deck-height 144 --pallet-weight 25") == CommandResult {
      stdout: """
        4 cartons in 2 layers (the best plain grid holds 4)

        Height         645 (limit 900)
        Weight         55 (limit 100)
        Most overhang  0 (limit 0)
        Least support  100% (required 75%)
        Greatest load  7.5 (crush limit 8)

        Layers 1-2: 2 cartons
        ┌───────────────────────┬───────────────────────┐
        │                       │                       │
        │                       │                       │
        │                       │                       │
        │                       │                       │
        │                       │                       │
        │                       │                       │
        │                       │                       │
        │                       │                       │
        └───────────────────────┴───────────────────────┘

        carton  layer    x  y      z  size x  size y  support %  load
             1      1    0  0    144     400     300        100   7.5
             2      1  400  0    144     400     300        100   7.5
             3      2    0  0  394.5     400     300        100     0
             4      2  400  0  394.5     400     300        100     0

        """,
    }
  })
}

test "prints JSON" with scenarios {
  with_tool(() => {
    expect run_command("{two_columns} --max-weight 8 --json").stdout
      == `{"count":1,"plain_grid_count":1,"layer_counts":[1],"height":250.500,"weight":7.500,`
        + cartons_json(["1 200 0 0 400 300 100 0"])
  })
}

test "a support of 0 or just over 1 is allowed, and x is along the deck's first side"
    with scenarios {
  (sides, size) = each(
    ("--carton 400x300x200 --pallet 300x400 --support 1.001", "300 400"),
    ("--carton 300x400x200 --pallet 400x300 --support 0", "400 300"),
  )
  with_tool(() => {
    expect run_command("{sides} --weight 5 --crush 5 --max-height 1000 --max-weight 100 --json")
      == CommandResult {
        stdout: `{"count":2,"plain_grid_count":2,"layer_counts":[1,1],"height":400.000,`
          + `"weight":10.000,`
          + cartons_json(["1 0 0 0 {size} 100 5", "2 0 0 200 {size} 100 0"]),
      }
  })
}

test "a partial top layer straddles columns that have strength to spare" with scenarios {
  with_tool(() => {
    expect run_command(
      "--carton 400x500x250 --weight 10 --crush 15 --pallet 1200x1000 --max-height 1000 "
        + "--max-weight 1000 --json"
    )
      == CommandResult {
        stdout: `{"count":15,"plain_grid_count":12,"layer_counts":[6,6,3],`
          + `"height":750.000,"weight":150.000,`
          + cartons_json([
            "1 0 0 0 400 500 100 15",
            "1 0 500 0 400 500 100 15",
            "1 400 0 0 400 500 100 15",
            "1 400 500 0 400 500 100 15",
            "1 800 0 0 400 500 100 15",
            "1 800 500 0 400 500 100 15",
            "2 0 0 250 400 500 100 5",
            "2 0 500 250 400 500 100 5",
            "2 400 0 250 400 500 100 5",
            "2 400 500 250 400 500 100 5",
            "2 800 0 250 400 500 100 5",
            "2 800 500 250 400 500 100 5",
            "3 0 250 500 400 500 100 0",
            "3 400 250 500 400 500 100 0",
            "3 800 250 500 400 500 100 0",
          ]),
      }
  })
}

test "the count is the better one whichever side is given first" with scenarios {
  deck_job = "--carton 490x200x190 --weight 6 --crush 80 --overhang 50"
  carton_job = "--weight 13 --crush 25 --pallet 1200x1000"
  (job, count) = each(
    ("{deck_job} --pallet 1200x800", 87),
    ("{deck_job} --pallet 800x1200", 87),
    ("{carton_job} --carton 470x200x380", 34),
    ("{carton_job} --carton 200x470x380", 34),
  )
  with_tool(() => {
    ran = run_command("{job} --max-height 1600 --max-weight 1000")
    expect ran.stdout.cut(' ').0 == "{count}"
  })
}

test "cartons that are too small to draw are still listed" with scenarios {
  with_tool(() => {
    ran = run_command("{two_columns} --carton 20x20x900")
    expect ran.stdout.contains("Layer 1: 13 cartons, too small to draw\n")
    expect ran.stdout.lines().count(line => line.contains("  20      20  ")) == 13
  })
}

test "a thousand cartons are counted without a separator" with scenarios {
  with_tool(() => {
    ran = run_command(
      "--carton 10x10x1 --weight 1 --crush 1000 --pallet 10x10 --max-height 1000 --max-weight 1000"
    )
    expect ran.stdout.lines()[0] == "1000 cartons in 1000 layers (the best plain grid holds 1000)"
  })
}

type Thousands = Int where 1000 <= it <= 3000

test "every number in a large load's report is in plain digits" (many: Thousands) with scenarios {
  set_time_limit(120s)
  (per_layer, layers) = each((Int(many), 1), (1, Int(many)))
  with_tool(() => {
    text = run_command(
      "--carton 1x1x1 --weight 1 --crush 5000 --pallet {per_layer}x1 --max-height {layers} "
        + "--max-weight 5000"
    ).stdout
    expect text.starts_with(
      "{many} cartons in {model.amount(layers, "layer")} (the best plain grid holds {many})\n"
    )
    heading = if layers == 1 { "Layer 1" } else { "Layers 1-{layers}" }
    expect text.contains("\n{heading}: {model.amount(per_layer, "carton")}")
    expect text.replace(", too small to draw", "").count(",") == 0
  })
}
