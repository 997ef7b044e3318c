// What's printed with --side-crush and --end-crush.
import json
import server/scenarios { CommandResult, run_command }
import ../main { with_tool }
import ../summary { Summary }
import ./expected_json { cartons_json }

test "a carton that only fits on its end has that way's limit" with scenarios {
  with_tool(() => {
    expect run_command(
      "--carton 500x200x300 --weight 10 --crush 100 --side-crush 100 --end-crush 10 "
        + "--pallet 200x300 --deck-height 100 --pallet-weight 7 --max-height 1600 "
        + "--max-weight 1000 --json"
    )
      == CommandResult {
        stdout: `{"count":2,"plain_grid_count":2,"upright_count":0,"layer_counts":[1,1],`
          + `"layer_ways":["end","end"],"height":1100.000,"weight":27.000,`
          + cartons_json(["1 0 0 100 200 300 500 100 10", "2 0 0 600 200 300 500 100 0"]),
      }
  })
}

test "cartons stay upright if laying them down gains nothing" with scenarios {
  with_tool(() => {
    expect run_command(
      "--carton 500x300x200 --weight 10 --crush 100 --side-crush 100 --pallet 500x600 "
        + "--max-height 600 --max-weight 1000 --json"
    )
      == CommandResult {
        stdout: `{"count":6,"plain_grid_count":6,"upright_count":6,"layer_counts":[2,2,2],`
          + `"layer_ways":["upright","upright","upright"],"height":600.000,"weight":60.000,`
          + cartons_json([
            "1 0 0 0 500 300 200 100 20",
            "1 0 300 0 500 300 200 100 20",
            "2 0 0 200 500 300 200 100 10",
            "2 0 300 200 500 300 200 100 10",
            "3 0 0 400 500 300 200 100 0",
            "3 0 300 400 500 300 200 100 0",
          ]),
      }
  })
}

test "a layer on its side fills the height that upright ones leave" with scenarios {
  with_tool(() => {
    ran = run_command(
      "--carton 570x240x280 --weight 8 --crush 100 --pallet 1200x1000 --deck-height 144 "
        + "--max-height 1800 --max-weight 1000 --side-crush 60 --json"
    )
    printed = json.decode<Summary>(ran.stdout) catch e { panic("{e}") }
    expect printed.count >= 46 and printed.upright_count == 40
  })
}

// Three upright layers of 14, in blocks of nine and five, can go under seven grids of 12.
test "two blocks go under a grid that's another way up" with scenarios {
  with_tool(() => {
    ran = run_command(
      "--carton 398x206x252 --weight 17 --crush 1000 --side-crush 136 --pallet 1219x1016 "
        + "--max-height 2200 --max-weight 2500 --json"
    )
    printed = json.decode<Summary>(ran.stdout) catch e { panic("{e}") }
    expect printed.count >= 126
  })
}

// Only the beam search finds this load.
test "an upright pinwheel goes under five on their side" with scenarios {
  with_tool(() => {
    expect run_command(
      "--carton 444x286x337 --weight 12 --crush 1000 --side-crush 48 --pallet 1165x1165 "
        + "--max-height 1800 --max-weight 1000 --json"
    )
      == CommandResult {
        stdout: `{"count":48,"plain_grid_count":40,"upright_count":40,"layer_counts":[8,8,8,8,8,8],`
          + `"layer_ways":["upright","side","side","side","side","side"],`
          + `"height":1767.000,"weight":576.000,`
          + cartons_json([
            "1 46.25 46.25 0 286 444 337 100 57.91",
            "1 46.25 546.75 0 444 286 337 100 62.09",
            "1 46.25 832.75 0 444 286 337 100 57.91",
            "1 332.25 46.25 0 286 444 337 100 62.09",
            "1 546.75 674.75 0 286 444 337 100 62.09",
            "1 674.75 46.25 0 444 286 337 100 57.91",
            "1 674.75 332.25 0 444 286 337 100 62.09",
            "1 832.75 674.75 0 286 444 337 100 57.91",
            "2 23.5 23.5 337 337 444 286 88.471 48",
            "2 23.5 467.5 337 444 337 286 78.969 48",
            "2 23.5 804.5 337 444 337 286 88.471 48",
            "2 360.5 23.5 337 337 444 286 78.969 48",
            "2 467.5 697.5 337 337 444 286 78.969 48",
            "2 697.5 23.5 337 444 337 286 88.471 48",
            "2 697.5 360.5 337 444 337 286 78.969 48",
            "2 804.5 697.5 337 337 444 286 88.471 48",
            "3 23.5 23.5 623 337 444 286 100 36",
            "3 23.5 467.5 623 444 337 286 100 36",
            "3 23.5 804.5 623 444 337 286 100 36",
            "3 360.5 23.5 623 337 444 286 100 36",
            "3 467.5 697.5 623 337 444 286 100 36",
            "3 697.5 23.5 623 444 337 286 100 36",
            "3 697.5 360.5 623 444 337 286 100 36",
            "3 804.5 697.5 623 337 444 286 100 36",
            "4 23.5 23.5 909 337 444 286 100 24",
            "4 23.5 467.5 909 444 337 286 100 24",
            "4 23.5 804.5 909 444 337 286 100 24",
            "4 360.5 23.5 909 337 444 286 100 24",
            "4 467.5 697.5 909 337 444 286 100 24",
            "4 697.5 23.5 909 444 337 286 100 24",
            "4 697.5 360.5 909 444 337 286 100 24",
            "4 804.5 697.5 909 337 444 286 100 24",
            "5 23.5 23.5 1195 337 444 286 100 12",
            "5 23.5 467.5 1195 444 337 286 100 12",
            "5 23.5 804.5 1195 444 337 286 100 12",
            "5 360.5 23.5 1195 337 444 286 100 12",
            "5 467.5 697.5 1195 337 444 286 100 12",
            "5 697.5 23.5 1195 444 337 286 100 12",
            "5 697.5 360.5 1195 444 337 286 100 12",
            "5 804.5 697.5 1195 337 444 286 100 12",
            "6 23.5 23.5 1481 337 444 286 100 0",
            "6 23.5 467.5 1481 444 337 286 100 0",
            "6 23.5 804.5 1481 444 337 286 100 0",
            "6 360.5 23.5 1481 337 444 286 100 0",
            "6 467.5 697.5 1481 337 444 286 100 0",
            "6 697.5 23.5 1481 444 337 286 100 0",
            "6 697.5 360.5 1481 444 337 286 100 0",
            "6 804.5 697.5 1481 337 444 286 100 0",
          ]),
      }
  })
}

test "a limit of 0 allows a way, with nothing on top" with scenarios {
  with_tool(() => {
    expect run_command(
      "--carton 500x200x300 --weight 10 --crush 100 --side-crush 0 --pallet 500x600 "
        + "--max-height 500 --max-weight 1000 --json"
    )
      == CommandResult {
        stdout: `{"count":5,"plain_grid_count":3,"upright_count":3,"layer_counts":[3,2],`
          + `"layer_ways":["upright","side"],"height":500.000,"weight":50.000,`
          + cartons_json([
            "1 0 0 0 500 200 300 100 6.667",
            "1 0 200 0 500 200 300 100 6.667",
            "1 0 400 0 500 200 300 100 6.667",
            "2 0 0 300 500 300 200 100 0",
            "2 0 300 300 500 300 200 100 0",
          ]),
      }
  })
}

test "cartons that are stronger on their side go under upright ones" with scenarios {
  with_tool(() => {
    expect run_command(
      "--carton 200x500x300 --weight 10 --crush 5 --side-crush 16 --pallet 600x500 "
        + "--max-height 500 --max-weight 1000 --json"
    )
      == CommandResult {
        stdout: `{"count":5,"plain_grid_count":4,"upright_count":3,"layer_counts":[2,3],`
          + `"layer_ways":["side","upright"],"height":500.000,"weight":50.000,`
          + cartons_json([
            "1 0 0 0 300 500 200 100 15",
            "1 300 0 0 300 500 200 100 15",
            "2 0 0 200 200 500 300 100 0",
            "2 200 0 200 200 500 300 100 0",
            "2 400 0 200 200 500 300 100 0",
          ]),
      }
  })
}

test "the report names each layer's way, and each way's greatest load" with scenarios {
  with_tool(() => {
    expect run_command(
      "--carton 2000x20x30 --weight 10 --crush 100 --side-crush 5 --pallet 2000x60 "
        + "--max-height 80 --max-weight 1000"
    )
      == CommandResult {
        stdout: """
          8 cartons in 3 layers (the best plain grid holds 6)

          Height         80 (limit 80)
          Weight         80 (limit 1000)
          Most overhang  0 (limit 0)
          Least support  100% (required 75%)
          Greatest load  16.667 (crush limit 100, upright)
          Greatest load  0 (crush limit 5, on side)
          Upright only   6

          Layers 1-2: 3 cartons, upright, too small to draw

          Layer 3: 2 cartons, on side, too small to draw

          carton  layer  x   y   z  size x  size y  size z  support %    load
               1      1  0   0   0    2000      20      30        100  16.667
               2      1  0  20   0    2000      20      30        100  16.667
               3      1  0  40   0    2000      20      30        100  16.667
               4      2  0   0  30    2000      20      30        100   6.667
               5      2  0  20  30    2000      20      30        100   6.667
               6      2  0  40  30    2000      20      30        100   6.667
               7      3  0   0  60    2000      30      20        100       0
               8      3  0  30  60    2000      30      20        100       0

          """,
      }
  })
}
