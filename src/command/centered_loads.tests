// What's printed with --center.
import json
import server/scenarios { CommandResult, run_command }
import ../main { two_columns, with_tool }
import ../model { decimal }
import ../summary { Summary }
import ./expected_json { cartons_json }

test "centering counts the cartons of every layer" with scenarios {
  with_tool(() => {
    expect run_command(
      "--carton 400x400x200 --weight 10 --crush 100 --pallet 1000x700 --max-height 500 "
        + "--max-weight 30 --center --json"
    )
      == CommandResult {
        stdout: `{"count":3,"plain_grid_count":3,"layer_counts":[2,1],`
          + `"height":400.000,"weight":30.000,"moved_x":66.667,"moved_y":0.000,`
          + `"off_center_x":0.000,"off_center_y":0.000,`
          + cartons_json([
            "1 166.667 150 0 400 400 100 10",
            "1 566.667 150 0 400 400 100 0",
            "2 166.667 150 200 400 400 100 0",
          ]),
      }
  })
}

test "the pallet's own weight plays no part in centering" with scenarios {
  with_tool(() => {
    expect run_command(
      "--carton 300x200x300 --weight 10 --crush 100 --pallet 1200x1000 --deck-height 144 "
        + "--pallet-weight 25 --max-height 800 --max-weight 55 --center --json"
    )
      == CommandResult {
        stdout: `{"count":3,"plain_grid_count":3,"layer_counts":[3],`
          + `"height":444.000,"weight":55.000,"moved_x":50.000,"moved_y":33.333,`
          + `"off_center_x":0.000,"off_center_y":0.000,`
          + cartons_json([
            "1 350 333.333 144 300 200 100 0",
            "1 350 533.333 144 300 200 100 0",
            "1 650 333.333 144 300 200 100 0",
          ]),
      }
  })
}

test "a lopsided load of 29 is centered" with scenarios {
  with_tool(() => {
    expect run_command(
      "--carton 413x260x173 --weight 17 --crush 56 --pallet 1200x800 --max-height 1800 "
        + "--max-weight 1000 --center --json"
    )
      == CommandResult {
        stdout: `{"count":29,"plain_grid_count":24,"layer_counts":[7,7,7,7,1],`
          + `"height":865.000,"weight":493.000,"moved_x":-55.103,"moved_y":4.483,`
          + `"off_center_x":0.000,"off_center_y":0.000,`
          + cartons_json([
            "1 1.897 197.983 0 260 413 100 51",
            "1 261.897 14.483 0 413 260 100 55.25",
            "1 261.897 274.483 0 413 260 100 55.25",
            "1 261.897 534.483 0 413 260 100 51",
            "1 674.897 14.483 0 413 260 100 55.25",
            "1 674.897 274.483 0 413 260 100 55.25",
            "1 674.897 534.483 0 413 260 100 51",
            "2 1.897 197.983 173 260 413 100 34",
            "2 261.897 14.483 173 413 260 100 38.25",
            "2 261.897 274.483 173 413 260 100 38.25",
            "2 261.897 534.483 173 413 260 100 34",
            "2 674.897 14.483 173 413 260 100 38.25",
            "2 674.897 274.483 173 413 260 100 38.25",
            "2 674.897 534.483 173 413 260 100 34",
            "3 1.897 197.983 346 260 413 100 17",
            "3 261.897 14.483 346 413 260 100 21.25",
            "3 261.897 274.483 346 413 260 100 21.25",
            "3 261.897 534.483 346 413 260 100 17",
            "3 674.897 14.483 346 413 260 100 21.25",
            "3 674.897 274.483 346 413 260 100 21.25",
            "3 674.897 534.483 346 413 260 100 17",
            "4 1.897 197.983 519 260 413 100 0",
            "4 261.897 14.483 519 413 260 100 4.25",
            "4 261.897 274.483 519 413 260 100 4.25",
            "4 261.897 534.483 519 413 260 100 0",
            "4 674.897 14.483 519 413 260 100 4.25",
            "4 674.897 274.483 519 413 260 100 4.25",
            "4 674.897 534.483 519 413 260 100 0",
            "5 468.397 144.483 692 413 260 100 0",
          ]),
      }
  })
}

test "centering counts a carton on its side" with scenarios {
  with_tool(() => {
    expect run_command(
      "--carton 800x200x300 --weight 10 --crush 100 --side-crush 50 --pallet 1000x700 "
        + "--max-height 500 --max-weight 40 --center --json"
    )
      == CommandResult {
        stdout: `{"count":4,"plain_grid_count":4,"upright_count":3,"layer_counts":[3,1],`
          + `"layer_ways":["upright","side"],"height":500.000,"weight":40.000,`
          + `"moved_x":0.000,"moved_y":37.500,"off_center_x":0.000,"off_center_y":0.000,`
          + cartons_json([
            "1 100 87.5 0 800 200 300 100 6.667",
            "1 100 287.5 0 800 200 300 100 3.333",
            "1 100 487.5 0 800 200 300 100 0",
            "2 100 87.5 300 800 300 200 100 0",
          ]),
      }
  })
}

test "a slide of half a thousandth is no slide" with scenarios {
  with_tool(() => {
    expect run_command(
      "--carton 1x1x1 --weight 1 --crush 0 --pallet 1.001x1.003 --max-height 1 "
        + "--max-weight 1 --center --json"
    )
      == CommandResult {
        stdout: `{"count":1,"plain_grid_count":1,"layer_counts":[1],`
          + `"height":1.000,"weight":1.000,"moved_x":0.000,"moved_y":0.000,`
          + `"off_center_x":0.000,"off_center_y":0.000,`
          + cartons_json(["1 0 0.001 0 1 1 100 0"]),
      }
  })
}

// The figures are the plain grid's count, the slide and what's left off center. Each load is one
// layer, and a row has the position, size and support of a carton.
test "the slide stops where a carton's center reaches the edge of the deck" with scenarios {
  (job, figures, rows): (Str, Str, List<Str>) = each(
    (
      "--carton 600x400x1000 --pallet 1200x1000 --max-weight 90 --overhang 300 --support 30",
      "9 0 0 22.222 0",
      [
        "-200 -100 400 600 41.666",
        "-200 500 400 600 41.666",
        "200 -200 600 400 50",
        "200 200 600 400 100",
        "200 600 400 600 66.666",
        "600 600 400 600 66.666",
        "800 -200 600 400 33.333",
        "800 200 600 400 66.666",
        "1000 600 400 600 33.333",
      ],
    ),
    (
      "--carton 700x600x1000 --pallet 800x600 --max-weight 30 --overhang 400 --support 30",
      "2 -50 0 33.333 0",
      ["-300 -50 600 700 42.857", "300 -300 700 600 35.714", "300 300 700 600 35.714"],
    ),
    (
      "--carton 350x350x1000 --pallet 600x400 --max-weight 30 --overhang 300 --support 20",
      "3 58.333 25 0 -33.333",
      ["8.333 -125 350 350 64.285", "8.333 225 350 350 50", "358.333 -125 350 350 44.387"],
    ),
    (
      "--carton 650x550x1000 --pallet 800x600 --max-weight 30 --overhang 400 --support 20",
      "3 75 25 -33.333 -66.667",
      ["-175 -225 650 550 43.181", "-175 325 650 550 36.538", "475 -225 650 550 29.545"],
    ),
    (
      "--carton 700x550x1000 --pallet 600x400 --max-weight 30 --overhang 400 --support 0",
      "3 0 0 66.667 0",
      ["-325 -150 550 700 23.376", "225 -350 700 550 19.48", "225 200 700 550 19.48"],
    ),
    (
      "--carton 900x450x1000 --pallet 1200x800 --max-weight 40 --overhang 300 --support 20",
      "4 -56.25 0 0 0",
      [
        "-131.25 -50 450 900 62.962",
        "318.75 -275 900 450 38.078",
        "318.75 175 900 450 97.916",
        "318.75 625 900 450 38.078",
      ],
    ),
    (
      "--carton 700x600.001x1000 --pallet 800x600 --max-weight 30 --overhang 400 --support 30",
      "2 -49.999 0 33.334 0",
      [
        "-300 -50 600.001 700 42.857",
        "300.001 -300.001 700 600.001 35.714",
        "300.001 300 700 600.001 35.714",
      ],
    ),
  )
  with_tool(() => {
    ran = run_command("{job} --weight 10 --crush 100 --max-height 1800 --center --json")
    printed = json.decode<Summary>(ran.stdout) catch e { panic("{e}") }
    slide = [
      printed.moved_x,
      printed.moved_y,
      printed.off_center_x,
      printed.off_center_y,
    ].filter_map(amount => amount.map(given => decimal(given.units)))
    expect ran.exit_code == 0 and "{printed.plain_grid_count} {slide.join(" ")}" == figures
    expect printed.layer_counts == [rows.size]
    for at, carton in printed.cartons {
      amounts = [carton.x, carton.y, carton.size_x, carton.size_y, carton.support_percent]
      expect amounts.map(amount => decimal(amount.units)).join(" ") == rows[at]
    }
  })
}

test "the report says how far the load was moved" with scenarios {
  with_tool(() => {
    expect run_command(
      "--carton 2000x20x30 --weight 10 --crush 100 --pallet 2000x78 --max-height 60 "
        + "--max-weight 50 --center"
    )
      == CommandResult {
        stdout: """
          5 cartons in 2 layers (the best plain grid holds 5)

          Height         60 (limit 60)
          Weight         50 (limit 50)
          Most overhang  0 (limit 0)
          Least support  100% (required 75%)
          Greatest load  10 (crush limit 100)
          Off center     x 0, y 0 (moved x 0, y 4)

          Layer 1: 3 cartons, too small to draw

          Layer 2: 2 cartons, too small to draw

          carton  layer  x   y   z  size x  size y  support %  load
               1      1  0  13   0    2000      20        100    10
               2      1  0  33   0    2000      20        100    10
               3      1  0  53   0    2000      20        100     0
               4      2  0  13  30    2000      20        100     0
               5      2  0  33  30    2000      20        100     0

          """,
      }
  })
}

test "the off-center line comes after the count for upright only" with scenarios {
  with_tool(() => {
    expect run_command(
      "--carton 2000x20x30 --weight 10 --crush 100 --side-crush 5 --pallet 2000x78 "
        + "--max-height 50 --max-weight 40 --center"
    )
      == CommandResult {
        stdout: """
          4 cartons in 2 layers (the best plain grid holds 3)

          Height         50 (limit 50)
          Weight         40 (limit 40)
          Most overhang  0 (limit 0)
          Least support  100% (required 75%)
          Greatest load  6.667 (crush limit 100, upright)
          Greatest load  0 (crush limit 5, on side)
          Upright only   3
          Off center     x 0, y 0 (moved x 0, y 3.75)

          Layer 1: 3 cartons, upright, too small to draw

          Layer 2: 1 carton, on side, too small to draw

          carton  layer  x      y   z  size x  size y  size z  support %   load
               1      1  0  12.75   0    2000      20      30        100  6.667
               2      1  0  32.75   0    2000      20      30        100  3.333
               3      1  0  52.75   0    2000      20      30        100      0
               4      2  0  12.75  30    2000      30      20        100      0

          """,
      }
  })
}

test "the off-center line is there if the load moved, stayed or stopped short" with scenarios {
  lopsided = "--carton 413x260x173 --weight 17 --crush 56 --pallet 1200x800 --max-height 1800 "
    + "--max-weight 1000"

  // The third carton is on top of one of the two that leave 10 at each end of the deck.
  tight = "{two_columns} --pallet 820x300 --max-weight 22.5"
  (job, figures) = each(
    (lopsided, "x 0, y 0 (moved x -55.103, y 4.483)"),
    ("{two_columns}", "x 0, y 0 (moved x 0, y 0)"),
    (tight, "x -56.667, y 0 (moved x 10, y 0)"),
    ("{tight} --overhang 5", "x -51.667, y 0 (moved x 15, y 0)"),
    ("{tight} --overhang 100 --support 90", "x -16.667, y 0 (moved x 50, y 0)"),
    ("{tight} --overhang 100", "x 0, y 0 (moved x 66.667, y 0)"),
  )
  with_tool(() => {
    ran = run_command("{job} --center")
    expect ran.exit_code == 0 and ran.stdout.contains(")\nOff center     {figures}\n\nLayer")
  })
}
