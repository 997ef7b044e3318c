// Whole reports, with their drawings.
import server/scenarios { CommandResult, run_command }
import ../main { with_tool }

// The upper layer is the lower one's mirror image. Its corner cartons have 45 of their 330 over a
// gap, so they're 86.363% supported.
test "the README's example has uneven support and loads" with scenarios {
  with_tool(() => {
    expect run_command(
      "--carton 450x330x700 --weight 12.5 --crush 60 --pallet 1200x1000 --deck-height 144 "
        + "--max-height 1600 --max-weight 1000"
    )
      == CommandResult {
        stdout: """
          14 cartons in 2 layers (the best plain grid holds 12)

          Height         1544 (limit 1600)
          Weight         175 (limit 1000)
          Most overhang  0 (limit 0)
          Least support  86.363% (required 75%)
          Greatest load  13.75 (crush limit 60)

          Layer 1: 7 cartons
          ····························┌─────────────────┐··
          ··┌────────────┬────────────┤                 │··
          ··│            │            │                 │··
          ··│            │            │                 │··
          ··│            │            │                 │··
          ··│            │            │                 │··
          ··│            │            │                 │··
          ··│            │            ├─────────────────┤··
          ··│            │            │                 │··
          ··│            │            │                 │··
          ··├────────────┼────────────┤                 │··
          ··│            │            │                 │··
          ··│            │            │                 │··
          ··│            │            ├─────────────────┤··
          ··│            │            │                 │··
          ··│            │            │                 │··
          ··│            │            │                 │··
          ··│            │            │                 │··
          ··│            │            │                 │··
          ··└────────────┴────────────┤                 │··
          ····························└─────────────────┘··

          Layer 2: 7 cartons
          ··┌─────────────────┐····························
          ··│                 ├────────────┬────────────┐··
          ··│                 │            │            │··
          ··│                 │            │            │··
          ··│                 │            │            │··
          ··│                 │            │            │··
          ··│                 │            │            │··
          ··├─────────────────┤            │            │··
          ··│                 │            │            │··
          ··│                 │            │            │··
          ··│                 ├────────────┼────────────┤··
          ··│                 │            │            │··
          ··│                 │            │            │··
          ··├─────────────────┤            │            │··
          ··│                 │            │            │··
          ··│                 │            │            │··
          ··│                 │            │            │··
          ··│                 │            │            │··
          ··│                 │            │            │··
          ··│                 ├────────────┴────────────┘··
          ··└─────────────────┘····························

          carton  layer    x    y    z  size x  size y  support %    load
               1      1   45   50  144     330     450        100   13.75
               2      1   45  500  144     330     450        100   13.75
               3      1  375   50  144     330     450        100  12.955
               4      1  375  500  144     330     450        100  12.955
               5      1  705    5  144     450     330        100  10.795
               6      1  705  335  144     450     330        100    12.5
               7      1  705  665  144     450     330        100  10.795
               8      2   45    5  844     450     330     86.363       0
               9      2   45  335  844     450     330        100       0
              10      2   45  665  844     450     330     86.363       0
              11      2  495   50  844     330     450        100       0
              12      2  495  500  844     330     450        100       0
              13      2  825   50  844     330     450        100       0
              14      2  825  500  844     330     450        100       0

          """,
      }
  })
}

test "mirrored pinwheels in inches and pounds are each drawn once" with scenarios {
  with_tool(() => {
    expect run_command(
      "--carton 24x16x20.5 --weight 35.25 --crush 70.5 --pallet 40x40 --deck-height 5.5 "
        + "--pallet-weight 45 --max-height 67 --max-weight 2500"
    )
      == CommandResult {
        stdout: """
          12 cartons in 3 layers (the best plain grid holds 6)

          Height         67 (limit 67)
          Weight         468 (limit 2500)
          Most overhang  0 (limit 0)
          Least support  100% (required 75%)
          Greatest load  70.5 (crush limit 70.5)

          Layers 1, 3: 4 cartons
          ┌──────────────────┬────────────────────────────┐
          │                  │                            │
          │                  │                            │
          │                  │                            │
          │                  │                            │
          │                  │                            │
          │                  │                            │
          │                  │                            │
          │                  │                            │
          │                  │                            │
          │                  ├─────────┬──────────────────┤
          │                  │·········│                  │
          │                  │·········│                  │
          │                  │·········│                  │
          ├──────────────────┴─────────┤                  │
          │                            │                  │
          │                            │                  │
          │                            │                  │
          │                            │                  │
          │                            │                  │
          │                            │                  │
          │                            │                  │
          │                            │                  │
          │                            │                  │
          └────────────────────────────┴──────────────────┘

          Layer 2: 4 cartons
          ┌────────────────────────────┬──────────────────┐
          │                            │                  │
          │                            │                  │
          │                            │                  │
          │                            │                  │
          │                            │                  │
          │                            │                  │
          │                            │                  │
          │                            │                  │
          │                            │                  │
          ├──────────────────┬─────────┤                  │
          │                  │·········│                  │
          │                  │·········│                  │
          │                  │·········│                  │
          │                  ├─────────┴──────────────────┤
          │                  │                            │
          │                  │                            │
          │                  │                            │
          │                  │                            │
          │                  │                            │
          │                  │                            │
          │                  │                            │
          │                  │                            │
          │                  │                            │
          └──────────────────┴────────────────────────────┘

          carton  layer   x   y     z  size x  size y  support %   load
               1      1   0   0   5.5      24      16        100   70.5
               2      1   0  16   5.5      16      24        100   70.5
               3      1  16  24   5.5      24      16        100   70.5
               4      1  24   0   5.5      16      24        100   70.5
               5      2   0   0    26      16      24        100  35.25
               6      2   0  24    26      24      16        100  35.25
               7      2  16   0    26      24      16        100  35.25
               8      2  24  16    26      16      24        100  35.25
               9      3   0   0  46.5      24      16        100      0
              10      3   0  16  46.5      16      24        100      0
              11      3  16  24  46.5      24      16        100      0
              12      3  24   0  46.5      16      24        100      0

          """,
      }
  })
}

test "layers that widen past the deck are drawn in one frame" with scenarios {
  with_tool(() => {
    expect run_command(
      "--carton 300x300x250 --weight 10 --crush 100 --pallet 500x300 --max-height 750 "
        + "--max-weight 1000 --overhang 200 --support 50"
    )
      == CommandResult {
        stdout: """
          12 cartons in 3 layers (the best plain grid holds 6)

          Height         750 (limit 750)
          Weight         120 (limit 1000)
          Most overhang  200 (limit 200)
          Least support  50% (required 50%)
          Greatest load  50 (crush limit 100)

          Layer 1: 2 cartons

                          ┌───────────────┐
                          │               │
                          │               │
                          │               │
                     ·····│               │·····
                     ·····│               │·····
                     ·····│               │·····
                     ·····│               │·····
                     ·····├───────────────┤·····
                     ·····│               │·····
                     ·····│               │·····
                     ·····│               │·····
                     ·····│               │·····
                          │               │
                          │               │
                          │               │
                          └───────────────┘



          Layer 2: 4 cartons

                  ┌───────────────┬───────────────┐
                  │               │               │
                  │               │               │
                  │               │               │
                  │               │               │
                  │               │               │
                  │               │               │
                  │               │               │
                  ├───────────────┼───────────────┤
                  │               │               │
                  │               │               │
                  │               │               │
                  │               │               │
                  │               │               │
                  │               │               │
                  │               │               │
                  └───────────────┴───────────────┘



          Layer 3: 6 cartons

          ┌───────────────┬───────────────┬───────────────┐
          │               │               │               │
          │               │               │               │
          │               │               │               │
          │               │               │               │
          │               │               │               │
          │               │               │               │
          │               │               │               │
          ├───────────────┼───────────────┼───────────────┤
          │               │               │               │
          │               │               │               │
          │               │               │               │
          │               │               │               │
          │               │               │               │
          │               │               │               │
          │               │               │               │
          └───────────────┴───────────────┴───────────────┘



          carton  layer     x     y    z  size x  size y  support %  load
               1      1   100  -150    0     300     300         50    50
               2      1   100   150    0     300     300         50    50
               3      2   -50  -150  250     300     300         50    15
               4      2   -50   150  250     300     300         50    15
               5      2   250  -150  250     300     300         50    15
               6      2   250   150  250     300     300         50    15
               7      3  -200  -150  500     300     300         50     0
               8      3  -200   150  500     300     300         50     0
               9      3   100  -150  500     300     300        100     0
              10      3   100   150  500     300     300        100     0
              11      3   400  -150  500     300     300         50     0
              12      3   400   150  500     300     300         50     0

          """,
      }
  })
}

test "a centered load is drawn where it stopped" with scenarios {
  with_tool(() => {
    expect run_command(
      "--carton 400x300x250 --weight 7.5 --crush 8 --pallet 820x300 --max-height 900 "
        + "--max-weight 22.5 --overhang 100 --support 90 --center"
    )
      == CommandResult {
        stdout: """
          3 cartons in 2 layers (the best plain grid holds 3)

          Height         500 (limit 900)
          Weight         22.5 (limit 22.5)
          Most overhang  40 (limit 100)
          Least support  90% (required 90%)
          Greatest load  7.5 (crush limit 8)
          Off center     x -16.667, y 0 (moved x 50, y 0)

          Layer 1: 2 cartons

            ···┌─────────────────────┬────────────────────┐
            ···│                     │                    │
            ···│                     │                    │
            ···│                     │                    │
            ···│                     │                    │
            ···│                     │                    │
            ···│                     │                    │
            ···│                     │                    │
            ···└─────────────────────┴────────────────────┘


          Layer 2: 1 carton

            ···┌─────────────────────┐···················
            ···│                     │···················
            ···│                     │···················
            ···│                     │···················
            ···│                     │···················
            ···│                     │···················
            ···│                     │···················
            ···│                     │···················
            ···└─────────────────────┘···················


          carton  layer    x  y    z  size x  size y  support %  load
               1      1   60  0    0     400     300        100   7.5
               2      1  460  0    0     400     300         90     0
               3      2   60  0  250     400     300        100     0

          """,
      }
  })
}
