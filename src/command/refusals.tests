// The jobs that get no load, and their nearest neighbors that do.
import server/scenarios { CommandResult, run_command }
import ../main { expect_refusal, two_columns, with_tool }
import ../model { decimal }

test "refuses a value that's malformed or out of range, and names its option" with scenarios {
  (option, value) = each(
    ("--carton", "400x300"),
    ("--carton", "400x0x250"),
    ("--carton", "400x300x250.0001"),
    ("--pallet", "100001x800"),
    ("--pallet", "1200x800x144"),
    ("--weight", "0"),
    ("--weight", "heavy"),
    ("--crush", "-1"),
    ("--side-crush", "-1"),
    ("--end-crush", "10000000.001"),
    ("--overhang", "-1"),
    ("--support", "100.001"),
  )
  with_tool(() => {
    ran = run_command("{two_columns} {option} {value}")
    expect ran.exit_code == 2 and ran.stdout == "" and ran.stderr.contains(option)
  })
}

test "a refusal prints no JSON" with scenarios {
  with_tool(() => {
    expect_refusal(run_command("{two_columns} --carton 400x300x250.0001 --json"), ["--carton"])
  })
}

test "refuses a support that's given as a fraction" with scenarios {
  job = "--carton 410x390x390 --weight 15 --crush 110 --pallet 1200x800 --max-height 1600 "
    + "--max-weight 1000"
  support = each("0.75", "1 --json")
  with_tool(() => {
    expect_refusal(run_command("{job} --support {support}"), ["--support", "percentage"])
  })
}

test "a support is refused just when it's above 0 and at most 1" with scenarios {
  with_tool(() => {
    for support in 0..=1100 {
      ran = run_command("{two_columns} --support {decimal(support)}")
      if 0 < support <= 1000 {
        expect_refusal(ran, ["--support", "percentage"])
      } else {
        expect ran.exit_code == 0 and ran.stdout.contains("(required {decimal(support)}%)")
      }
    }
  })
}

test "refuses an end for a carton whose length is its width" with scenarios {
  job = "--carton 300x300x200 --weight 10 --crush 100 --pallet 1200x800 --max-height 1600 "
    + "--max-weight 1000"
  with_tool(() => {
    expect_refusal(run_command("{job} --end-crush 50"), ["--end-crush"])
    expect run_command("{job} --side-crush 50").exit_code == 0
  })
}

test "refuses a job whose best plain grid holds over a million cartons" with scenarios {
  (job, count) = each(
    ("--carton 1x1x1 --weight 0.001 --crush 10 --max-weight 1000000", 1_000_000_000),
    ("--carton 10x10x10 --weight 1 --crush 1000 --max-weight 1000001 --json", 1_000_001),
    (
      "--carton 0.001x0.001x0.001 --weight 0.001 --crush 1000 --max-weight 10000000",
      10_000_000_000,
    ),
  )
  with_tool(() => {
    expect run_command("{job} --pallet 1200x1000 --max-height 1800") == CommandResult {
      exit_code: 2,
      stderr: "palletize: the best plain grid holds {count} cartons, and the limit is 1000000\n",
    }
  })
}

test "refuses a job whose plain grid holds over a million on their side" with scenarios {
  job = "--carton 20x10x10 --weight 1 --crush 0 --side-crush 1000 --pallet 1200x1000 "
    + "--max-height 1800 --max-weight 2000000"
  with_tool(() => expect_refusal(run_command(job), ["holds 1080000", "1000000"]))
}

test "a job is refused by its plain grid's full count, though a load would stop at a million"
    with scenarios {
  job = "--carton 1000x1x1 --weight 0.001 --crush 1000 --pallet 1x10 --max-height 100000 "
    + "--max-weight 10000000 --overhang 2000 --support 0"
  with_tool(() => expect_refusal(run_command(job), ["holds 2200000", "1000000"]))
}

// With none of these limits, this job's column would have ten million cartons.
test "a job isn't too large if any one of its limits keeps it small" with scenarios {
  job = "--carton 1x1x0.001 --weight 1 --crush 10000000 --pallet 1x1 --max-height 100000 "
    + "--max-weight 10000000 --json"
  limit = each(
    "--max-weight 3",
    "--pallet-weight 9999997",
    "--max-height 0.003",
    "--deck-height 99999.997",
    "--crush 2",
  )
  with_tool(() => {
    ran = run_command("{job} {limit}")
    expect ran.exit_code == 0
    expect ran.stdout.starts_with(`{"count":3,"plain_grid_count":3,"layer_counts":[1,1,1],`)
  })
}

test "says why no carton fits" with scenarios {
  (change, reason) = each(
    ("--deck-height 901", "one carton is over the height limit"),
    ("--pallet-weight 93", "one carton is over the weight limit"),
    ("--carton 400x300x250 --pallet-weight 92.501", "one carton is over the weight limit"),
    ("--pallet 399x300", "the deck is too small for one carton, with this overhang and support"),
  )
  with_tool(() => {
    expect run_command("{two_columns} {change}")
      == CommandResult { exit_code: 1, stderr: "palletize: no carton fits: {reason}\n" }
  })
}

// The carton is 300 high when it's upright and 200 on its side, and neither face fits the deck.
test "the reason that no carton fits is true of every allowed way" with scenarios {
  job = "--carton 500x200x300 --weight 10 --crush 100 --side-crush 100 --pallet 200x300 "
    + "--max-weight 1000"
  (change, reason) = each(
    ("--max-height 1600", "the deck is too small"),
    ("--max-height 199", "one carton is over the height limit"),
    ("--max-height 200 --pallet 500x300 --max-weight 9", "one carton is over the weight limit"),
    ("--max-height 200 --pallet 500x200", "in each allowed way up, one carton is either"),
    ("--max-height 499 --end-crush 0", "in each allowed way up, one carton is either"),
  )
  with_tool(() => {
    ran = run_command("{job} {change}")
    expect ran.exit_code == 1 and ran.stdout == ""
    expect ran.stderr.starts_with("palletize: no carton fits: {reason}")
  })
}

test "there's nothing to center if no carton fits" with scenarios {
  with_tool(() => {
    ran = run_command(
      "--carton 1300x200x250 --weight 10 --crush 100 --pallet 1200x800 --max-height 200 "
        + "--max-weight 1000 --center"
    )
    expect ran.exit_code == 1 and ran.stdout == "" and ran.stderr.contains("no carton fits")
  })
}
