// What --help says.
import server/scenarios { run_command }
import ../main { with_tool }

test "the help says that the support is a percentage" with scenarios {
  with_tool(() => {
    help = run_command("--help").stdout
    expect help.lines().any(line => line.contains("--support") and line.contains("percentage"))
  })
}

test "the help says what's vertical on a carton's side and on its end" with scenarios {
  with_tool(() => {
    help = run_command("--help").stdout.words().list().join(" ")
    expect help.contains("--side-crush WEIGHT allow cartons on their side (the shorter")
    expect help.contains("--end-crush WEIGHT allow cartons on their end (the longer")
  })
}

test "the help explains --center" with scenarios {
  with_tool(() => {
    help = run_command("--help").stdout.words().list().join(" ")
    expect help.contains("--center slide the load to center its weight")
  })
}
