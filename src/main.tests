// Runs the real main on a simulated machine. The tests in command/ use these helpers, and are
// sorted by what the command is asked to do.
import server/scenarios { CommandResult, start_command }

pub fn with_tool(scene: fn()) { scenarios.run(main, autostart: false, scene) }

// If an option is given again, the later value counts.
pub const two_columns =
  "--carton 400x300x250.5 --weight 7.5 --crush 8 --pallet 800x300 --max-height 900 --max-weight 100"

pub fn expect_refusal(ran: CommandResult, words: [Str]) {
  expect ran.exit_code == 2 and ran.stdout == ""
  expect words.all(word => ran.stderr.contains(word))
}

test "a reader that goes away ends the tool with 141" with scenarios {
  with_tool(() => {
    process = start_command(two_columns)
    process.close_output()
    expect process.wait_for_exit(1m) == 141
  })
}
