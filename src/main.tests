// These tests run the real main on a simulated machine.
import server/scenarios { CommandResult, run_command }

fn with_tool(scene: fn()) { scenarios.run(main, autostart: false, scene) }

fn refusal(message: Str) -> CommandResult {
  CommandResult { exit_code: 2, stderr: "curves: {message}\n" }
}

test "the starting dots are counted" with scenarios {
  with_tool(() => {
    expect run_command("2x3 4") == CommandResult { stdout: "Dots: 3\n" }
  })
}

test "bad starting rules are refused" with scenarios {
  with_tool(() => {
    expect run_command("2x3 --new-dot 4") == refusal(
      "play could go on forever, since a new dot of capacity 4 or more can be joined to itself"
    )
    expect run_command("2x3 --new-dot 1")
      == refusal("a new dot needs a capacity of at least 2, for the curve that it's on")
    expect run_command("3x")
      == refusal("3x: write dots as CAPACITY or COUNTxCAPACITY, with whole numbers below 2^32")
    expect run_command("").exit_code == 2
  })
}
