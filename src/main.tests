// These tests run the real main on a simulated machine.
import server/scenarios { CommandResult, run_command }

fn with_tool(scene: fn()) { scenarios.run(main, autostart: false, scene) }

fn refusal(message: Str) -> CommandResult {
  CommandResult { exit_code: 2, stderr: "curves: {message}\n" }
}

test "the board is shown after the moves that were given" with scenarios {
  with_tool(() => {
    expect run_command("2x3 4 -p 1-2 -p 1-2/3").stdout == """
      Region 1: (2.1 5.2 1.2 4.1)
      Region 2: (1.1 5.1 2.2 4.2) (3)
      Free connections: 1=1 2=1 3=4 4=1 5=1

      """
  })
}

test "a bad move is refused, with its number" with scenarios {
  with_tool(() => {
    expect run_command("3 -p 1-1 -p 1.1-1.1")
      == refusal("move 2, 1.1-1.1: a dot would have more curve ends than its capacity")
    expect run_command("3x3 -p 1-1/2 -p 2-3")
      == refusal("move 2, 2-3: those places aren't in one region, so the curve would cross another")
    expect run_command("3 -p 1-2") == refusal("move 1, 1-2: there's no such dot")
  })
}

test "bad starting rules are refused" with scenarios {
  with_tool(() => {
    expect run_command("2x3 --new-dot 4") == refusal(
      "play could go on forever, since a new dot of capacity 4 or more can be joined to itself"
    )
    expect run_command("2x3 --new-dot 1")
      == refusal("a new dot needs a capacity of at least 2, for the curve that it's on")
    expect run_command("3x")
      == refusal("3x: write dots as CAPACITY or COUNTxCAPACITY, with whole numbers below 2^32")
    expect run_command("").exit_code == 2
  })
}
