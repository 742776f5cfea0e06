// These tests run the real main on a simulated machine.
import server/scenarios { CommandResult, run_command }

fn with_tool(scene: fn()) { scenarios.run(main, autostart: false, scene) }

fn refusal(message: Str) -> CommandResult {
  CommandResult { exit_code: 2, stderr: "curves: {message}\n" }
}

fn output(arguments: Str) -> Text {
  result = run_command(arguments)
  expect result.exit_code == 0 and result.stderr == ""
  result.stdout
}

// Returns what's printed after the board and its string.
fn verdict(arguments: Str) -> Text {
  output(arguments).lines().split_where(line => line.starts_with("Packed:"))[1].join("\n")
}

const readme: [u8] = embed "../README.md"

test "README.md's examples run as shown" with scenarios {
  text = readme.utf8_lossy()
  examples = text.split_text("\n\n").filter_map(block => block.strip_prefix("    $ tmp/curves "))
  expect examples.size == text.count("$ tmp/curves") and not examples.is_empty()
  with_tool(() => {
    for example in examples {
      lines = example.lines().map(line => line.trim())
      expect output(lines[0]) == "{lines[1..].join("\n")}\n"
    }
  })
}

// ---- Solving a game from its start ----

test "a game is solved from its start" with scenarios {
  with_tool(() => {
    expect run_command("3x3").stdout == """
      Region 1: (1) (2) (3)
      Free connections: 1=3 2=3 3=3
      Packed: dd5a03
      Player 1 is to move, and wins.
      Winning move: 1-1/2

      """
  })
}

test "each dot can have its own capacity, even 0" with scenarios {
  with_tool(() => {
    expect output("0 1 2 4 --all --value") == """
      Region 1: (1) (2) (3) (4)
      Free connections: 1=0 2=1 3=2 4=4
      Packed: bd4401
      Player 1 is to move, and wins.
      Winning moves: 2-4 3-3/4 4-4 4-4/3
      Sprague-Grundy value: 2

      """
  })
}

test "a game with no move is lost" with scenarios {
  with_tool(() => {
    for dots in ["0x3", "0", "1", "5x0 1"] {
      expect verdict("{dots} --all") == "Player 1 is to move, and player 2 wins."
    }
  })
}

test "a new dot's capacity changes the game" with scenarios {
  with_tool(() => {
    expect verdict("3") == "Player 1 is to move, and player 2 wins."
    expect verdict("3 --new-dot 2") == "Player 1 is to move, and wins.\nWinning move: 1-1"
  })
}

test "all the winning moves, the value and the table's size can be asked for" with scenarios {
  with_tool(() => {
    expect verdict("5x3 --all --value")
      == "Player 1 is to move, and wins.\nWinning moves: 1-1/2,3\nSprague-Grundy value: 1"

    // None of these six connections can be stranded, so any first move wins in three.
    expect verdict("2 4 --new-dot 2 --all").ends_with("Winning moves: 1-2 1-1 2-2")
    expect verdict("4 --stats").ends_with("Positions searched: 3. Table: 3 in 62 bytes.")
  })
}

// ---- Following a game ----

test "a game is followed from the moves so far" with scenarios {
  with_tool(() => {
    expect run_command("3x3 --play 1-1/2 --play 2-2").stdout == """
      Region 1: (1.1 4.2) (3)
      Region 2: (2.1 5.2) (4.1 1.2)
      Region 3: (5.1 2.2)
      Free connections: 1=1 2=1 3=3 4=1 5=1
      Packed: 96762625ed4a
      Player 1 is to move, and wins.
      Winning move: 2.1-4.1

      """
  })
}

test "the board is shown after the moves that were given" with scenarios {
  with_tool(() => {
    expect run_command("2x3 4 -p 1-2 -p 1-2/3").stdout == """
      Region 1: (2.1 5.2 1.2 4.1)
      Region 2: (1.1 5.1 2.2 4.2) (3)
      Free connections: 1=1 2=1 3=4 4=1 5=1
      Packed: 4ab62d129112
      Player 1 is to move, and player 2 wins.

      """
  })
}

test "the winner is named for whoever is to move" with scenarios {
  with_tool(() => {
    expect verdict("2x3") == "Player 1 is to move, and player 2 wins."
    expect verdict("2x3 -p 1-2") == "Player 2 is to move, and wins.\nWinning move: 1-2"
    expect verdict("3x3 -p 1-1/2") == "Player 2 is to move, and player 1 wins."
  })
}

test "the players take turns" with scenarios {
  with_tool(() => {
    start = "10x1 --new-dot 2 -p 1-2 -p 3-4 -p 5-6"
    expect verdict(start) == "Player 2 is to move, and player 1 wins."
    expect verdict("{start} -p 7-8") == "Player 1 is to move, and wins.\nWinning move: 9-10"
    expect verdict("{start} -p 7-8 -p 9-10") == "Player 2 is to move, and player 1 wins."
  })
}

test "new dots of capacity 2 are dead from the start" with scenarios {
  with_tool(() => {
    expect output("4x1 4 --new-dot 2 -p 5-5/1,2 --value") == """
      Region 1: (3) (4) (5.1 6.2)
      Region 2: (1) (2) (6.1 5.2)
      Free connections: 1=1 2=1 3=1 4=1 5=2 6=0
      Packed: 72adf236
      Player 2 is to move, and wins.
      Winning move: 5.1-5.1
      Sprague-Grundy value: 3

      """
  })
}

// ---- Moves by their dots alone ----

test "a move can be given by its dots alone" with scenarios {
  with_tool(() => {
    expect output("3x3 -p 1-1/2 -p 1-2 --all") == """
      Region 1: (1.1 4.2) (3)
      Region 2: (2 5.2 1.3 4.1 1.2 5.1)
      Free connections: 1=0 2=2 3=3 4=1 5=1
      Packed: d2b3a449
      Player 1 is to move, and wins.
      Winning moves: 4.2-3 3-3 2-2 2-5.2 2-4.1 5.2-4.1

      """

    expect output("3x3 -p 1-1/2 -p 4-1 --all") == """
      Region 1: (1.1 4.2) (3)
      Region 2: (2) (1.2 5.2 4.3)
      Region 3: (4.1 5.1 1.3)
      Free connections: 1=0 2=3 3=3 4=0 5=1
      Packed: 37 + b506
      Player 1 is to move, and wins.
      Winning moves: 3-3 2-5.2

      """

    expect output("3x3 -p 1-1/2 -p 1-4/2 --all") == """
      Region 1: (1.1 4.2) (3)
      Region 2: (4.1 5.2 1.3)
      Region 3: (2) (1.2 5.1 4.3)
      Free connections: 1=0 2=3 3=3 4=0 5=1
      Packed: 37 + b506
      Player 1 is to move, and wins.
      Winning moves: 3-3 2-5.1

      """
  })
}

test "a move can have one bare dot and one place number" with scenarios {
  with_tool(() => {
    expect output("2x4 -p 1-1 -p 1-3.1 --all --value") == """
      Region 1: (1.1 3.2) (2)
      Region 2: (3.1 4.2 1.3)
      Region 3: (1.2 4.1 3.3)
      Free connections: 1=1 2=4 3=0 4=1
      Packed: ae5d594b00
      Player 1 is to move, and player 2 wins.
      Sprague-Grundy value: 0

      """
  })
}

test "a game is followed and advised by dots alone" with scenarios {
  with_tool(() => {
    expect output("3x3 -p 1-1/2 -p 1-2 --all --short") == """
      Region 1: (1.1 4.2) (3)
      Region 2: (2 5.2 1.3 4.1 1.2 5.1)
      Free connections: 1=0 2=2 3=3 4=1 5=1
      Packed: d2b3a449
      Player 1 is to move, and wins.
      Winning moves: 4-3 3-3 2-2 2-5 2-4 5-4

      """
  })
}

test "--short writes the winning moves by their dots" with scenarios {
  with_tool(() => {
    expect output("3x3 -p 1-1/2 -p 2-2 --all --short") == """
      Region 1: (1.1 4.2) (3)
      Region 2: (2.1 5.2) (4.1 1.2)
      Region 3: (5.1 2.2)
      Free connections: 1=1 2=1 3=3 4=1 5=1
      Packed: 96762625ed4a
      Player 1 is to move, and wins.
      Winning moves: 1-3 1-4 3-3 2-4 2-5

      """

    expect output("2x4 -p 1-1 --misere --short") == """
      Region 1: (1.1 3.2) (2)
      Region 2: (3.1 1.2)
      Free connections: 1=2 2=4 3=1
      Packed: aaa99412
      The last curve loses.
      Player 2 is to move, and wins.
      Winning move: 1-1

      """

    expect output("3x3 -p 1-1/2 -p 1-2 -p 2-5 --short --value") == """
      Region 1: (1.1 4.2) (3)
      Region 2: (4.1 1.2 5.1 6.2 2.2 5.2 1.3)
      Region 3: (2.1 6.1 5.3)
      Free connections: 1=0 2=1 3=3 4=1 5=0 6=1
      Packed: eeed8a680d
      Player 2 is to move, and player 1 wins.
      Sprague-Grundy value: 0

      """
  })
}

test "--short keeps the dots after /" with scenarios {
  with_tool(() => {
    expect verdict("4x3 -p 2-1 --all").ends_with("Winning moves: 5.2-3 1-2/3 3-4")
    expect verdict("4x3 -p 2-1 --all --short").ends_with("Winning moves: 5-3 1-2/3 3-4")
  })
}

test "--short keeps the place numbers of a move whose dots alone would lose" with scenarios {
  with_tool(() => {
    game = "3 4 -p 2-2/1"
    expect output("{game} --short") == """
      Region 1: (2.1 3.2)
      Region 2: (1) (3.1 2.2)
      Free connections: 1=3 2=2 3=1
      Packed: 2ab5941a
      Player 2 is to move, and wins.
      Winning move: 2.2-2.2

      """

    expect verdict("{game} -p 2.2-2.2") == "Player 1 is to move, and player 2 wins."
    expect verdict("{game} -p 2-2").starts_with("Player 1 is to move, and wins.")
    expect verdict("2x4 -p 2-2/1 --misere --all --short").ends_with("Winning moves: 2.2-2.2")
  })
}

// Here 5-1 would be the move that's listed next, as 1-5.
test "--short doesn't turn one winning move into another" with scenarios {
  with_tool(() => {
    game = "3x3 -p 1-3 -p 1-4.1 --all"
    expect verdict(game).ends_with("Winning moves: 2-5.2 2-2 5.2-1.2 1.1-5.1 1.1-3 3-3")
    expect verdict("{game} --short").ends_with("Winning moves: 2-5 2-2 5.2-1.2 1-5 1-3 3-3")
  })
}

test "--short changes no other line" with scenarios {
  game = each("3x3 -p 1-3 -p 1-4.2", "2x4 -p 1-1 --new-dot 2", "2x3", "1")
  options = "{each("", "--all")} {each("", "--misere")} --value --stats --table 1"
  with_tool(() => {
    expect output("{game} {options} --short")
        .lines()
        .filter(line => not line.starts_with("Winning"))
      == output("{game} {options}").lines().filter(line => not line.starts_with("Winning"))
  })
}

// ---- Misère play ----

test "a misère game is solved from its start" with scenarios {
  with_tool(() => {
    expect output("3x3 --misere --value") == """
      Region 1: (1) (2) (3)
      Free connections: 1=3 2=3 3=3
      Packed: dd5a03
      The last curve loses.
      Player 1 is to move, and player 2 wins.
      Misere value: 0

      """

    expect output("6x3 --misere --all") == """
      Region 1: (1) (2) (3) (4) (5) (6)
      Free connections: 1=3 2=3 3=3 4=3 5=3 6=3
      Packed: 696badb506
      The last curve loses.
      Player 1 is to move, and wins.
      Winning moves: 1-1 1-1/2 1-1/2,3

      """
  })
}

test "a misère game can have any capacities" with scenarios {
  with_tool(() => {
    expect output("2x4 -p 1-1 --misere") == """
      Region 1: (1.1 3.2) (2)
      Region 2: (3.1 1.2)
      Free connections: 1=2 2=4 3=1
      Packed: aaa99412
      The last curve loses.
      Player 2 is to move, and wins.
      Winning move: 1.1-1.1

      """

    expect output("2x4 2 --new-dot 2 --misere --all --value") == """
      Region 1: (1) (2) (3)
      Free connections: 1=4 2=4 3=2
      Packed: 9d4814
      The last curve loses.
      Player 1 is to move, and player 2 wins.
      Misere value: 0

      """
  })
}

test "in misère play, equal lands are each listed" with scenarios {
  with_tool(() => {
    expect output("2x4 3 -p 3-3/2 -p 2-4.1 -p 1-3.1 --misere --all --value") == """
      Region 1: (1 6.1 3.3 4.2 3.1 6.2)
      Region 2: (2 5.1 4.3 3.2 4.1 5.2)
      Free connections: 1=3 2=3 3=0 4=0 5=1 6=1
      Packed: 2b03 + 2b03
      The last curve loses.
      Player 2 is to move, and wins.
      Winning moves: 1-6.1
      Misere value: 1

      """
  })
}

// Each side of the loop has one move, so normal play calls this position nothing.
test "in misère play, two equal lands still have a move" with scenarios {
  with_tool(() => {
    game = "3x2 --new-dot 2 -p 1-1/2"
    expect output(game).contains("Packed: nothing")
    expect verdict("{game} --misere --all")
      == "The last curve loses.\nPlayer 2 is to move, and wins.\nWinning moves: 3-3"
  })
}

test "a misère position of several lands is solved as a whole" with scenarios {
  with_tool(() => {
    game = "3x3 2x2 -p 1-1/2,3 -p 4-4/5 -p 5-7.1"
    expect output("{game} --misere --value --table 1") == """
      Region 1: (1.1 6.2) (4.1 7.2)
      Region 2: (2) (3) (6.1 1.2)
      Region 3: (5 8.1 7.3 4.2 7.1 8.2)
      Free connections: 1=1 2=3 3=3 4=0 5=1 6=1 7=0 8=1
      Packed: ab00 + b276965502
      The last curve loses.
      Player 2 is to move, and player 1 wins.
      Misere value: 0

      """

    longer = "3x3 2x2 -p 3-3/1 -p 5-5/4 -p 1-3.2 -p 2-7.2 -p 2-9.1/6 -p 1-1"
    expect output("{longer} --misere --all") == """
      Region 1: (9.1 10.2 2.2)
      Region 2: (1.1 11.2 1.2 8.1 3.3 6.1 3.2 8.2)
      Region 3: (4) (7.1 5.2)
      Region 4: (2.1 10.1 9.3 7.3 5.1 7.2 9.2) (3.1 6.2)
      Region 5: (11.1 1.3)
      Free connections: 1=0 2=1 3=0 4=2 5=0 6=1 7=0 8=1 9=0 10=1 11=1
      Packed: 17 + aedd71ba02
      The last curve loses.
      Player 1 is to move, and wins.
      Winning moves: 10.2-2.2 11.2-8.1 11.2-6.1 8.1-6.1 4-4 2.1-6.2 2.1-10.1

      """
  })
}

test "in misère play, a player with no move has won" with scenarios {
  with_tool(() => {
    expect output("3 -p 1-1 -p 1.1-2.2 --misere --all --value") == """
      Region 1: (2.2 3.2 1.3)
      Region 2: (2.1 1.2)
      Region 3: (1.1 3.1 2.3)
      Free connections: 1=0 2=0 3=1
      Packed: nothing
      The last curve loses.
      Player 1 is to move, and wins.
      No move is left.
      Misere value: 1

      """
  })
}

test "a misère game with no first move is won" with scenarios {
  with_tool(() => {
    for game in ["0x3", "0", "1 --all", "5x0 1"] {
      expect verdict("{game} --misere")
        == "The last curve loses.\nPlayer 1 is to move, and wins.\nNo move is left."
    }
  })
}

// ---- Boards with many copies of a drawing ----

test "a board with four copies of a drawing is packed and solved" with scenarios {
  with_tool(() => {
    moves = [
      "2-3 1-2 1-3 1-13",
      "5-6 4-5 4-6 4-17",
      "8-9 7-8 7-9 7-21",
      "11-12 10-11 10-12 10-25",
    ].join(" ").replace(" ", " -p ")

    expect output("12x3 -p {moves} --value") == """
      Region 1: (3.1 15.2 1.2 14.1 2.2 13.1) (6.1 19.2 4.2 18.1 5.2 17.1) (9.1 23.2 7.2 22.1 8.2 21.1) (12.1 27.2 10.2 26.1 11.2 25.1)
      Region 2: (13.2 16.2 1.3 15.1 3.2)
      Region 3: (1.1 16.1 13.3 2.1 14.2)
      Region 4: (17.2 20.2 4.3 19.1 6.2)
      Region 5: (4.1 20.1 17.3 5.1 18.2)
      Region 6: (21.2 24.2 7.3 23.1 9.2)
      Region 7: (7.1 24.1 21.3 8.1 22.2)
      Region 8: (25.2 28.2 10.3 27.1 12.2)
      Region 9: (10.1 28.1 25.3 11.1 26.2)
      Free connections: 1=0 2=1 3=1 4=0 5=1 6=1 7=0 8=1 9=1 10=0 11=1 12=1 13=0 14=1 15=1 16=1 17=0 18=1 19=1 20=1 21=0 22=1 23=1 24=1 25=0 26=1 27=1 28=1
      Packed: 1842b64d6c9bd836b1ed0e067771149d3ceea5597a25775aa92bdcb100
      Player 1 is to move, and player 2 wins.
      Sprague-Grundy value: 0

      """
  })
}

// Each curve leaves a boundary with one free connection, so these two games are the same.
test "a winning move is found among many boundaries that are alike" with scenarios {
  with_tool(() => {
    curves = List.filled_by(24, pair => "-p {2 * pair + 1}-{2 * pair + 2}").join(" ")
    expect verdict("24x1 2") == "Player 1 is to move, and wins.\nWinning move: 25-25"
    expect verdict("48x1 2 {curves}") == "Player 1 is to move, and wins.\nWinning move: 49-49"
  })
}

// Each loop has a dot inside. The second game has too many dots for the quick search.
test "a game with many loops that are alike is solved" with scenarios {
  count = each(25, 32)
  with_tool(() => {
    loops = List.filled_by(count, dot => "-p {dot + 1}-{dot + 1}/{count + dot + 1}").join(" ")
    expect verdict("{2 * count}x3 2 --new-dot 2 {loops}").contains("and wins.\nWinning move: ")
  })
}

// Dots 1 to 12 each have a loop, round a second loop, round a dot that's unlike the others.
test "a game with many loops that differ only deep inside is solved" with scenarios {
  with_tool(() => {
    var game = "24x3 1 2 3 4 5 6 7 8 9 10 11 12 --new-dot 2"
    for dot in 1..=12 {
      (inner, center) = (dot + 12, dot + 24)
      game.add(" -p {dot}-{dot}/{inner},{center} -p {inner}-{inner}/{center}")
    }

    expect verdict(game).starts_with("Player 1 is to move, and ")
  })
}

// ---- Refusals ----

test "bad starting rules are refused" with scenarios {
  with_tool(() => {
    expect run_command("2x3 --new-dot 4") == refusal(
      "play could go on forever, since a new dot of capacity 4 or more can be joined to itself"
    )
    expect run_command("2x3 --new-dot 1")
      == refusal("a new dot needs a capacity of at least 2, for the curve that it's on")
    expect run_command("3x")
      == refusal("3x: write dots as CAPACITY or COUNTxCAPACITY, with whole numbers below 2^32")
    expect run_command("").exit_code == 2
    expect run_command("3 --table 0").exit_code == 2
  })
}

test "a game of too many dots is refused" with scenarios {
  with_tool(() => {
    too_many = refusal("a game can start with at most 1,000,000 dots")
    expect run_command("999999x0 2x3") == too_many
    expect run_command("1000001x0") == too_many
    expect run_command("4294967295x3") == too_many
    expect run_command("4294967295x0 1") == too_many
  })
}

test "too many dots are refused after other bad rules, and before a bad move" with scenarios {
  with_tool(() => {
    expect run_command("1000001x0 3x") == run_command("3x")
    expect run_command("1000001x0 --new-dot 4") == run_command("3 --new-dot 4")
    expect run_command("1000001x0 --new-dot 1") == run_command("3 --new-dot 1")
    expect run_command("1000001x0 -p nonsense") == run_command("1000002x0")
  })
}

test "a bad move is refused, with its number" with scenarios {
  with_tool(() => {
    expect run_command("3 -p 1-1 -p 1.1-1.1")
      == refusal("move 2, 1.1-1.1: a dot would have more curve ends than its capacity")
    expect run_command("2 3 -p 1-2 -p 1-1")
      == refusal("move 2, 1-1: a dot would have more curve ends than its capacity")
    expect run_command("3x3 -p 1-1/2 -p 2-3")
      == refusal("move 2, 2-3: those places aren't in one region, so the curve would cross another")
    expect run_command("3 -p 1-2") == refusal("move 1, 1-2: there's no such dot")
  })
}

test "a move is refused if no choice of places is legal" with scenarios {
  with_tool(() => {
    for move in ["1-1", "1.1-4/2", "2-4/3"] {
      expect run_command("3x3 -p 1-1/2 -p {move}")
        == refusal("move 2, {move}: no choice of places makes that move legal")
    }

    expect run_command("3x3 -p 1-1/2 -p 1-5") == refusal("move 2, 1-5: there's no such dot")
    expect run_command("3x3 -p 1-1/2 -p 1-4.3")
      == refusal("move 2, 1-4.3: that dot has no such place")
  })
}

test "misère play has the same refusals" with scenarios {
  with_tool(() => {
    for game in ["3 -p 1-2", "2x3 --new-dot 4", "3x"] {
      result = run_command("{game} --misere")
      expect result.exit_code == 2 and result == run_command(game)
    }
  })
}
