import ./rules { Group, Rules }

// Three dots, after a curve from the first to the second.
fn sample() -> Board {
  var board = Board.new(Rules.new([Group { count: 3, capacity: 3 }], 3))
  board.play(Move { from: 0, to: 1 })
  board
}

test "a board lists its places in the order that a walk meets them" {
  expect board_text(sample()) == "Region 1: (1 4.1 2 4.2) (3)\nFree connections: 1=2 2=2 3=3 4=1"
}

test "a move reads back as it was written" {
  board = sample()
  move = Move { from: each(0..5), to: each(0..5), left: each([], [2], [3, 0]) }
  expect parse_move(board, move_text(board, move)) == move
}

test "a dot's only place can be given its number" {
  expect parse_move(sample(), "1.1-4.2/3") == Move { from: 0, to: 4, left: [2] }
}

test "a move that can't be read is refused" {
  board = sample()
  expect parse_move(board, each("", "1", "1-", "1-2-3", "1-2/", "1.-2", "a-b")) fails :not_a_move
  expect parse_move(board, each("0-1", "1-5", "1-1/5")) fails :unknown_dot
  expect parse_move(board, each("1-4.0", "1-4.3")) fails :unknown_place
  expect parse_move(board, "1-4") fails :ambiguous_place
}
