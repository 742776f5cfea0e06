import random
import ./model { Game }
import ./rules { Capacity, Group, Rules }
import ./samples

// Starts with up to five dots, and plays at random until at most a few free connections are left.
fn random_board(seed: u64, max_free: Int) -> Board {
  var rng = random.new(seed)
  groups = List.filled_by(rng.below(5) + 1, _ => Group { count: 1, capacity: u32(rng.below(7)) })
  var board = Board.new(Rules.new(groups, if rng.below(4) == 0 { 2 } else { 3 }))
  while board.dots.sum(dot => dot.free()) > max_free {
    move = rng.choice(distinct_moves(board).0) else break
    board.play(move)
  }

  board
}

fn game_of(position: Position, board: Board) -> Game { samples.to_game(position, board.new_dot) }

test "the moves lead to the model's positions, once each" (seed: u64, max_free: u8) {
  board = random_board(seed, Int(max_free) % 16)
  moves = distinct_moves(board).0
  expected =
    samples.sums_of(game_of(Position.of_board(board), board).successors().map(samples.of_game))
  expect samples.sums_of(moves.map(move => position_after(board, move))) == expected
  expect moves.size == expected.size
}

test "untouched dots of different capacities are each tried" {
  capacity = u32(each(2..12))
  board = Board.new(
    Rules.new([Group { count: 1, capacity }, Group { count: 1, capacity: capacity + 1 }], 3)
  )
  curves = distinct_moves(board).0.map(move => (move.from, move.to))
  expect curves.sorted() == [(0, 0), (0, 1), (1, 1)]
}

test "the winning moves are those that the model says win" (seed: u64) {
  board = random_board(seed, 6)
  var solver = Solver.new(board.new_dot, 1 << 20)
  expected = distinct_moves(board).0
    .filter(move => { game_of(position_after(board, move), board).value() == 0 })

  one = winning_move(board, edit solver)
  expect if one is some(move) { expected.has(move) } else { expected.is_empty() }
  expect winning_moves(board, edit solver) == expected
}

test "whoever follows the advice draws the last curve" (seed: u64) {
  var rng = random.new(seed), board = random_board(seed, 12)
  var solver = Solver.new(board.new_dot, 1 << 20)
  var is_winners_turn = not solver.is_lost(Position.of_board(board))
  while not game_of(Position.of_board(board), board).successors().is_empty() {
    advised = winning_move(board, edit solver)
    expect (advised is not none) == is_winners_turn
    board.play(advised else rng.choice(distinct_moves(board).0) else panic("there's a move"))
    is_winners_turn = not is_winners_turn
  }

  expect not is_winners_turn
}
