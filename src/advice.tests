import random
import ./model { Game }
import ./rules { Capacity, Group, Rules }
import ./samples

// Starts with up to five dots, and plays at random until at most a few free connections are left.
fn random_board(seed: u64, max_free: Int) -> Board {
  var rng = random.new(seed)
  groups = List.filled_by(rng.below(5) + 1, _ => Group { count: 1, capacity: u32(rng.below(5)) })
  var board = Board.new(Rules.new(groups, if rng.below(4) == 0 { 2 } else { 3 }))
  while board.dots.sum(dot => dot.free()) > max_free {
    move = rng.choice(distinct_moves(board).0) else break
    board.play(move)
  }

  board
}

fn game_of(position: Position, board: Board) -> Game { samples.to_game(position, board.new_dot) }

fn sums_of(positions: [Position]) -> Set<List<List<u8>>> {
  var sums = Sums {}, collector = Collector.new()
  for position in positions { collector.add(edit sums, position, 0) }
  Set.of(List.filled_by(sums.list.size, index => sums.lands(index).map(land => land.list())))
}

test "the moves lead to the model's positions, once each" (seed: u64, max_free: u8) {
  board = random_board(seed, Int(max_free) % 16)
  moves = distinct_moves(board).0
  expected = sums_of(game_of(Position.of_board(board), board).successors().map(samples.of_game))
  expect sums_of(moves.map(move => position_after(board, move))) == expected
  expect moves.size == expected.size
}

test "the winning moves are those that the model says win" (seed: u64) {
  board = random_board(seed, 6)
  var solver = Solver.new(board.new_dot, 1 << 20)
  expected = distinct_moves(board).0
    .filter(move => { game_of(position_after(board, move), board).value() == 0 })

  one = winning_move(board, edit solver)
  expect if one is some(move) { expected.has(move) } else { expected.is_empty() }
  expect winning_moves(board, edit solver) == expected
}

test "whoever follows the advice draws the last curve" (seed: u64) {
  var rng = random.new(seed), board = random_board(seed, 12)
  var solver = Solver.new(board.new_dot, 1 << 20)
  var is_winners_turn = not solver.is_lost(Position.of_board(board))
  while not game_of(Position.of_board(board), board).successors().is_empty() {
    advised = winning_move(board, edit solver)
    expect (advised is not none) == is_winners_turn
    board.play(advised else rng.choice(distinct_moves(board).0) else panic("there's a move"))
    is_winners_turn = not is_winners_turn
  }

  expect not is_winners_turn
}
