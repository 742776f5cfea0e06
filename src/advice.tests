import random
import ./branches
import ./convert
import ./model { Game }
import ./rules { Capacity }
import ./samples { board_of, roomy }

// Starts with up to five dots, and plays at random until at most a few free connections are left.
// It chooses from `distinct_moves`, so each different position is as likely as the next.
fn board_by_listed_moves(seed: u64, max_free: Int) -> Board {
  var rng = random.new(seed)
  capacities = List.filled_by(rng.between(1, 5), _ => rng.below(7))
  var board = board_of(capacities, if rng.below(4) == 0 { 2 } else { 3 })
  while board.dots.sum(dot => dot.free()) > max_free {
    move = rng.choice(distinct_moves(board, :normal).0) else break
    board.play(move)
  }

  board
}

// Starts with up to four dots, and tries random curves until at most a few free connections are
// left. It asks only the board what's legal, so it also plays moves that `distinct_moves` skips.
fn board_by_trial(seed: u64, max_free: Int) -> Board {
  var rng = random.new(seed)
  capacities = List.filled_by(rng.between(1, 4), _ => rng.between(2, 6))
  var board = board_of(capacities, if rng.chance(0.25) { 2 } else { 3 })
  for _ in 0..1000 {
    if board.dots.sum(dot => dot.free()) <= max_free { break }
    left: List<Size> = List.filled_by(rng.below(2), _ => rng.below(board.dots.size))
    move = Move { from: rng.below(board.places.size), to: rng.below(board.places.size), left }
    if board.allows(move) { board.play(move) }
  }

  board
}

fn game_of(position: Position, board: Board) -> Game { convert.to_game(position, board.new_dot) }

fn expect_model_moves(board: Board) {
  moves = distinct_moves(board, :normal).0
  expected = convert.sums_of(
    game_of(Position.of_board(board), board).successors().map(convert.of_game),
    :normal,
  )
  expect convert.sums_of(moves.map(move => position_after(board, move)), :normal) == expected
  expect moves.size == expected.size
}

test "the moves lead to the model's positions, once each" (seed: u64, max_free: u8) {
  expect_model_moves(board_by_listed_moves(seed, Int(max_free) % 16))
}

test "untouched dots of different capacities are each tried" {
  capacity = each(2..12)
  board = board_of([capacity, capacity + 1])
  curves = distinct_moves(board, :normal).0.map(move => (move.from, move.to))
  expect curves.sorted() == [(0, 0), (0, 1), (1, 1)]
}

test "the winning moves are those that the model says win" (seed: u64) {
  board = board_by_listed_moves(seed, 6)
  var solver = Solver.new(board.new_dot, roomy, :normal)
  expected = distinct_moves(board, :normal).0
    .filter(move => { game_of(position_after(board, move), board).value() == 0 })

  one = winning_move(board, edit solver)
  expect if one is some(move) { expected.has(move) } else { expected.is_empty() }
  expect winning_moves(board, edit solver) == expected
}

test "in misère play, the winning moves are the model's, one for each sum of lands" (seed: u64) {
  board = board_by_listed_moves(seed, 7)
  var solver = Solver.new(board.new_dot, roomy, :misere), known = Map<Game, Int>()
  lost = game_of(Position.of_board(board), board)
    .successors()
    .filter(next => next.live_value(edit known, is_misere: true) == 0)
  expected = convert.sums_of(lost.map(convert.of_game), :misere)

  moves = winning_moves(board, edit solver)
  expect convert.sums_of(moves.map(move => position_after(board, move)), :misere) == expected
  expect moves.size == expected.size
  one = winning_move(board, edit solver)
  expect if one is some(move) { moves.has(move) } else { moves.is_empty() }
}

test "whoever follows the advice draws the last curve, or in misère play doesn't" (seed: u64) {
  for ending in Ending.all {
    var rng = random.new(seed), board = board_by_listed_moves(seed, 12)
    var solver = Solver.new(board.new_dot, roomy, ending)
    var is_winners_turn = not solver.is_lost(Position.of_board(board))
    while not game_of(Position.of_board(board), board).successors().is_empty() {
      expect not board.is_over()
      advised = winning_move(board, edit solver)
      expect (advised is not none) == is_winners_turn
      moves = distinct_moves(board, ending).0
      board.play(advised else rng.choice(moves) else panic("there's a move"))
      is_winners_turn = not is_winners_turn
    }

    expect board.is_over() and is_winners_turn == (ending == :misere)
  }
}

// Random curves on a few dots, which leave at most one live boundary in the first region.
data Drawing { capacities: List<Int>, new_dot: Capacity, moves: List<Move> }

fn random_drawing(edit rng: random.Rng) -> Drawing {
  capacities = List.filled_by(rng.between(1, 3), _ => rng.between(1, 4))
  var drawing = Drawing { capacities, new_dot: u32(rng.between(2, 3)), moves: [] }
  var board = board_of(capacities, drawing.new_dot)
  while board.boundaries(0).size > 1 or rng.chance(0.4) {
    move = rng.choice(distinct_moves(board, :normal).0) else break
    board.play(move)
    drawing.moves.push(move)
  }

  drawing
}

// Draws it on each set of dots. They lie side by side, with one more dot that has room for a loop.
fn Drawing.repeated(self, capacities: [List<Int>]) -> Board {
  size = @capacities.size
  var board = board_of(capacities.flatten() + [2], @new_dot)
  for index in 0..capacities.size {
    (dots, places) = (board.dots.size, board.places.size)
    for move in @moves {
      board.play(Move {
        from: renumbered(move.from, size, index, places),
        to: renumbered(move.to, size, index, places),
        left: move.left.map(dot => renumbered(dot, size, index, dots)),
      })
    }
  }

  board
}

// A drawing's own `size` dots or places are numbered first, and those that its curves add later.
fn renumbered(number: Size, size: Size, copy_index: Int, first_added: Size) -> Size {
  if number < size { copy_index * size + number } else { first_added + number - size }
}

test "each copy of a drawing adds as many moves to try as the one before" (seed: u64) {
  var rng = random.new(seed)
  drawing = random_drawing(edit rng)
  tries = [2, 3, 4, 5].map(copies => {
    var count = 0
    each_move(drawing.repeated(List.filled(copies, drawing.capacities)), 0, _ => { count += 1 })
    count
  })

  expect tries[2] - tries[1] == tries[1] - tries[0] and tries[3] - tries[2] == tries[1] - tries[0]
}

// The copies may be the same, be mirror images, or differ only in the regions behind them.
test "drawings that only look alike are each tried" (seed: u64) {
  var rng = random.new(seed)
  drawing = random_drawing(edit rng)
  board = drawing.repeated(
    List.filled_by(3, _ => drawing.capacities.map(capacity => capacity + Int(rng.chance(0.3))))
  )
  expect_model_moves(board)
}

// Each star has three points round a dead dot, and only two of the stars turn the same way.
test "a boundary isn't taken for its mirror image" {
  var board = board_of([3, 2, 3, 4, 3, 2, 3, 4, 3, 2, 4, 3], 2)
  for center in [0, 4, 8] {
    for point in center + 1..=center + 3 { board.play(Move { from: center, to: point }) }
  }

  expect branches.kinds_in(board, 0).map(kind => kind.size) == [2, 1]
  expect_model_moves(board)
}

fn after(board: Board, text: Str) -> Position {
  var next = copy board
  next.play(notation.parse_move(board, text))
  Position.of_board(next)
}

fn without_place_numbers(text: Str) -> Text {
  (curve, _) = text.cut('/')
  curve.split('-').map(end => end.cut('.').0).join("-") + text[curve.size..]
}

// Returns the moves that are advised, or none if the position is lost or the game is over.
fn advised_moves(board: Board, ending: Ending, extent: Extent, spelling: Spelling) -> List<Text> {
  var solver = Solver.new(board.new_dot, roomy, ending)
  if solver.is_lost(Position.of_board(board)) { return [] }
  match for_winner(board, edit solver, extent, spelling) {
    :no_move_left => []
    :one(move) => [move]
    :all(moves) => moves
  }
}

test "each short move that's played leaves the other player lost, by the model" (
  seed: u64,
  ending: Ending,
  extent: Extent,
) {
  board = board_by_trial(seed, 8)
  var known = Map<model.Game, Int>()
  for text in advised_moves(board, ending, extent, :short) {
    game = convert.to_game(after(board, text), board.new_dot)
    expect game.live_value(edit known, is_misere: ending == :misere) == 0
  }
}

test "a short move is bare just if that leads to the full move's Packed line" (
  seed: u64,
  ending: Ending,
  extent: Extent,
) {
  board = board_by_trial(seed, 10)
  expected = advised_moves(board, ending, extent, :full).map(full => {
    bare = without_place_numbers(full)
    is_same = packed_lands(after(board, bare), ending) == packed_lands(after(board, full), ending)
    if is_same { bare } else { full }
  })

  expect advised_moves(board, ending, extent, :short) == expected
}
