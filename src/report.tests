import random
import ./model
import ./rules { Group, Rules }
import ./samples

// Starts with up to four dots, and tries random curves until at most a few free connections are
// left.
fn random_board(seed: u64, max_free: Int) -> Board {
  var rng = random.new(seed)
  groups =
    List.filled_by(rng.between(1, 4), _ => Group { count: 1, capacity: u32(rng.between(2, 6)) })
  var board = Board.new(Rules.new(groups, if rng.chance(0.25) { 2 } else { 3 }))
  for _ in 0..1000 {
    if board.dots.sum(dot => dot.free()) <= max_free { break }
    left: List<Size> = List.filled_by(rng.below(2), _ => rng.below(board.dots.size))
    move = Move { from: rng.below(board.places.size), to: rng.below(board.places.size), left }
    if board.allows(move) { board.play(move) }
  }

  board
}

fn after(board: Board, text: Str) -> Board {
  var next = copy board
  next.play(notation.parse_move(board, text))
  next
}

fn without_place_numbers(text: Str) -> Text {
  (curve, _) = text.cut('/')
  curve.split('-').map(end => end.cut('.').0).join("-") + text[curve.size..]
}

// Returns the moves that the line lists, or none if the position is lost or the game is over.
fn advised(board: Board, ending: Ending, lists_all: Bool, is_short: Bool) -> List<Text> {
  var solver = Solver.new(board.new_dot, 1 << 20, ending)
  if solver.is_lost(Position.of_board(board)) { return [] }
  line = moves_line(board, edit solver, lists_all, is_short)
  moves = line.cut(':').1 else return []
  moves.words().map(move => "{move}")
}

test "each short move that's played leaves the other player lost, by the model" (
  seed: u64,
  ending: Ending,
  lists_all: Bool,
) {
  board = random_board(seed, 8)
  var known = Map<model.Game, Int>()
  for text in advised(board, ending, lists_all, true) {
    game = samples.to_game(Position.of_board(after(board, text)), board.new_dot)
    expect game.live_value(edit known, is_misere: ending == :misere) == 0
  }
}

test "a short move is bare just if that leads to the full move's Packed line" (
  seed: u64,
  ending: Ending,
  lists_all: Bool,
) {
  board = random_board(seed, 10)
  expected = advised(board, ending, lists_all, false).map(full => {
    bare = without_place_numbers(full)
    is_same = packed_line(after(board, bare), ending) == packed_line(after(board, full), ending)
    if is_same { bare } else { full }
  })

  expect advised(board, ending, lists_all, true) == expected
}
