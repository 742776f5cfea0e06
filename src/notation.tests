import random
import ./samples { board_of }

// Three dots, after a curve from the first to the second.
fn sample() -> Board {
  var board = board_of([3, 3, 3])
  board.play(Move { from: 0, to: 1 })
  board
}

test "a board lists its places in the order that a walk meets them" {
  expect board_text(sample()) == "Region 1: (1 4.1 2 4.2) (3)\nFree connections: 1=2 2=2 3=3 4=1"
}

test "a move reads back as it was written" {
  board = sample()
  move = Move { from: each(0..5), to: each(0..5), left: each([], [2], [3, 0]) }
  expect parse_move(board, move_text(board, move)) == move
}

test "a dot's only place can be given its number" {
  expect parse_move(sample(), "1.1-4.2/3") == Move { from: 0, to: 4, left: [2] }
}

test "a move that can't be read is refused" {
  board = sample()
  expect parse_move(board, each("", "1", "1-", "1-2-3", "1-2/", "1.-2", "a-b")) fails :not_a_move
  expect parse_move(board, each("0-1", "1-5", "1-1/5")) fails :unknown_dot
  expect parse_move(board, each("1-4.0", "1-4.3")) fails :unknown_place
}

// Region 1 is (1.1 4.2) (3), and region 2 is (2) (4.1 1.2).
fn looped() -> Board {
  var board = board_of([3, 3, 3])
  board.play(Move { from: 0, to: 0, left: [1] })
  board
}

fn in_full(board: Board, text: Str) -> Text { move_text(board, parse_move(board, text)) }

test "a bare dot takes the lowest place that's legal, first at the end that's written first" {
  expect in_full(sample(), "1-4") == "1-4.1"
  expect in_full(looped(), "1-2") == "1.2-2"
  expect in_full(looped(), "1-4") == "1.1-4.2"
  expect in_full(looped(), "4-1") == "4.1-1.2"
}

test "the dots after / count in the choice of places" {
  expect in_full(looped(), "1-4/2") == "1.2-4.1/2"
  expect in_full(looped(), "4-1/3") == "4.2-1.1/3"
  expect parse_move(looped(), "1-4/2,3") fails :no_legal_choice
}

test "an end with a place number keeps it" {
  expect in_full(looped(), "1.2-4") == "1.2-4.1"
  expect in_full(looped(), "1-4.1") == "1.2-4.1"
  expect parse_move(looped(), "1.1-4/2") fails :no_legal_choice
}

test "a bare dot doesn't hide a mistake later in the move" {
  board = looped()
  expect parse_move(board, each("1-", "1-x", "1-4.", "1-1/", "1-1/2.1")) fails :not_a_move
  expect parse_move(board, each("1-5", "1-1/5")) fails :unknown_dot
  expect parse_move(board, "1-4.3") fails :unknown_place
}

// Returns the ways to write an end in full, lowest first. A dot has a place for each curve end.
fn spellings(board: Board, end: Str) -> List<Text> {
  number = end.to_int() else return ["{end}"]
  List.filled_by(max(board.dots[number - 1].ends, 1), index => "{end}.{index + 1}")
}

fn random_end(board: Board, edit rng: random.Rng) -> Text {
  dot = "{rng.below(board.dots.size) + 1}"
  ways = spellings(board, dot)
  if rng.chance(0.75) { dot } else { ways[rng.below(ways.size)] }
}

fn can_play(board: Board, text: Str) -> Bool {
  move = parse_move(board, text)
  var next = copy board
  next.play(move) catch _ { return false }
  true
}

test "a move means the first way to write it in full that can be played" (seed: u64) {
  var rng = random.new(seed)
  capacities = List.filled_by(rng.between(1, 5), _ => rng.below(9))
  var board = board_of(capacities, u32(rng.between(2, 3)))
  for _ in 0..80 {
    (from, to) = (random_end(board, edit rng), random_end(board, edit rng))
    dots = List.filled_by(max(rng.below(4) - 1, 0), _ => "{rng.below(board.dots.size) + 1}")
    side = if dots.is_empty() { "" } else { "/{dots.join(",")}" }
    text = "{from}-{to}{side}"
    ways = spellings(board, from)
      .flat_map(first => spellings(board, to).map(second => "{first}-{second}{side}"))

    if ways.first_where(way => can_play(board, way)) is some(way) {
      expect parse_move(board, text) == parse_move(board, way)
      board.play(parse_move(board, text))
    } else if ways.size > 1 {
      expect parse_move(board, text) fails :no_legal_choice
    } else {
      expect parse_move(board, text) == parse_move(board, ways[0])
    }
  }
}
