import random
import ./model { Game }
import ./samples { board_of }

fn Board.regions(self) -> List<model.Region> {
  List.filled_by(@region_count, region => {
    @boundaries(region).map(boundary => boundary.map(place => Int(@places[place].dot)))
  })
}

fn Board.as_game(self) -> Game {
  Game {
    capacities: @dots.map(dot => Int(dot.capacity)),
    ends: @dots.map(dot => Int(dot.ends)),
    regions: @regions(),
    new_dot: @new_dot,
  }.in_order()
}

// Tries every pair of places with every set of dots, and keeps the boards that come of legal moves.
fn Board.successors(self) -> List<Board> {
  var boards = List<Board>()
  for from in 0..@places.size {
    for to in 0..@places.size {
      for chosen in 0..1 << @dots.size {
        left = List.filled_by(@dots.size, dot => Size(dot)).filter(dot => (chosen >> dot) & 1 == 1)
        var next = copy self
        next.play(Move { from, to, left }) catch _ { continue }
        boards.push(next)
      }
    }
  }

  boards
}

test "a curve between two boundaries makes them one" {
  var board = board_of([3, 3, 3])
  board.play(Move { from: 0, to: 1 })
  expect board.regions() == [[[0, 3, 1, 3], [2]]]
}

test "a loop takes the chosen dots into a new region" {
  var board = board_of([3, 3, 3])
  board.play(Move { from: 0, to: 0, left: [2] })
  expect board.regions() == [[[0, 3], [1]], [[2], [3, 0]]]
}

test "each kind of illegal move is refused" {
  var board = board_of([3, 3, 3, 0])
  board.play(Move { from: 0, to: 0, left: [2] })
  expect board.play(Move { from: 1, to: 2 }) fails :different_regions
  expect board.play(Move { from: 0, to: 0 }) fails :over_capacity
  expect board.play(Move { from: 1, to: 3 }) fails :over_capacity
  expect board.play(Move { from: 0, to: 1, left: [3] }) fails :nothing_is_cut
  expect board.play(Move { from: 1, to: 1, left: [each(1, 2, 99)] }) fails :not_movable
}

test "a move can be asked about without playing it" {
  var board = board_of([3, 3, 3, 0])
  board.play(Move { from: 0, to: 0, left: [2] })
  move = Move { from: each(0..7), to: each(0..7), left: each([], [1], [2], [3, 1]) }
  if board.allows(move) {
    expect board.play(move) succeeds
  } else {
    expect board.play(move) fails _
  }
}

type FewDots = List<Int> where it.size <= 3 and it.all(capacity => 0 <= capacity <= 4)

test "a board allows the model's moves and no others" (dots: FewDots, spent: Bool, picks: [u8; 3]) {
  var board = board_of(dots, if spent { 2 } else { 3 })
  for pick in picks {
    boards = board.successors()
    expect Set.of(boards.map(next => next.as_game()))
      == Set.of(board.as_game().successors().map(next => next.in_order()))
    expect board.is_over() == boards.is_empty()
    if boards.is_empty() { return }
    board = boards[Int(pick) % boards.size]

    // Euler's formula holds only for a drawing in which no curves cross.
    boundaries = board.regions().sum(region => region.size)
    pieces = boundaries - board.region_count + 1
    lines = board.dots.sum(dot => dot.ends) / 2
    expect board.dots.size - lines + board.region_count == 1 + pieces
  }
}

// Tries a curve between two places of one region, with a random side for each other boundary.
fn Board.try_any_move(edit self, edit rng: random.Rng) -> Move? {
  from = rng.below(@places.size)
  boundaries = @boundaries(@places[from].region)
  var move = Move { from, to: try rng.choice(boundaries.flatten()) }
  for boundary in boundaries {
    if @boundary(from).has(move.to) and not boundary.has(from) and rng.chance(0.5) {
      move.left.push(@places[try rng.choice(boundary)].dot)
    }
  }

  @play(move) catch :over_capacity { return none }
  move
}

test "a long game stays a drawing in which no curves cross" (seed: u64) {
  var rng = random.new(seed)
  var board = board_of(List.filled_by(rng.between(1, 12), _ => rng.below(7)))

  // Dots have the same label if curves connect them. This comes from the moves, and not the board.
  var labels = List.filled_by(board.dots.size, dot => dot), curves = 0
  for _ in 0..100 {
    move = board.try_any_move(edit rng) else continue
    (kept, lost) = (labels[board.places[move.from].dot], labels[board.places[move.to].dot])
    labels = labels.map(label => if label == lost { kept } else { label })
    labels.push(kept)
    curves += 1
    expect board.dots.size - 2 * curves + board.region_count == 1 + Set.of(labels).size

    // A connected piece is one boundary of each region that it touches.
    for region in board.regions() {
      pieces = region.map(dots => Set.of(dots.map(dot => labels[dot])).keys())
      expect pieces.all(piece => piece.size == 1) and Set.of(pieces).size == region.size
    }

    for index, dot in board.dots {
      expect board.places.count(place => place.dot == index) == max(dot.ends, 1)
    }
  }
}
