// How a person writes places and moves, and reads a board.
//
// Dots count from 1. A place is named by its dot, as in 4, and if the dot has several, by a second
// number too, as in 4.2. A move is two places and any dots on the curve's left, as in 4.2-4.2/1,3.
// Either end may be a bare dot, which stands for its lowest place that makes the move legal.
import ./board { Board, Move }

pub table Unreadable | message: Str {
  not_a_move         | "write a move as PLACE-PLACE or PLACE-PLACE/DOT,DOT"
  unknown_dot        | "there's no such dot"
  unknown_place      | "that dot has no such place"
  no_legal_choice    | "no choice of places makes that move legal"
}

// One end of a curve, as it's written.
type End = bare_dot(Size) | place(Size)

fn End.is_on(self, board: Board) -> Bool {
  match self {
    :bare_dot(dot) => dot < board.dots.size
    :place(place) => place < board.places.size
  }
}

spec fn End.can_mean(self, board: Board, place: Int) -> Bool {
  0 <= place < board.places.size and match self {
    :bare_dot(dot) => board.places[place].dot == dot
    :place(named) => place == named
  }
}

pub fn parse_move(board: Board, text: Str) -> Move {
  (curve, side) = text.cut('/')
  (from, some(to)) = curve.cut('-') else fail Unreadable.not_a_move
  (first, second) = (parse_end(board, from), parse_end(board, to))
  var left = List<Size>()
  if side is some(dots) { left = dots.split(',').map(dot => parse_dot(board, dot)) }

  choose_places(board, first, second, left)
}

// If there's nothing to choose, even an illegal move is returned, so that the board can say why.
fn choose_places(board: Board, first: End, second: End, left: List<Size>) -> Move {
  require first.is_on(board), second.is_on(board)

  // The move has the dots and the place numbers that were written.
  claim if succeeds {
    first.can_mean(board, result.from) and second.can_mean(board, result.to) and result.left == left
  }

  // If any choice is legal, the move is accepted and legal, and no legal choice is lower.
  claim every from in 0..board.places.size {
    every to in 0..board.places.size {
      if first.can_mean(board, from)
          and second.can_mean(board, to)
          and board.allows(Move { from, to, left }) {
        succeeds
          and board.allows(result)
          and (result.from < from or (result.from == from and result.to <= to))
      }
    }
  }

  (starts, finishes) = (choices(board, first), choices(board, second))
  if starts.size == 1 and finishes.size == 1 {
    return Move { from: starts[0], to: finishes[0], left }
  }

  for i, from in starts {
    invariant every earlier in starts[..i] {
      every to in finishes { not board.allows(Move { from: earlier, to, left }) }
    }

    for j, to in finishes {
      invariant every earlier in finishes[..j] {
        not board.allows(Move { from, to: earlier, left })
      }

      move = Move { from, to, left }
      if board.allows(move) { return move }
    }
  }

  fail Unreadable.no_legal_choice
}

fn choices(board: Board, end: End) -> List<Size> {
  require end.is_on(board)
  claim every place in result { end.can_mean(board, place) }
  claim every place in 0..board.places.size {
    if end.can_mean(board, place) { result.has(place) }
  }

  claim result.is_sorted()

  match end {
    :bare_dot(dot) => places_of(board, dot)
    :place(place) => [place]
  }
}

pub fn move_text(board: Board, move: Move) -> Text {
  names = place_names(board)
  "{names[move.from]}-{names[move.to]}{side_text(move)}"
}

// Writes a move by its dots alone. That may read back as a move between other places of those dots.
pub fn bare_text(board: Board, move: Move) -> Text {
  "{board.places[move.from].dot + 1}-{board.places[move.to].dot + 1}{side_text(move)}"
}

fn side_text(move: Move) -> Text {
  if move.left.is_empty() { return "" }
  "/{move.left.map(dot => "{dot + 1}").join(",")}"
}

// Lists each region's boundaries, and then what each dot has left.
pub fn board_text(board: Board) -> Text {
  names = place_names(board)
  var text = ""
  for region in 0..board.region_count {
    text.add("Region {region + 1}:")
    for boundary in board.boundaries(region) {
      text.add(" ({boundary.map(place => names[place]).join(" ")})")
    }

    text.add("\n")
  }

  text.add("Free connections:")
  for index, dot in board.dots { text.add(" {index + 1}={dot.free()}") }
  text
}

fn parse_dot(board: Board, text: Str) -> Size {
  number = text.parse_digits(10) else fail Unreadable.not_a_move
  if number < 1 or number > board.dots.size { fail Unreadable.unknown_dot }
  number - 1
}

fn parse_end(board: Board, text: Str) -> End {
  (name, suffix) = text.cut('.')
  dot = parse_dot(board, name)
  digits = suffix else return :bare_dot(dot)
  number = digits.parse_digits(10) else fail Unreadable.not_a_move
  :place(places_of(board, dot).get(number - 1) else fail Unreadable.unknown_place)
}

// Returns a dot's places in the order of their numbers.
fn places_of(board: Board, dot: Size) -> List<Size> {
  claim every i in result { board.places.get(i)?.dot == dot }
  claim every i, place in board.places {
    if place.dot == dot { result.has(i) }
  }

  claim result.is_sorted()

  var places = List<Size>()
  for index, place in board.places {
    if place.dot == dot { places.push(index) }
  }

  places
}

fn place_names(board: Board) -> List<Text> {
  var names: List<Text> = List.filled(board.places.size, "")
  for dot, places in places_by_dot(board) {
    for index, place in places {
      names[place] = if places.size == 1 { "{dot + 1}" } else { "{dot + 1}.{index + 1}" }
    }
  }

  names
}

fn places_by_dot(board: Board) -> List<List<Size>> {
  var places = List.filled(board.dots.size, List<Size>())
  for index, place in board.places { places[place.dot].push(index) }
  places
}
