// What the command says about a board, a line at a time.
import codec
import ./advice
import ./board { Board, Move }
import ./notation
import ./position { Position }
import ./rules { Ending }
import ./solver { Solver }
import ./sums { Collector, Sums }

// Gives the canonical string of each independent part, in hex.
fn packed_lands(board: Board, ending: Ending) -> List<Text> {
  var sums = Sums {}, collector = Collector.new(ending, :packed_line)
  collector.add(edit sums, Position.of_board(board), 0)
  sums.lands(0).map(land => codec.hex(land))
}

pub fn packed_line(board: Board, ending: Ending) -> Text {
  lands = packed_lands(board, ending)
  if lands.is_empty() { return "Packed: nothing" }
  "Packed: {lands.join(" + ")}"
}

// Player 1 makes the first move of the game.
pub fn winner_line(moves_played: Size, is_lost: Bool) -> Text {
  mover = moves_played % 2 + 1
  if is_lost {
    "Player {mover} is to move, and player {3 - mover} wins."
  } else {
    "Player {mover} is to move, and wins."
  }
}

// The player to move has to be the winner.
pub fn moves_line(board: Board, edit solver: Solver, lists_all: Bool, is_short: Bool) -> Text {
  if solver.ending == :misere and packed_lands(board, :misere).is_empty() {
    return "No move is left."
  }

  if lists_all {
    moves = advice.winning_moves(board, edit solver)
    if moves.is_empty() { panic("a won position has a winning move") }
    texts = moves.map(move => advice_text(board, move, solver.ending, is_short))
    return "Winning moves: {texts.join(" ")}"
  }

  move = advice.winning_move(board, edit solver) else panic("a won position has a winning move")
  "Winning move: {advice_text(board, move, solver.ending, is_short)}"
}

// Bare dots stand for the lowest legal places, which may lose. So they're written only if they read
// back as a move to the same simplified position. That takes no search, which would change --stats.
fn advice_text(board: Board, move: Move, ending: Ending, is_short: Bool) -> Text {
  if is_short {
    bare = notation.bare_text(board, move)
    meant = notation.parse_move(board, bare) catch e {
      panic("a legal move's dots are refused: {e.message}")
    }

    if lands_after(board, meant, ending) == lands_after(board, move, ending) { return bare }
  }

  notation.move_text(board, move)
}

fn lands_after(board: Board, move: Move, ending: Ending) -> List<Text> {
  var next = copy board
  next.play(move) catch e { panic("a move that was advised is illegal: {e.message}") }
  packed_lands(next, ending)
}

pub fn value_line(value: Size, ending: Ending) -> Text {
  match ending {
    :normal => "Sprague-Grundy value: {value}"
    :misere => "Misere value: {value}"
  }
}

pub fn stats_line(solver: Solver) -> Text {
  stats = solver.stats()
  table = "{stats.records.with_commas()} in {stats.bytes.with_commas()} bytes"
  "Positions searched: {stats.visits.with_commas()}. Table: {table}."
}
