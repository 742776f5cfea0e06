// Finds winning moves on the board as it's drawn, so that they name the player's own dots.
import ./board { Board, Move }
import ./branches { Kind }
import ./notation
import ./position { Position }
import ./rules { Ending }
import ./solver { Solver }
import ./sums { Collector, Sums, packed_lands }

// How many winning moves are wanted, and how they're written.
pub type Extent = one | all
pub type Spelling = full | short

// Each move is written as `--play` reads it. A winner has no move left only in misère play.
pub type Advice = no_move_left | one(Text) | all(List<Text>)

// The player to move has to be the winner.
pub fn for_winner(board: Board, edit solver: Solver, extent: Extent, spelling: Spelling) -> Advice {
  if solver.ending == :misere and board.is_over() { return :no_move_left }

  match extent {
    :one => {
      move = winning_move(board, edit solver) else panic("a won position has a winning move")
      :one(spelled(board, move, solver.ending, spelling))
    }
    :all => {
      moves = winning_moves(board, edit solver)
      if moves.is_empty() { panic("a won position has a winning move") }
      :all(moves.map(move => spelled(board, move, solver.ending, spelling)))
    }
  }
}

fn spelled(board: Board, move: Move, ending: Ending, spelling: Spelling) -> Text {
  if spelling == :short and is_safe_bare(board, move, ending) {
    return notation.bare_text(board, move)
  }

  notation.move_text(board, move)
}

// Bare dots stand for the lowest legal places, which may lose. So they're safe only if they read
// back as a move to the same `Packed` line. That takes no search, which would change --stats.
fn is_safe_bare(board: Board, move: Move, ending: Ending) -> Bool {
  meant = notation.parse_move(board, notation.bare_text(board, move)) catch e {
    panic("a legal move's dots are refused: {e.message}")
  }

  packed_lands(position_after(board, meant), ending)
    == packed_lands(position_after(board, move), ending)
}

// Returns a move that leaves the other player lost, if there is one.
fn winning_move(board: Board, edit solver: Solver) -> Move? {
  (moves, sums) = distinct_moves(board, solver.ending)
  moves[try solver.find_lost(sums)]
}

// Returns all the winning moves, but only one of any that lead to the same simplified position.
fn winning_moves(board: Board, edit solver: Solver) -> List<Move> {
  (moves, _) = distinct_moves(board, solver.ending)
  moves.filter(move => solver.is_lost(position_after(board, move)))
}

// Returns a move for each simplified position that the board leads to, and those positions.
fn distinct_moves(board: Board, ending: Ending) -> (List<Move>, Sums) {
  var moves = List<Move>(), sums = Sums {}, collector = Collector.new(ending, :search)
  for region in 0..board.region_count {
    each_move(board, region, move => {
      if collector.add(edit sums, position_after(board, move), 0) { moves.push(move) }
    })
  }

  (moves, sums)
}

fn position_after(board: Board, move: Move) -> Position {
  var next = copy board
  next.play(move) catch e { panic("a move that was listed is illegal: {e.message}") }
  Position.of_board(next)
}

fn each_move(board: Board, region: Size, visit: fn(Move)) {
  kinds = branches.kinds_in(board, region)
  for index, kind in kinds {
    own = kind[0]
    var others = copy kinds
    others[index].remove(0)

    for partner in others[index..].filter_map(other => other.first()?.list()) {
      for from in own {
        for to in partner {
          if board.has_room(from, to) { visit(Move { from, to }) }
        }
      }
    }

    for at, from in own {
      for to in own[at..] {
        if not board.has_room(from, to) { continue }
        each_side(board, others, [], left => visit(Move { from, to, left: left.sorted() }))
      }
    }
  }
}

// Calls visit with each way to add some boundaries of these kinds to `chosen`, as a dot of each.
fn each_side(board: Board, kinds: [Kind], chosen: [Size], visit: fn([Size])) {
  kind = kinds.first() else return visit(chosen)
  var left = chosen.list()
  each_side(board, kinds[1..], left, visit)
  for places in kind {
    left.push(board.places[places[0]].dot)
    each_side(board, kinds[1..], left, visit)
  }
}
