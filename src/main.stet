// The command line of curves.
import cli
import io
import system
import ./advice { Extent, Spelling }
import ./board { Board, Illegal }
import ./notation
import ./position { Position }
import ./report
import ./rules { Capacity, Ending, Group, Rules }
import ./solver { Solver }
import ./sums { packed_lands }

// Solves a game of dots and curves. Each DOTS is a capacity, such as 4, or a count and a capacity,
// such as 5x3.
data CommandLine {
  dots: Operands,
  new_dot: Capacity = 3,  // the capacity of the dot that's added on each curve
  misere: Bool,           // whoever draws the last curve loses
  play: List<Text>,       // make this move first, such as 1-2 or 1-1/2,3
  all: Bool,              // list every different winning move, which takes much longer
  short: Bool,            // write winning moves by their dots alone, wherever that's enough
  value: Bool,            // give the Sprague-Grundy value, or the misere value
  table: Mebibytes = 64,  // the most memory for the position table, in MiB
  stats: Bool,            // say how much was searched, and how large the table is
}

type Operands = List<Text> where it.size > 0
type Mebibytes = Int where 1 <= it <= 4096

CommandLine is cli.Cli {
  dots as "DOTS", play as "-p --play MOVE", table as "--table MIB"
}

type Refused { message: Text }

fn read_rules(given: CommandLine) -> Rules {
  groups = given.dots.map(text => {
    Group.parse(text) else fail Refused {
      message: "{text}: write dots as CAPACITY or COUNTxCAPACITY, with whole numbers below 2^32",
    }
  })

  Rules.new(groups, given.new_dot) catch e { fail Refused { message: e.message } }
}

fn read_board(given: CommandLine) -> Board {
  var board = Board.new(read_rules(given))
  for index, text in given.play {
    board.play(notation.parse_move(board, text)) catch e {
      reason = match e {
        notation.Unreadable(problem) => problem.message
        Illegal(problem) => problem.message
      }

      fail Refused { message: "move {index + 1}, {text}: {reason}" }
    }
  }

  board
}

// The next search may take hours or be interrupted, so a line isn't left in a buffer.
fn show(line: Str) { io.write_stdout("{line}\n") }

fn run(given: CommandLine) {
  board = read_board(given)
  ending: Ending = if given.misere { :misere } else { :normal }
  show(notation.board_text(board))
  position = Position.of_board(board)
  show(report.packed_line(packed_lands(position, ending)))
  if ending == :misere { show(report.misere_line) }

  var solver = Solver.new(board.new_dot, given.table << 20, ending)
  is_lost = solver.is_lost(position)
  show(report.winner_line(given.play.size, is_lost))
  if not is_lost {
    extent: Extent = if given.all { :all } else { :one }
    spelling: Spelling = if given.short { :short } else { :full }
    show(report.moves_line(advice.for_winner(board, edit solver, extent, spelling)))
  }

  if given.value { show(report.value_line(solver.value(position), ending)) }
  if given.stats { show(report.stats_line(solver.stats())) }
}

fn main() -> u8 {
  given = cli.read<CommandLine>("curves") catch e { return cli.report(e) }
  run(given) catch e {
    return match e {
      Refused(refused) => io.report(2, "curves: {system.unquoted_line(refused.message)}")
      io.Error(lost) if lost.reason is :closed => 141
      io.Error(lost) => io.report(101, "curves: {lost.unquoted()}")
    }
  }

  0
}
