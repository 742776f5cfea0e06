// The command line of curves.
import cli
import io
import system
import ./board { Board, Illegal }
import ./notation
import ./rules { Capacity, Group, Rules }

// Solves a game of dots and curves. Each DOTS is a capacity, such as 4, or a count and a capacity,
// such as 5x3.
data Options {
  dots: Operands,
  new_dot: Capacity = 3,  // the capacity of the dot that's added on each curve
  play: List<Text>,       // make this move first, such as 1-2 or 1-1/2,3. Repeat it for more
}

type Operands = List<Text> where it.size > 0

Options is cli.Cli { dots as "DOTS", play as "-p --play MOVE" }

type Refused { message: Text }

fn read_rules(options: Options) -> Rules {
  groups = options.dots.map(text => {
    Group.parse(text) else fail Refused {
      message: "{text}: write dots as CAPACITY or COUNTxCAPACITY, with whole numbers below 2^32",
    }
  })

  Rules.new(groups, options.new_dot) catch e { fail Refused { message: e.message } }
}

fn read_board(options: Options) -> Board {
  var board = Board.new(read_rules(options))
  for index, text in options.play {
    board.play(notation.parse_move(board, text)) catch e {
      reason = match e {
        notation.Unreadable(problem) => problem.message
        Illegal(problem) => problem.message
      }

      fail Refused { message: "move {index + 1}, {text}: {reason}" }
    }
  }

  board
}

fn run(options: Options) {
  board = read_board(options)
  Console.print(notation.board_text(board))
}

fn main() -> u8 {
  options = cli.read<Options>("curves") catch e { return cli.report(e) }
  run(options) catch e {
    return io.report(2, "curves: {system.unquoted_line(e.message)}")
  }

  0
}
