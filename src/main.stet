// The command line of curves.
import cli
import io
import system
import ./rules { Capacity, Group, Rules }

// Solves a game of dots and curves. Each DOTS is a capacity, such as 4, or a count and a capacity,
// such as 5x3.
data Options {
  dots: Operands,
  new_dot: Capacity = 3,  // the capacity of the dot that's added on each curve
}

type Operands = List<Text> where it.size > 0

Options is cli.Cli { dots as "DOTS" }

type Refused { message: Text }

fn read_rules(options: Options) -> Rules {
  groups = options.dots.map(text => {
    Group.parse(text) else fail Refused {
      message: "{text}: write dots as CAPACITY or COUNTxCAPACITY, with whole numbers below 2^32",
    }
  })

  Rules.new(groups, options.new_dot) catch e { fail Refused { message: e.message } }
}

fn run(options: Options) {
  rules = read_rules(options)
  Console.print("Dots: {rules.groups.sum(group => Int(group.count))}")
}

fn main() -> u8 {
  options = cli.read<Options>("curves") catch e { return cli.report(e) }
  run(options) catch e {
    return io.report(2, "curves: {system.unquoted_line(e.message)}")
  }

  0
}
