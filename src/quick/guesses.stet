// The costs that an option starts with, before any of it has been searched. They only steer the
// search, so they can be capped.
import /src/costs { Costs, is_estimate }
import /src/rules { Capacity }
import ./cells { Cell, dot_of, only }
import ./opinions { Judge }
import ./options { Option, Part }

// Made by tools/train.
const weights = embed "weights.bin"

const dearest_guess = 1 << 48

// What a search is steered by.
pub type Guide = network | size

// The network has only learned games whose new dots have a capacity of 3, and has seen few dots
// with many free connections. Elsewhere it does worse than a land's size.
pub fn guide_for(new_dot: Capacity, most_free: u8) -> Guide {
  if new_dot == 3 and most_free <= 9 { :network } else { :size }
}

pub type Guesser { judge: Judge? }

pub fn Guesser.new(guide: Guide) -> Guesser {
  Guesser { judge: if guide == :network { Judge.new() } else { none } }
}

pub inline fn Guesser.network_runs(self) -> Size { @judge?.runs else 0 }

// `parts` has the option's own, and `all_cells` has the whole stack's.
pub inline fn Guesser.guess(edit self, option: Option, parts: [Part], all_cells: [Cell]) -> Costs {
  // Whatever the network says, a guess never looks like a proof.
  claim is_estimate(result)

  edit judge = @judge else return guess_by_size(option, parts, all_cells)
  var sum = opinions.of_nothing
  for at, part in parts {
    if not part.is_open { continue }
    opinion = judge.opinion(weights, all_cells[part.start..part.start + part.size], part.hash)
    is_on_trial = at == 0 and option.open_count > 1
    sum = sum.plus(if is_on_trial { opinion.at_least(option.trial) } else { opinion })
  }

  // A proof costs more the less likely it is to exist. These costs count sixteenths of a visit.
  chance = sum.chance_of(option.open_heap).clamp(0.005, 0.98)
  Costs {
    win: (16.0 * sum.win_cost(option.open_heap) / (1.0 - chance)).to_int_clamped(1, dearest_guess),
    loss: (16.0 * sum.loss_cost / (chance * chance.sqrt()).sqrt()).to_int_clamped(1, dearest_guess),
  }
}

// This is the plain search's formula. `breadth` is roughly how many moves there are, and the free
// connections say how long the game can last.
fn guess_by_size(option: Option, parts: [Part], all_cells: [Cell]) -> Costs {
  var breadth = 0, free = 0
  for part in parts {
    if not part.is_open { continue }
    var start = 0, counted = u64(0)
    for at, cell in all_cells[part.start..part.start + part.size] {
      if counted & only(dot_of(cell)) == 0 {
        free += Int(cells.free_of(cell)) + Int(cell & cells.pendant != 0)
      }

      counted |= only(dot_of(cell))
      if cell & cells.ends_region != 0 {
        breadth += (at + 1 - start) * (at + 1 - start)
        start = at + 1
      }
    }
  }

  length = min(free * (4 + Int(option.open_heap)) / 2, 1 << 16)
  Costs { win: breadth.clamp(1, dearest_guess), loss: (breadth * length).clamp(1, dearest_guess) }
}
