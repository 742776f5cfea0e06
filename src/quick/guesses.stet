// The costs that an option starts with, before any of it has been searched.
import /src/rules { Capacity }
import /src/table { Costs }
import ./cells { Cell, dot_of, only }
import ./opinions { Judge, Opinion }

// Made by tools/train.
const weights = embed "weights.bin"

// The network has only learned the game whose new dots have a capacity of 3.
pub type Guesser { judge: Judge? }

pub fn Guesser.new(new_dot: Capacity) -> Guesser {
  Guesser { judge: if new_dot == 3 { Judge.new() } else { none } }
}

pub inline fn Guesser.network_runs(self) -> Size { @judge?.runs else 0 }

pub inline fn Guesser.opinion(edit self, land: [Cell], hash: u32) -> Opinion {
  if edit @judge is some(judge) {
    judge.opinion(weights, land, hash)
  } else {
    opinion_by_size(land)
  }
}

// A proof costs more the less likely it is to exist. Costs count sixteenths of a visit, and since
// they only steer the search, they can be capped.
pub inline fn Guesser.costs_for(self, opinion: Opinion, heap: Size) -> Costs {
  chance = opinion.chance_of(heap).clamp(0.005, 0.98)
  Costs {
    win: (16.0 * opinion.win_cost(heap) / (1.0 - chance)).to_int_clamped(1, 1 << 48),
    loss: (16.0 * opinion.loss_cost / (chance * chance.sqrt()).sqrt()).to_int_clamped(1, 1 << 48),
  }
}

// Goes by roughly how many moves a land has, and by its free connections, which say how long it can
// last.
fn opinion_by_size(land: [Cell]) -> Opinion {
  var breadth = 0, free = 0, start = 0, counted = u64(0)
  for at, cell in land {
    if counted & only(dot_of(cell)) == 0 { free += Int(cells.free_of(cell)) }
    counted |= only(dot_of(cell))
    if cell & cells.ends_region != 0 {
      breadth += (at + 1 - start) * (at + 1 - start)
      start = at + 1
    }
  }

  Opinion {
    chances: [0.5, 0.4, 0.05, 0.05, 0.0],
    loss_cost: F32(2 * breadth * free),
    win_costs: [F32(breadth); 4],
  }
}
