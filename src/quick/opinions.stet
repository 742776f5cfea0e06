// What the network thinks of a land, or of a sum of lands.
import ./cells { Cell }
import ./features { Describer }
import ./network { Network, value_classes }

// `chances` is for the values 0 to 3, and then for all that are higher. `loss_cost` is the work to
// prove the value, and `win_costs` the work to rule out each one that's wrong.
pub data Opinion { chances: [F32; 5], loss_cost: F32, win_costs: [F32; 4] }

pub const of_nothing = Opinion {
  chances: [1.0, 0.0, 0.0, 0.0, 0.0],
  loss_cost: 0.0,
  win_costs: [0.0; 4],
}

// The chance that the player to move loses, beside this Nim heap.
pub inline fn Opinion.chance_of(self, heap: Size) -> F32 {
  if heap < 4 { @chances[heap] } else { @chances[4] / 4.0 }
}

pub inline fn Opinion.win_cost(self, heap: Size) -> F32 {
  if heap < 4 { @win_costs[heap] } else { @loss_cost }
}

// The opinion once all lower values have been ruled out. The more of a surprise that was, the more
// the land is likely to cost, and values above 3 are far dearer than the network expects.
pub inline fn Opinion.at_least(self, value: Size) -> Opinion {
  var rest = self
  for lower in 0..min(value, 4) { rest.chances[lower] = 0.0 }
  rest.chances[4] += 0.01
  left = rest.chances.sum()
  for edit chance in rest.chances { chance /= left }
  rest.loss_cost *= (1.0 + rest.chances[4] * F32(1 << (2 * (value - 3).clamp(1, 10)))) / left
  rest
}

// Adds a larger land to a sum. The search has to find the sum's value before it turns to that land.
pub inline fn Opinion.plus(self, larger: Opinion) -> Opinion {
  var sum = Opinion {
    chances: [0.0, 0.0, 0.0, 0.0, 1.0 - (1.0 - @chances[4]) * (1.0 - larger.chances[4])],
    loss_cost: @loss_cost + larger.loss_cost,
    win_costs: [@loss_cost + @chances[4] * larger.loss_cost; 4],
  }

  for a in 0..4 {
    for b in 0..4 {
      sum.chances[a ^ b] += @chances[a] * larger.chances[b]
      sum.win_costs[a ^ b] += @chances[a] * larger.win_costs[b]
    }
  }

  sum
}

const slot_count = 1 << 11

// A hash of 0 marks an empty slot.
data Slot { hash: u32 = 0, opinion: Opinion = of_nothing }

// Asks the network, and keeps its latest answers by hash.
pub type Judge {
  pub readonly runs: Size = 0,
  describer: Describer,
  network: Network,
  recent: List<Slot>,
} where recent.size == slot_count

pub fn Judge.new() -> Judge {
  Judge {
    describer: Describer.new(),
    network: Network.new(),
    recent: List.filled(slot_count, Slot {}),
  }
}

// Call this if the weights change.
pub fn Judge.forget(edit self) {
  @network.forget()
  for edit slot in @recent { slot.hash = 0 }
}

pub fn Judge.opinion(edit self, weights: [u8], land: [Cell], hash: u32) -> Opinion {
  edit slot = @recent[hash % slot_count]
  if slot.hash != hash or hash == 0 {
    @runs += 1
    @describer.describe(land)
    outputs = @network.run(weights, @describer.features)
    slot = Slot { hash, opinion: opinion_from(outputs, @describer.features.parity % 2) }
  }

  slot.opinion
}

simd fn opinion_from(outputs: [F32; network.output_count], parity: Int) -> Opinion {
  require 0 <= parity <= 1

  var powers = outputs, total = F32(0)
  for k in 0..network.output_count { powers[k] = rough_exp(outputs[k]) }
  for k in 0..value_classes { total += powers[k] }

  var opinion = Opinion { ..of_nothing, loss_cost: powers[network.loss_output] }
  opinion.chances[4] = powers[4] / total
  for value in 0..4 {
    opinion.chances[value] = powers[value ^ parity] / total
    opinion.win_costs[value] = powers[network.win_outputs + (value ^ parity)]
  }

  opinion
}

// This is within 0.3% of e to the power x, for x from -40 to 40, and stays at those ends beyond.
inline fn rough_exp(x: F32) -> F32 {
  fixed =
    u32((x.clamp(-40.0, 40.0) * 12_102_203.0 + 1_065_353_216.0).to_int_clamped(0, 0x7f00_0000))
  fraction = F32.from_bits((fixed & 0x7f_ffff) | 0x3f80_0000) - 1.0
  F32.from_bits(fixed & 0x7f80_0000) * (1.0 + fraction * (0.66 + 0.34 * fraction))
}
