// A small cache of the costs that unfinished searches ended with. They only steer the search, so
// they're kept by hash alone, and a newer one replaces an older one.
import /src/costs { Costs, infinite, is_estimate }

// Costs keep their first nine bits.
data Hunch { key: u32 = 0, win: u16 = 0, loss: u16 = 0 }

// A slot is empty if its costs are 0.
pub type Hunches<n> { slots: List<Hunch> } where slots.size == n
  claim every hunch in @slots {
    hunch.win == 0 or (is_finite(hunch.win) and is_finite(hunch.loss))
  }

spec fn is_finite(cost: u16) -> Bool { cost & 511 > 0 and cost >> 9 <= 47 }

pub fn Hunches.new<n>() -> Hunches<n> { Hunches { slots: List.filled(n, Hunch {}) } }

// The key for a land beside a Nim heap.
pub inline fn key_for(hash: u32, heap: Size) -> u32 { hash +% (u32.wrap(heap) *% 0x9e37_79b9) }

pub inline fn Hunches.get<n>(self, key: u32) -> Costs? {
  // Whichever land it came from, a hunch never looks like a proof.
  claim if result is some(costs) { is_estimate(costs) }

  hunch = @slots[Int(key) % n]
  if hunch.key != key or hunch.win == 0 { return none }
  Costs { win: expanded(hunch.win), loss: expanded(hunch.loss) }
}

// Neither cost can be 0 or infinite, which would be a proof.
pub fn Hunches.put<n>(edit self, key: u32, costs: Costs) {
  require 0 < costs.win < infinite, 0 < costs.loss < infinite

  @slots[Int(key) % n] = Hunch { key, win: shortened(costs.win), loss: shortened(costs.loss) }
}

// Moves all of another cache's costs into this one.
pub fn Hunches.absorb<n, m>(edit self, edit other: Hunches<m>) {
  for edit hunch in other.slots {
    if hunch.win != 0 { @slots[Int(hunch.key) % n] = replace(edit hunch, Hunch {}) }
  }
}

inline fn shortened(cost: Size) -> u16 {
  claim if 0 < cost < infinite { is_finite(result) }

  shift = max(u64(cost).bit_width() - 9, 0)
  u16((shift << 9) | (cost >> shift))
}

inline fn expanded(cost: u16) -> Size { Int(cost & 511) << Int(cost >> 9) }
