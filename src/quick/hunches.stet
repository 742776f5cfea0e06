// A small cache of the costs that unfinished searches ended with. They only steer the search, so
// they're kept by hash alone, and a newer one replaces an older one.
import /src/table { Costs }

const slot_count = 1 << 13

// Costs keep their first nine bits.
pub data Hunch { key: u32 = 0, win: u16 = 0, loss: u16 = 0 }

pub type Hunches { slots: List<Hunch> } where slots.size == slot_count

pub fn Hunches.new() -> Hunches { Hunches { slots: List.filled(slot_count, Hunch {}) } }

// The key for a land beside a Nim heap.
pub inline fn key_for(hash: u32, heap: Size) -> u32 { hash +% (u32.wrap(heap) *% 0x9e37_79b9) }

pub inline fn Hunches.get(self, key: u32) -> Costs? {
  hunch = @slots[key % slot_count]
  if hunch.key != key or hunch.win == 0 { return none }
  Costs { win: expanded(hunch.win), loss: expanded(hunch.loss) }
}

// Neither cost can be 0, which would be a proof.
pub fn Hunches.put(edit self, key: u32, costs: Costs) {
  require costs.win > 0, costs.loss > 0

  @slots[key % slot_count] = Hunch { key, win: shortened(costs.win), loss: shortened(costs.loss) }
}

inline fn shortened(cost: Size) -> u16 {
  shift = max(u64(cost).bit_width() - 9, 0)
  u16((shift << 9) | (cost >> shift))
}

inline fn expanded(cost: u16) -> Size { Int(cost & 511) << Int(cost >> 9) }
