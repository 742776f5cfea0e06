// A small cache from a land's string as it was drawn to its canonical string. The search makes the
// same small lands over and over, and packing one is much quicker than arranging it.
//
// A slot has the sizes of the two strings, and then the strings. A newer pair replaces an older
// one.
import ./hashing { hash_bytes }

const slot_size = 32
const min_slots = 16
const max_slots = 1 << 15

// It starts small, since only the plain search gives it much to keep.
pub type Recent { slots: List<u8>, puts: Size = 0 }

pub fn Recent.new() -> Recent { Recent { slots: List.filled(min_slots * slot_size, 0) } }

pub fn Recent.get(self, drawn: [u8]) -> [u8]? {
  require not drawn.is_empty()

  slot = @slots.chunk(@slot_of(drawn), slot_size)
  middle = 2 + Int(slot[0])
  if slot[2..middle] != drawn { return none }
  slot[middle..middle + slot[1]]
}

// A pair that's too long for a slot isn't kept.
pub fn Recent.put(edit self, drawn: [u8], canonical: [u8]) {
  middle = 2 + drawn.size
  if middle + canonical.size > slot_size { return }
  @puts += 1
  if @puts > 8 * @slot_count() and @slot_count() < max_slots {
    @slots = List.filled(2 * @slots.size, 0)
  }

  index = @slot_of(drawn)
  edit slot = @slots.chunk(index, slot_size)
  slot[0] = u8(drawn.size)
  slot[1] = u8(canonical.size)
  slot[2..middle].copy_from(drawn)
  slot[middle..middle + canonical.size].copy_from(canonical)
}

fn Recent.slot_count(self) -> Int { @slots.size / slot_size }

fn Recent.slot_of(self, drawn: [u8]) -> Int { Int(hash_bytes(drawn).mul_high(u64(@slot_count()))) }
