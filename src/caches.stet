// Two small caches from some string of a land to its canonical string.
import ./hashing { hash_bytes }

const slot_size = 32
const min_slots = 16
const max_slots = 1 << 15

// This one goes by the string of a land as it was drawn. The search makes the same small lands over
// and over, and packing one is much quicker than arranging it.
//
// A slot has the sizes of the two strings, and then the strings. A newer pair replaces an older
// one. It starts small, since only the plain search gives it much to keep.
pub type Recent { slots: List<u8>, puts: Size = 0 }

pub fn Recent.new() -> Recent { Recent { slots: List.filled(min_slots * slot_size, 0) } }

pub fn Recent.get(self, drawn: [u8]) -> [u8]? {
  require not drawn.is_empty()

  slot = @slots.chunk(@slot_of(drawn), slot_size)
  middle = 2 + Int(slot[0])
  if slot[2..middle] != drawn { return none }
  slot[middle..middle + slot[1]]
}

// A pair that's too long for a slot isn't kept.
pub fn Recent.put(edit self, drawn: [u8], canonical: [u8]) {
  middle = 2 + drawn.size
  if middle + canonical.size > slot_size { return }
  @puts += 1
  if @puts > 8 * @slot_count() and @slot_count() < max_slots {
    @slots = List.filled(2 * @slots.size, 0)
  }

  index = @slot_of(drawn)
  edit slot = @slots.chunk(index, slot_size)
  slot[0] = u8(drawn.size)
  slot[1] = u8(canonical.size)
  slot[2..middle].copy_from(drawn)
  slot[middle..middle + canonical.size].copy_from(canonical)
}

fn Recent.slot_count(self) -> Int { @slots.size / slot_size }

fn Recent.slot_of(self, drawn: [u8]) -> Int { Int(hash_bytes(drawn).mul_high(u64(@slot_count()))) }

const max_settled_bytes = 1 << 20

// This one is for lands with many ties, of any size. A move in each of n copies of a loop leads to
// n drawings of one land, which nearly always have the same first arrangement. So it goes by that
// string, and their ties are settled only once. When it's full, it starts again.
pub type Settled { by_first: Map<List<u8>, List<u8>> = Map(), bytes: Size = 0 }

pub fn Settled.new() -> Settled { Settled {} }

pub fn Settled.get(self, first: [u8]) -> [u8]? { (try @by_first.get(first))[..] }

pub fn Settled.put(edit self, take first: List<u8>, canonical: [u8]) {
  if @bytes > max_settled_bytes { self = Settled {} }
  @bytes += first.size + canonical.size
  @by_first[first] = canonical.list()
}
