// What the claims about the searches mean by a land's value.
//
// No claim works out a Sprague-Grundy value. Each is made for every way to give values to lands,
// and so it holds for the true one: if all that a step starts from is right, so is what it leaves.
pub spec data Values { by_string: SpecMap<List<u8>, u64>, by_cells: SpecMap<List<u16>, u64> }

pub spec fn Values.of(self, string: [u8]) -> u64 {
  opaque
  @by_string.get(string) else 0
}

pub spec fn Values.of_cells(self, land: [u16]) -> u64 {
  opaque
  @by_cells.get(land) else 0
}

pub proof fn xor_in_any_order(a: u64, b: u64, c: u64) {
  claim (a ^ b) ^ c == a ^ (b ^ c) and (a ^ b) ^ c == (a ^ c) ^ b and (a ^ b) ^ b == a
}

pub spec fn xor_of(items: [u64], first: Int, limit: Int) -> u64 {
  opaque

  decreases limit

  if not (0 <= first < limit <= items.size) { return 0 }
  xor_of(items, first, limit - 1) ^ items[limit - 1]
}

pub proof fn xor_of_few(items: [u64], first: Int, limit: Int) {
  about xor_of(items, first, limit)
  claim if first == limit { xor_of(items, first, limit) == 0 }
  claim if 0 <= first < items.size and limit == first + 1 {
    xor_of(items, first, limit) == items[first]
  }
}

pub proof fn xor_of_same(a: [u64], b: [u64], first: Int, limit: Int) {
  about xor_of(a, first, limit), xor_of(b, first, limit)
  claim if 0 <= first
      and limit <= a.size
      and limit <= b.size
      and (every at in first..limit { a[at] == b[at] }) {
    xor_of(a, first, limit) == xor_of(b, first, limit)
  }

  decreases limit

  if 0 <= first < limit { xor_of_same(a, b, first, limit - 1) }
}

// The items of `fewer` from `start` on are those from `first` to `limit`, but for any at `gap`.
pub proof fn xor_without(items: [u64], first: Int, limit: Int, gap: Int, fewer: [u64], start: Int) {
  spec end = start + limit - first - Int(gap < limit)

  require 0 <= first <= gap, first < limit <= items.size, 0 <= start, end <= fewer.size
  require every at in first..limit {
    at == gap or fewer[start + at - first - Int(at > gap)] == items[at]
  }

  claim xor_of(items, first, limit)
    == xor_of(fewer, start, end) ^ (if gap < limit { items[gap] } else { 0 })

  decreases limit

  if limit - 1 > first {
    xor_without(items, first, limit - 1, gap, fewer, start)
    if gap < limit {
      xor_in_any_order(xor_of(fewer, start, end - 1), items[gap], items[limit - 1])
    }
  }
}

// An item can be taken out of a sum if it's XORed into the heap.
pub proof fn xor_into_heap(heap: u64, items: [u64], first: Int, limit: Int, gap: Int, rest: [u64]) {
  require 0 <= first <= gap < limit <= items.size, rest.size == items.size
  require every at in first..limit { at == gap or rest[at + Int(at < gap)] == items[at] }
  claim (heap ^ items[gap]) ^ xor_of(rest, first + 1, limit) == heap ^ xor_of(items, first, limit)

  xor_without(items, first, limit, gap, rest, first + 1)
}
