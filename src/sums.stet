// A list of different positions, each held as a sum: its lands' canonical strings, and a Nim heap.
import ./canonical { Canonizer, Purpose }
import ./hashing { hash_bytes }
import ./position { Position, refill }
import ./rules { Ending }
import ./simplify { Simplifier }
import ./values { Values, xor_into_heap, xor_of }

// A land, whose string is a range of `strings`. `breadth` is roughly how many moves it has, and
// `free` counts its free connections, which say how long it can last.
pub data Part { start: Size, end: Size, breadth: Size, free: Size }

// Its lands are a range of `parts`, with the narrowest first.
pub data Sum { first: Size, limit: Size, heap: Size }

pub fn Sum.land_count(self) -> Int { @limit - @first }

pub data Sums { strings: List<u8> = [], parts: List<Part> = [], list: List<Sum> = [] }

pub fn Sums.string(self, part: Part) -> [u8] { @strings[part.start..part.end] }

pub fn Sums.lands(self, index: Int) -> List<[u8]> {
  @parts[@list[index].first..@list[index].limit].map(part => @string(part))
}

// Each sum has its own range of the parts.
pub spec fn Sums.is_in_order(self) -> Bool {
  (every sum in @list { sum.first <= sum.limit <= @parts.size }) and every j in 0..@list.size {
    every i in 0..j { @list[i].limit <= @list[j].first }
  }
}

pub spec fn Sums.land(self, at: Int) -> [u8] {
  if @parts.get(at) is some(part) and part.start <= part.end <= @strings.size {
    @strings[part.start..part.end]
  } else {
    []
  }
}

spec fn Sums.land_values(self, values: Values) -> List<u64> {
  range_list(0, @parts.size).map(at => values.of(@land(at)))
}

// The player to move loses a sum if its value is 0.
pub spec fn Sums.value(self, index: Int, values: Values) -> u64 {
  sum = @list.get(index) else return 0
  u64(sum.heap) ^ xor_of(@land_values(values), sum.first, sum.limit)
}

pub spec fn Sums.has_lost(self, values: Values) -> Bool {
  any i in 0..@list.size { @value(i, values) == 0 }
}

// Takes a land out of a sum, and puts its Sprague-Grundy value in its place.
pub fn Sums.replace_with_value(edit self, index: Int, part: Int, value: Size) {
  claim @list.size == old @list.size and 0 <= index < @list.size
  claim @list[index].limit == (old @list)[index].limit
    and @list[index].first == (old @list)[index].first + 1
  claim if (old self).is_in_order() and (old @list)[index].first <= part < @list[index].limit {
    @is_in_order() and every values: Values {
      if values.of((old self).land(part)) == value {
        every i in 0..@list.size { @value(i, values) == (old self).value(i, values) }
      }
    }
  }

  edit sum = @list[index]
  @parts[sum.first..part + 1].rotate_right(1)
  sum.first += 1
  sum.heap ^= value
  spec was = (old @list)[index]
  prove every at in 0..@parts.size {
    @land(at) == (old self).land(
      if at < was.first or at > part { at } else if at == was.first { part } else { at - 1 }
    )
  }

  prove every values: Values {
    if was.first <= part < was.limit <= @parts.size and values.of((old self).land(part)) == value {
      @value(index, values) == (old self).value(index, values)
    }
  } by {
    xor_into_heap(
      u64(was.heap),
      (old self).land_values(values),
      was.first,
      was.limit,
      part,
      @land_values(values),
    )
  }
}

// Fills one Sums at a time. `by_hash` finds the sum that a new position might repeat.
pub type Collector {
  ending: Ending,
  simplifier: Simplifier,
  canonizer: Canonizer,
  by_hash: Map<u64, Size>,
  is_counted: List<Bool> = [],
}

pub fn Collector.new(ending: Ending, purpose: Purpose) -> Collector {
  Collector {
    ending,
    simplifier: Simplifier.new(),
    canonizer: Canonizer.new(purpose),
    by_hash: Map(),
  }
}

pub fn Collector.start(edit self, edit sums: Sums) {
  @by_hash.clear()
  sums.strings.clear()
  sums.parts.clear()
  sums.list.clear()
}

// Adds a position beside a heap, unless that's the same as an earlier sum. Returns whether it did.
pub fn Collector.add(edit self, edit sums: Sums, position: Position, heap: Size) -> ignorable Bool {
  // A position is never dropped for its hash alone. All its lands are compared with a listed sum's.
  spec start_of_lands = old sums.parts.size
  claim result or Sums.are_equal returned true
  claim before Sums.are_equal(held, listed, added) {
    held.list.has(listed) and added == Sum { first: start_of_lands, limit: held.parts.size, heap }
  }

  first = sums.parts.size
  strings_size = sums.strings.size
  @simplifier.each_land(position, land => {
    start = sums.strings.size
    @canonizer.add_string(land, edit sums.strings)
    sums.parts.push(Part {
      start,
      end: sums.strings.size,
      breadth: breadth(land),
      free: free_connections(land, edit @is_counted),
    })
  })

  sums.sort_and_cancel(first, @ending)
  var hash = u64(heap)
  for part in sums.parts[first..] { hash +%= hash_bytes(sums.string(part)) }

  sum = Sum { first, limit: sums.parts.size, heap }
  earlier = @by_hash.get_or_insert(hash, sums.list.size)
  if earlier < sums.list.size and sums.are_equal(sums.list[earlier], sum) {
    sums.parts.truncate(first)
    sums.strings.truncate(strings_size)
    return false
  }

  sums.list.push(sum)
  true
}

// Returns the strings of a position's `Packed` line, one for each land that doesn't cancel out.
pub fn packed_lands(position: Position, ending: Ending) -> List<List<u8>> {
  var sums = Sums {}, collector = Collector.new(ending, :packed_line)
  collector.add(edit sums, position, 0)
  sums.lands(0).map(land => land.list())
}

// Sorts the parts from `first` on. In normal play two equal lands cancel out, since a value XORed
// with itself is 0.
fn Sums.sort_and_cancel(edit self, first: Size, ending: Ending) {
  // In misère play, every land stays.
  claim if ending == :misere { is_permutation(@parts, old @parts) }

  if @parts.size - first < 2 { return }
  @parts[first..].sort_by(part => (part.breadth, @strings[part.start..part.end]))
  if ending == :misere { return }
  var kept = first
  for at in first..@parts.size {
    if kept > first and @string(@parts[kept - 1]) == @string(@parts[at]) {
      kept -= 1
    } else {
      @parts[kept] = @parts[at]
      kept += 1
    }
  }

  @parts.truncate(kept)
}

fn Sums.are_equal(self, a: Sum, b: Sum) -> Bool {
  claim if result {
    a.heap == b.heap
      and a.limit - a.first == b.limit - b.first
      and every offset in 0..a.limit - a.first {
        @land(a.first + offset) == @land(b.first + offset)
      }
  }

  if a.heap != b.heap or a.land_count() != b.land_count() { return false }
  for offset in 0..a.land_count() {
    if @string(@parts[a.first + offset]) != @string(@parts[b.first + offset]) { return false }
  }

  true
}

fn breadth(land: Position) -> Size {
  var total = 0
  for region in 0..land.region_count() {
    places = land.region(region).size
    total += places * places
  }

  total
}

fn free_connections(land: Position, edit is_counted: List<Bool>) -> Size {
  refill(edit is_counted, land.free.size, false)
  var total = 0
  for dot in land.places {
    if not replace(edit is_counted[dot], true) { total += land.free[dot] }
  }

  total
}
