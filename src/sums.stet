// A list of different positions, each held as a sum: its lands' canonical strings, and a Nim heap.
import ./canonical { Canonizer }
import ./hashing { hash_bytes }
import ./position { Position }
import ./simplify { Simplifier }

// A land. Its string is a range of `strings`, and `difficulty` guesses how hard it is to solve.
pub data Part { start: Size, end: Size, difficulty: Size }

// Its lands are a range of `parts`, with the easiest first.
pub data Sum { first: Size, limit: Size, heap: Size }

pub data Sums { strings: List<u8> = [], parts: List<Part> = [], list: List<Sum> = [] }

pub fn Sums.string(self, part: Part) -> [u8] { @strings[part.start..part.end] }

pub fn Sums.lands(self, index: Int) -> List<[u8]> {
  @parts[@list[index].first..@list[index].limit].map(part => @string(part))
}

// Takes a land out of a sum, and puts its Sprague-Grundy value in its place.
pub fn Sums.replace_with_value(edit self, index: Int, part: Int, value: Size) {
  edit sum = @list[index]
  @parts[sum.first..part + 1].rotate_right(1)
  sum.first += 1
  sum.heap ^= value
}

// Fills one Sums at a time. `by_hash` finds the sum that a new position might repeat.
pub type Collector { simplifier: Simplifier, canonizer: Canonizer, by_hash: Map<u64, Size> }

pub fn Collector.new() -> Collector {
  Collector { simplifier: Simplifier.new(), canonizer: Canonizer.new(), by_hash: Map() }
}

pub fn Collector.start(edit self, edit sums: Sums) {
  @by_hash.clear()
  sums.strings.clear()
  sums.parts.clear()
  sums.list.clear()
}

// Adds a position beside a heap, unless that's the same as an earlier sum. Returns whether it did.
pub fn Collector.add(edit self, edit sums: Sums, position: Position, heap: Size) -> ignorable Bool {
  first = sums.parts.size
  strings_size = sums.strings.size
  @simplifier.each_land(position, land => {
    start = sums.strings.size
    @canonizer.add_string(land, edit sums.strings)
    sums.parts.push(Part { start, end: sums.strings.size, difficulty: difficulty(land) })
  })

  sums.sort_and_cancel(first)
  var hash = u64(heap)
  for part in sums.parts[first..] { hash +%= hash_bytes(sums.string(part)) }

  sum = Sum { first, limit: sums.parts.size, heap }
  earlier = @by_hash.get_or_insert(hash, sums.list.size)
  if earlier < sums.list.size and sums.are_equal(sums.list[earlier], sum) {
    sums.parts.truncate(first)
    sums.strings.truncate(strings_size)
    return false
  }

  sums.list.push(sum)
  true
}

// Sorts the parts from `first` on. Two equal lands cancel out, since a value XORed with itself
// is 0.
fn Sums.sort_and_cancel(edit self, first: Size) {
  if @parts.size - first < 2 { return }
  @parts[first..].sort_by(part => (part.difficulty, @strings[part.start..part.end]))
  var kept = first
  for at in first..@parts.size {
    if kept > first and @string(@parts[kept - 1]) == @string(@parts[at]) {
      kept -= 1
    } else {
      @parts[kept] = @parts[at]
      kept += 1
    }
  }

  @parts.truncate(kept)
}

fn Sums.are_equal(self, a: Sum, b: Sum) -> Bool {
  if a.heap != b.heap or a.limit - a.first != b.limit - b.first { return false }
  for offset in 0..a.limit - a.first {
    if @string(@parts[a.first + offset]) != @string(@parts[b.first + offset]) { return false }
  }

  true
}

// Roughly, the number of moves that a land has.
fn difficulty(land: Position) -> Size {
  var total = 0
  for region in 0..land.region_count() {
    places = land.region(region).size
    total += places * places
  }

  total
}
