// Writes a land's cells out in a canonical order, and numbers its dots as they come.
//
// As in ../arranging.stet, each choice goes first by the dots that are already written, and then by
// color. But here a tie goes to the first candidate. Nearly every tie is a symmetry, and any other
// gives the land a second string, which costs one more visit.
import /src/hashing { mix }
import ./cells { Cell, Dot, dot_of, each_bit, ends_boundary, ends_region, only }
import ./coloring { Coloring }

// Where to start a boundary, and a hash of the walk from there.
data Walk { at: Size = 0, hash: u64 = u64.max_value() }

// `walks` has the best one forward, and then the best one backward.
data Boundary { start: Size = 0, size: Size = 0, walks: [Walk; 2] = [Walk {}; 2] }

// A dot's rank is its new number once it's written, and until then a color that's higher than any.
const unwritten: u64 = 1 << 63

// Scratch space. `written` has the old number of each dot that has a new one, and `homes` has each
// dot's set of regions. `clock` counts the steps of all walks, and `last_met` has the step at which
// a forward and a backward walk last met each group of dots.
pub type Orderer {
  coloring: Coloring,
  ranks: [u64; 64] = [0; 64],
  written: [u8; 64] = [0; 64],
  dot_count: Size = 0,
  homes: [u64; 64] = [0; 64],
  clock: Size = 0,
  last_met: [[Size; 128]; 2] = [[0; 128]; 2],
  region_starts: [Size; 65] = [0; 65],
  region_hashes: [u64; 64] = [0; 64],
  boundaries: [Boundary; 64] = [Boundary {}; 64],
  cells: [Cell; 256] = [0; 256],
  size: Size = 0,
}

pub fn Orderer.new() -> Orderer { Orderer { coloring: Coloring.new() } }

pub simd fn Orderer.put_in_order(edit self, edit land: [Cell]) {
  @coloring.color(land)
  var left = @find_regions(land), candidates = left, exit = 0
  (@dot_count, @size) = (0, 0)
  loop {
    var best = Dot(candidates.trailing_zeros())
    each_bit(candidates & (candidates - 1), region => {
      is_better = if @region_hashes[region] == @region_hashes[best] {
        @hash_ranks(land, region) > @hash_ranks(land, best)
      } else {
        @region_hashes[region] > @region_hashes[best]
      }

      if is_better { best = region }
    })

    @add_region(land, best)
    left &= ~only(best)
    if left == 0 { break }

    // The next region is one that the earliest dot leads to.
    loop {
      candidates = left & @homes[@written[exit]]
      if candidates != 0 { break }
      exit += 1
    }
  }

  land.copy_from(@cells[..land.size])
}

// Returns the set of the land's regions. A larger region gets a higher hash, so that it goes first,
// since its order settles the most ties.
inline fn Orderer.find_regions(edit self, land: [Cell]) -> u64 {
  var count = 0, hash = u64(0)
  @homes.fill(0)
  for at, cell in land {
    @ranks[dot_of(cell)] = @coloring.colors[dot_of(cell)] | unwritten
    @homes[dot_of(cell)] |= only(count)
    @region_starts[count + 1] = at + 1
    hash +%= (1 << 56) + (mix(@coloring.colors[dot_of(cell)]) >> 16)
    @region_hashes[count] = hash
    count += Int(cell & ends_region != 0)
    hash = if cell & ends_region != 0 { 0 } else { hash }
  }

  u64.max_value() >> (64 - count)
}

fn Orderer.hash_ranks(self, land: [Cell], region: Dot) -> u64 {
  var hash = u64(0)
  for cell in land[@region_starts[region]..@region_starts[region + 1]] {
    hash +%= mix(@ranks[dot_of(cell)])
  }

  hash
}

inline fn Orderer.add_region(edit self, land: [Cell], region: Dot) {
  var count = 0, start = @region_starts[region], forward = u64(0), backward = u64(0)
  while start < @region_starts[region + 1] {
    end = cells.boundary_end(land, start)
    walks = @best_walks(land[start..end], region)
    @boundaries[count] = Boundary { start, size: end - start, walks }
    forward +%= walks[0].hash
    backward +%= walks[1].hash
    (start, count) = (end, count + 1)
  }

  way = Int(backward < forward)
  for sorted in 1..count {
    boundary = @boundaries[sorted]
    var at = sorted
    while at > 0 and @boundaries[at - 1].walks[way].hash > boundary.walks[way].hash {
      @boundaries[at] = @boundaries[at - 1]
      at -= 1
    }

    @boundaries[at] = boundary
  }

  for index in 0..count {
    Boundary { start: first, size, walks } = @boundaries[index]
    @add_boundary(land[first..first + size], walks[way].at, is_reversed: way == 1)
  }

  @cells[@size - 1] |= ends_region
}

// A walk starts at a dot of the lowest rank.
inline fn Orderer.best_walks(edit self, boundary: [Cell], region: Dot) -> [Walk; 2] {
  var lowest = @ranks[dot_of(boundary[0])]
  if boundary.size == 1 { return [Walk { at: 0, hash: lowest }; 2] }
  if boundary.size == 2 {
    other = @ranks[dot_of(boundary[1])]
    is_one_group = @homes[dot_of(boundary[0])] == @homes[dot_of(boundary[1])]
    hash = mix(mix(min(lowest, other)) +% max(lowest, other) +% u64(is_one_group))
    return [Walk { at: Int(other < lowest), hash }; 2]
  }

  for cell in boundary { lowest = min(lowest, @ranks[dot_of(cell)]) }

  var walks = [Walk {}; 2]
  for at, cell in boundary {
    if @ranks[dot_of(cell)] != lowest { continue }
    var ahead = at, behind = at, forward = u64(0), backward = u64(0)
    began = @clock
    for _ in 0..boundary.size {
      @clock += 1
      forward = mix(forward +% @meet(dot_of(boundary[ahead]), region, 0, began))
      backward = mix(backward +% @meet(dot_of(boundary[behind]), region, 1, began))
      ahead = if ahead + 1 == boundary.size { 0 } else { ahead + 1 }
      behind = (if behind == 0 { boundary.size } else { behind }) - 1
    }

    if forward <= walks[0].hash { walks[0] = Walk { at, hash: forward } }
    if backward <= walks[1].hash { walks[1] = Walk { at, hash: backward } }
  }

  walks
}

// Describes a step of a walk by the dot's rank, and when the walk last met its group. Dots that
// lead to the same other region are a group, and any other dot is one by itself.
inline fn Orderer.meet(edit self, dot: Dot, region: Dot, way: Int, began: Size) -> u64 {
  others = @homes[dot] & ~only(region)
  group = if others.count_ones() == 1 { others.trailing_zeros() } else { 64 + dot }
  last = replace(edit @last_met[way][group], @clock)
  @ranks[dot] +% (u64(max(last - began, 0)) <<% 8)
}

inline fn Orderer.add_boundary(edit self, boundary: [Cell], start: Size, is_reversed: Bool) {
  step = if is_reversed { boundary.size - 1 } else { 1 }
  var at = Int(start), size = @size, count = @dot_count
  for _ in 0..boundary.size {
    dot = dot_of(boundary[at])
    number = min(@ranks[dot], u64(count))
    @ranks[dot] = number
    @written[Int(number)] = u8(dot)
    count += Int(number == u64(count))
    @cells[size] = (boundary[at] & 0xff00) | u16(number)
    size += 1
    at += step
    at -= if at >= boundary.size { boundary.size } else { 0 }
  }

  @cells[size - 1] |= ends_boundary
  (@size, @dot_count) = (size, count)
}
