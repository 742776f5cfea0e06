// Describes a land to the network, as a list of features for each region and for the whole. Each
// feature is a row of the network's weights, so changing any of them calls for training it again.
import ./cells { Cell, Dot, Dots, dot_of, ends_boundary, free_of, only }

// What a place's dot is like.
//
//   0         one free connection and no other place
//   1         a pendant
//   2 to 5    that many free connections or more, and no other place
//   6 to 8    1 to 3 free connections or more, and other places on this boundary
//   9 to 12   one free connection, and another region that has 2 to 5 or more
//   13, 14    2 or 3 free connections or more, and another region
type Role = Int where 0 <= it < roles

const roles = 15
const role_pairs = roles * (roles + 1) / 2

// The first row of each family of features. These describe a boundary, or a part of one.
const lone_dot = 0
const boundary_size = lone_dot + roles
const boundary_free = boundary_size + 16
const neighbors = boundary_free + 20
const same_regions = neighbors + 3 * role_pairs
const loop_sides = same_regions + 3

// These describe a region.
const lone_twos = loop_sides + 36
const lone_threes = lone_twos + 12
const region_free = lone_threes + 12
const boundary_count = region_free + 40

// And these the whole land.
const land_free = boundary_count + 8
const region_count = land_free + 49
const pendant_count = region_count + 12
pub const count = pendant_count + 8

// Region r has the rows up to ends[r], and the whole land has those after the last region's.
// `links` has a pair of regions for each dot that they share. `parity` is that of the land's free
// connections, which the network's values are relative to.
pub data Features {
  rows: List<u16> = [],
  ends: List<u16> = [],
  links: List<(u8, u8)> = [],
  parity: u8 = 0,
}

// Scratch space. `homes` has each dot's set of regions, and `free` each region's free connections.
pub type Describer {
  pub readonly features: Features = Features {},
  homes: [u64; 64] = [0; 64],
  free: [Size; 64] = [0; 64],
  repeated: Dots = 0,
  last_place: [Size; 64] = [0; 64],
}

pub fn Describer.new() -> Describer { Describer {} }

pub simd fn Describer.describe(edit self, land: [Cell]) {
  @features.rows.clear()
  @features.ends.clear()
  @features.links.clear()
  (free, pendants) = @survey(land)

  var start = 0
  while start < land.size {
    start = @add_region(land, start, @features.ends.size)
    @features.ends.push(u16(@features.rows.size))
  }

  @add(land_free + min(free, 48))
  @add(region_count + min(@features.ends.size, 11))
  @add(pendant_count + min(pendants, 7))
  @features.parity = u8((free + pendants) % 2)
}

inline fn Describer.add(edit self, row: Int) { @features.rows.push(u16(row)) }

// Returns the land's free connections, and how many pendants it has.
inline fn Describer.survey(edit self, land: [Cell]) -> (Int, Int) {
  var seen: Dots = 0, in_region: Dots = 0, repeated: Dots = 0, pendants: Dots = 0
  var region = 0, free = 0, total = 0
  for cell in land {
    dot = dot_of(cell)
    is_new = seen & only(dot) == 0
    is_new_here = in_region & only(dot) == 0
    homes = if is_new { 0 } else { @homes[dot] }
    if is_new_here and not is_new {
      @features.links.push((u8(homes.bit_width() - 1), u8(region)))
    }

    @homes[dot] = homes | only(region)
    total += if is_new { Int(free_of(cell)) } else { 0 }
    free += if is_new_here { Int(free_of(cell)) } else { 0 }
    @free[region] = free
    repeated |= in_region & only(dot)
    pendants |= u64(cell & cells.pendant != 0) << dot
    seen |= only(dot)

    is_last = cell & cells.ends_region != 0
    in_region = if is_last { 0 } else { in_region | only(dot) }
    free = if is_last { 0 } else { free }
    region += Int(is_last)
  }

  @repeated = repeated
  (total, pendants.count_ones())
}

inline fn Describer.role(self, cell: Cell, region: Dot) -> Role {
  free = Int(free_of(cell))
  others = @homes[dot_of(cell)] & ~only(region)
  beyond = @free[(others | only(63)).trailing_zeros()]
  if_shared = if free == 1 { 7 + min(beyond, 5) } else { 11 + min(free, 3) }
  if_single = if free == 1 { 0 } else { min(free, 5) }
  if_unshared = if @repeated & only(dot_of(cell)) != 0 { 5 + min(free, 3) } else { if_single }
  plain = if others != 0 { if_shared } else { if_unshared }
  if cell & cells.pendant != 0 { 1 } else { plain }
}

// Returns the start of the next region.
inline fn Describer.add_region(edit self, land: [Cell], first: Size, region: Dot) -> Size {
  var start = Int(first), twos = 0, threes = 0, boundaries = 0
  loop {
    if land[start] & ends_boundary == 0 {
      end = cells.boundary_end(land, start)
      @add_boundary(land[start..end], region)
      (start, boundaries) = (end, boundaries + 1)
    } else {
      role = @role(land[start], region)
      twos += Int(role == 2)
      threes += Int(role == 3)
      if role != 2 and role != 3 { @add(lone_dot + role) }
      start += 1
    }

    if land[start - 1] & cells.ends_region != 0 { break }
  }

  // Six more untouched dots seldom change a value, so large counts go round, and leave a tally.
  @add(lone_twos + cycled(twos, 12, 6))
  @add(lone_threes + cycled(threes, 12, 6))
  for _ in 1..twos / 6 { @add(lone_dot + 2) }
  for _ in 1..threes / 6 { @add(lone_dot + 3) }
  @add(region_free + cycled(@free[region], 40, 18))
  @add(boundary_count + min(boundaries, 7))
  start
}

// Numbers from `limit` on repeat the last few before it.
inline fn cycled(number: Int, limit: Int, period: Int) -> Int {
  if number < limit { number } else { limit - period + (number - limit) % period }
}

inline fn Describer.add_boundary(edit self, boundary: [Cell], region: Dot) {
  length = min(boundary.size, 4) - 2
  var previous = boundary[boundary.size - 1], previous_role = @role(previous, region)
  var seen: Dots = 0, free = 0
  for at, cell in boundary {
    dot = dot_of(cell)
    role = @role(cell, region)
    if at == 0 or boundary.size > 2 {
      high = max(role, previous_role)
      @add(neighbors + length * role_pairs + high * (high + 1) / 2 + min(role, previous_role))
      homes = @homes[dot]
      if (homes == @homes[dot_of(previous)]) & (homes != only(region)) {
        @add(same_regions + length)
      }
    }

    if seen & only(dot) == 0 {
      free += Int(free_of(cell))
    } else {
      inside = at - @last_place[dot] - 1
      outside = boundary.size - 2 - inside
      @add(
        loop_sides
          + 6 * (min(inside, outside).clamp(1, 6) - 1)
          + max(inside, outside).clamp(1, 6)
          - 1
      )
    }

    seen |= only(dot)
    @last_place[dot] = at
    (previous, previous_role) = (cell, role)
  }

  @add(boundary_size + min(boundary.size, 15))
  @add(boundary_free + min(free, 19))
}
