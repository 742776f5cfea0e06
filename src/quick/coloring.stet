// Hashes a land, and tells its dots apart by their surroundings. Neither depends on how the land
// happens to be written. Lands that differ only in distant details can hash alike, so a hash never
// decides an answer.
//
// This runs for every move, so it's three flat loops with no branches.
import /src/hashing { mix }
import ./cells { Cell, dot_of, traits_of }

const looks: List<u64> = List.filled_by(256, traits => mix(mix(u64(traits))) | 1)

// A dot's color comes from its neighbors and its regions. `following` has the cell that comes after
// each one on its boundary.
pub type Coloring {
  pub readonly colors: [u64; 64] = [0; 64],
  region_looks: [u64; 256] = [0; 256],
  following: [Cell; 256] = [0; 256],
}

pub fn Coloring.new() -> Coloring { Coloring {} }

pub inline fn Coloring.hash(edit self, land: [Cell]) -> u32 {
  require 1 <= land.size <= 255

  @color(land)
  var total = u64(0)
  for at, cell in land {
    total +%= @colors[dot_of(cell)].mul_high(@colors[dot_of(@following[at])])
  }

  u32.wrap(total >> 16)
}

pub inline fn Coloring.color(edit self, land: [Cell]) {
  require 1 <= land.size <= 255

  // A region's look adds up those of its places, and how far each is along its boundary.
  var first: u8 = 0, region: u8 = 0, look = u64(0)
  for at, cell in land {
    is_last = cell & cells.ends_boundary != 0
    @following[at] = land[if is_last { Int(first) } else { at + 1 }]
    @colors[dot_of(cell)] = looks[traits_of(cell)]
    look +%= looks[traits_of(cell)] +% u64.wrap(2 * (at - first))
    @region_looks[region] = look | 1
    first = if is_last { u8(at + 1) } else { first }
    region +%= u8(cell & cells.ends_region != 0)
    look = if cell & cells.ends_region != 0 { 0 } else { look }
  }

  region = 0
  for at, cell in land {
    next = @following[at]
    side = looks[traits_of(cell)] *% looks[traits_of(next)] *% @region_looks[region]
    @colors[dot_of(cell)] +%= side
    @colors[dot_of(next)] +%= side
    region +%= u8(cell & cells.ends_region != 0)
  }
}
