// Hashes a land, and tells its dots apart by their surroundings. Neither depends on how the land
// happens to be written. Lands that differ only in distant details can hash alike, so a hash never
// decides an answer.
//
// This runs for every move, so it's three flat loops with no branches.
import /src/hashing { mix }
import ./cells { Cell, Dot, dot_of, kind_of }

const looks: List<u64> = List.filled_by(256, kind => mix(mix(u64(kind))) | 1)

// A dot's color comes from its neighbors and its regions. `following` has the cell that comes after
// each one on its boundary.
pub type Coloring {
  pub readonly colors: [u64; 64] = [0; 64],
  pub readonly region_hashes: [u64; 256] = [0; 256],
  following: [Cell; 256] = [0; 256],
}

pub fn Coloring.new() -> Coloring { Coloring {} }

pub inline fn Coloring.hash(edit self, land: [Cell]) -> u32 {
  require 1 <= land.size <= 256

  @look_at_regions(land)
  @color_dots(land)
  u32.wrap(@hash_regions(land))
}

// Returns a word of ones if the cell lacks this flag, and of zeros if it has it.
inline fn unless(cell: Cell, flag: Cell) -> u64 { u64(cell & flag != 0) -% 1 }

inline fn Coloring.look_at_regions(edit self, land: [Cell]) {
  require 1 <= land.size <= 256

  var first = 0, region: u8 = 0, look = u64(1)
  for at, cell in land {
    is_last = cell & cells.ends_boundary != 0
    @following[at] = land[if is_last { first } else { at + 1 }]
    first = if is_last { at + 1 } else { first }
    @colors[dot_of(cell)] = 0
    look +%= looks[kind_of(cell)] <<% 1
    @region_hashes[region] = look
    region +%= u8(cell & cells.ends_region != 0)
    look = (look & unless(cell, cells.ends_region)) | 1
  }
}

inline fn Coloring.color_dots(edit self, land: [Cell]) {
  require land.size <= 256

  var region: u8 = 0
  for at, cell in land {
    next = @following[at]
    (own, other) = (looks[kind_of(cell)], looks[kind_of(next)])
    side = mix((own *% other) +% @region_hashes[region])
    @colors[dot_of(cell)] +%= side +% own
    @colors[dot_of(next)] +%= side +% other
    region +%= u8(cell & cells.ends_region != 0)
  }
}

inline fn Coloring.hash_regions(edit self, land: [Cell]) -> u64 {
  require land.size <= 256

  var region: u8 = 0, in_boundary = u64(0), in_region = u64(0), total = u64(0)
  for at, cell in land {
    (own, other) = (@colors[dot_of(cell)], @colors[dot_of(@following[at])])
    in_boundary +%= own.mul_high(other)
    in_region +%= mix(in_boundary) & ~unless(cell, cells.ends_boundary)
    total +%= mix(in_region) & ~unless(cell, cells.ends_region)
    @region_hashes[region] = in_region
    region +%= u8(cell & cells.ends_region != 0)
    in_boundary &= unless(cell, cells.ends_boundary)
    in_region &= unless(cell, cells.ends_region)
  }

  total
}
