// A land as the quick search holds it: one 16-bit cell for each place, boundary after boundary and
// region after region. It has at most 64 dots, so a set of them is one word.
//
//   bits 0 to 5    the dot
//   bit 6          set on the last place of a boundary
//   bit 7          set on the last place of a region
//   bits 8 to 13   the dot's free connections
//   bit 14         set if the dot is a pendant
//   bit 15         set if the dot is shared, which means that it's in another region too
//
// A pendant has one free connection, and stands for a dot that also leads to a dead end with one
// more. So using it up where it stands is a move.
import /src/position { Position }

pub type Cell = u16
pub type Dot = Int where 0 <= it < 64
pub type Dots = u64

pub const ends_boundary: Cell = 1 << 6
pub const ends_region: Cell = 1 << 7
pub const pendant: Cell = 1 << 14
pub const shared: Cell = 1 << 15

pub const max_free = 63

// A move adds at most a dot, a region and four places, and the result still has to fit.
pub const max_dots = 63
pub const max_regions = 63
pub const max_places = 250

// The failure for a land that's beyond those limits. The plain search takes over from there.
pub data TooLarge {}

pub inline fn dot_of(cell: Cell) -> Dot { Int(cell & 63) }
pub inline fn free_of(cell: Cell) -> u8 { u8((cell >> 8) & 63) }

// All that a cell says about its dot, apart from which dot it is.
pub inline fn traits_of(cell: Cell) -> u8 { u8(cell >> 8) }

pub inline fn only(dot: Dot) -> Dots { u64(1) << dot }

// Calls visit with the number of each bit that's set.
pub inline fn each_bit<E>(bits: u64, visit: fn(Dot) fails E) {
  var left = bits
  while left != 0 {
    visit(left.trailing_zeros())
    left &= left - 1
  }
}

// Returns the index after the boundary that starts at `start`.
pub inline fn boundary_end(land: [Cell], start: Size) -> Size {
  var at = start
  while land[at] & ends_boundary == 0 { at += 1 }
  at + 1
}

// The land's dots have to be numbered from 0 with no gaps, as they are once it's unpacked.
pub fn of_land(land: Position) -> List<Cell> {
  if land.free.size > max_dots or land.free.any(free => free > max_free) { fail TooLarge {} }
  var cells = List<Cell>()
  for region in 0..land.region_count() {
    for boundary in land.first_boundary(region)..land.boundary_limit(region) {
      for dot in land.boundary(boundary) { cells.push(u16(dot | (land.free[dot] << 8))) }
      cells[cells.size - 1] |= ends_boundary
    }

    cells[cells.size - 1] |= ends_region
  }

  cells
}
