// Packs a simplified land into a few bits for each place.
//
//   land      the count of its regions, and then each
//   region    the count of its boundaries, and then each
//   boundary  the count of its places, and then each
//   place     a flag that's set if its dot is open. It's left out when no dot is
//             for an open dot, which of them it is, in as few bits as could tell them apart
//             for a new dot, the count of its free connections
//             a flag that's set if the dot has more places to come
//
// A dot is open between its first place and its last. Dots have no names in the string, so it
// doesn't depend on how they were numbered.
import ./bits { Reader, Writer }
import ./position { Position, refill }

// Scratch space. `to_come` counts each dot's places that haven't been written.
pub type Packer { writer: Writer, to_come: List<Int> = [], open: List<Size> = [] }

pub fn Packer.new() -> Packer { Packer { writer: Writer.new() } }

// Returns the string that `pack` made last.
pub fn Packer.packed(self) -> [u8] { @writer.written() }

pub fn Packer.pack(edit self, land: Position) {
  refill(edit @to_come, land.free.size, 0)
  for dot in land.places { @to_come[dot] += 1 }

  @writer.clear()
  @writer.put_count(land.region_count())
  for region in 0..land.region_count() {
    @writer.put_count(land.boundary_limit(region) - land.first_boundary(region))
    for boundary in land.first_boundary(region)..land.boundary_limit(region) {
      dots = land.boundary(boundary)
      @writer.put_count(dots.size)
      for dot in dots { @pack_place(dot, land.free[dot]) }
    }
  }

  @writer.pad()
}

inline fn Packer.pack_place(edit self, dot: Size, free: Size) {
  @to_come[dot] -= 1
  has_more = @to_come[dot] > 0
  found = @open.find(dot)
  if not @open.is_empty() { @writer.put_flag(found is not none) }
  if found is some(index) {
    @writer.put(index, index_width(@open.size))
    if not has_more { @open.swap_remove(index) }
  } else {
    @writer.put_count(free)
    if has_more { @open.push(dot) }
  }

  @writer.put_flag(has_more)
}

// Reads what `pack` wrote. The dots are numbered in the order of their first places.
pub fn unpack(packed: [u8]) -> Position {
  var reader = Reader.new(packed), land = Position {}, open = List<Size>()
  for _ in 0..reader.count() {
    for _ in 0..reader.count() {
      for _ in 0..reader.count() { unpack_place(edit reader, edit open, edit land) }
      land.end_boundary()
    }

    land.end_region()
  }

  land
}

fn unpack_place(edit reader: Reader, edit open: List<Size>, edit land: Position) {
  if not open.is_empty() and reader.flag() {
    index = reader.field(index_width(open.size))
    land.places.push(open[index])
    if not reader.flag() { open.swap_remove(index) }
  } else {
    dot = land.free.size
    land.places.push(dot)
    land.free.push(reader.count())
    if reader.flag() { open.push(dot) }
  }
}

fn index_width(choices: Size) -> Int { u64(choices - 1).bit_width() }
