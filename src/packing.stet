// Packs a simplified land into a few bits for each place.
//
//   land      the count of its regions, and then each
//   region    the count of its boundaries, and then each
//   boundary  the count of its places, and then each
//   place     a flag that's set if its dot is open. It's left out when no dot is
//             for an open dot, which of them it is, in as few bits as could tell them apart
//             for a new dot, the count of its free connections
//             a flag that's set if the dot has more places to come
//
// A dot is open between its first place and its last. Dots have no names in the string, so it
// doesn't depend on how they were numbered.
part proofs/packing

import ./bit_lists { bits_in, bits_of }
import ./bits { Reader, Writer, count_bits }
import ./position { Position, refill }

// Scratch space. `to_come` counts each dot's places that haven't been written.
pub type Packer { writer: Writer, to_come: List<Int> = [], open: List<Size> = [] }

pub fn Packer.new() -> Packer { Packer { writer: Writer.new() } }

// Returns the string that `pack` made last.
pub fn Packer.packed(self) -> [u8] { @writer.written() }

pub spec fn is_string_of(packed: [u8], land: Position) -> Bool {
  land.is_tidy() and land_bits(land).is_prefix_of(bits_in(packed))
}

pub fn Packer.pack(edit self, land: Position) {
  claim if land.is_tidy() { is_string_of(@packed(), land) }

  refill(edit @to_come, land.free.size, 0)
  for done, dot in land.places {
    invariant every other, count in @to_come {
      count == land.places[..done].count(each => each == other)
    }

    @to_come[dot] += 1
  }

  @open.clear()
  @writer.clear()
  @writer.put_count(land.region_count())
  for region in 0..land.region_count() {
    invariant if land.is_tidy() {
      @is_at(land, land.boundary_starts[land.region_starts[region]])
        and @writer.bits() == count_bits(land.region_count()) + regions_bits(land, region)
    }

    @pack_region(land, region)
  }

  @writer.pad()
}

inline fn Packer.pack_region(edit self, land: Position, region: Int) {
  require 0 <= region < land.region_starts.size - 1
  claim if land.is_tidy()
      and (old self).is_at(land, land.boundary_starts[land.region_starts[region]]) {
    @is_at(land, land.boundary_starts[land.region_starts[region + 1]])
      and @writer.bits() == (old @writer).bits() + region_bits(land, region)
  }

  (first, limit) = (land.first_boundary(region), land.boundary_limit(region))
  @writer.put_count(limit - first)
  for boundary in first..limit {
    invariant if land.is_tidy() and (old self).is_at(land, land.boundary_starts[first]) {
      @is_at(land, land.boundary_starts[boundary])
        and @writer.bits()
          == (old @writer).bits()
            + count_bits(limit - first)
            + boundaries_bits(land, first, boundary)
    }

    @pack_boundary(land, boundary)
  }
}

inline fn Packer.pack_boundary(edit self, land: Position, boundary: Int) {
  require 0 <= boundary < land.boundary_starts.size - 1
  claim if (old self).is_at(land, land.boundary_starts[boundary]) {
    @is_at(land, land.boundary_starts[boundary + 1])
      and @writer.bits() == (old @writer).bits() + boundary_bits(land, boundary)
  }

  (start, end) = (land.boundary_starts[boundary], land.boundary_starts[boundary + 1])
  @writer.put_count(end - start)
  for at in start..end {
    invariant if (old self).is_at(land, start) {
      @is_at(land, at)
        and @writer.bits()
          == (old @writer).bits() + count_bits(end - start) + places_bits(land, start, at)
    }

    @pack_place(land, at)
  }
}

inline fn Packer.pack_place(edit self, land: Position, at: Int) {
  claim if (old self).is_at(land, at) {
    @is_at(land, at + 1) and @writer.bits() == (old @writer).bits() + place_bits(land, at)
  } by {
    unfold place_bits(land, at)
    unfold progress(land.places, at + 1)
  }

  dot = land.places[at]
  @to_come[dot] -= 1
  has_more = @to_come[dot] > 0
  found = @open.find(dot)
  if not @open.is_empty() { @writer.put_flag(found is not none) }
  if found is some(index) {
    @writer.put(index, index_width(@open.size))
    if not has_more { @open.swap_remove(index) }
  } else {
    @writer.put_count(land.free[dot])
    if has_more { @open.push(dot) }
  }

  @writer.put_flag(has_more)
}

// Whether two lands are the same but for their dots' numbers. `names` has the second's number for
// each dot of the first.
pub spec fn is_renaming(land: Position, source: Position, names: [Size]) -> Bool {
  land.region_starts == source.region_starts
    and land.boundary_starts == source.boundary_starts
    and land.places.size == source.places.size
    and names.all_distinct(dot => dot)
    and are_renamed(land, source, names)
}

spec fn are_renamed(land: Position, source: Position, names: [Size]) -> Bool {
  land.free.size == names.size
    and land.places.size <= source.places.size
    and (every at, dot in land.places { names.get(dot) == source.places[at] })
    and every dot, name in names { source.free.get(name) == land.free[dot] }
}

// Reads what `pack` wrote. The dots are numbered in the order of their first places.
pub fn unpack(packed: [u8]) -> Position {
  // So two lands share a string only if they're the same game.
  claim every source: Position {
    if is_string_of(packed, source) {
      is_renaming(result, source, progress(source.places, source.places.size).names)
    }
  } by {
    names_are_distinct(source.places, source.places.size)
  }

  var reader = Reader.new(packed), land = Position {}, open = List<Size>()
  count = reader.count()
  for done in 0..count {
    invariant every source: Position {
      if is_string_of(packed, source) {
        count == source.region_starts.size - 1
          and land.region_starts.size == done + 1
          and is_between_regions(land, open, source)
          and bits_in(packed) == count_bits(count) + regions_bits(source, done) + reader.rest()
      }
    }

    prove every source: Position {
      if is_string_of(packed, source) { region_bits(source, done).is_prefix_of(reader.rest()) }
    } by {
      next_region(source, done, count)
    }

    unpack_region(edit reader, edit open, edit land)
  }

  land
}

fn unpack_region(edit reader: Reader, edit open: List<Size>, edit land: Position) {
  spec region = old land.region_starts.size - 1
  spec first = old land.boundary_starts.size - 1
  claim land.region_starts.size == region + 2
  claim every source: Position {
    if is_region_next(old reader, old open, old land, source) {
      is_between_regions(land, open, source)
        and reader.has_read(old reader, region_bits(source, region))
    }
  }

  count = reader.count()
  for done in 0..count {
    invariant land.region_starts == old land.region_starts
      and land.boundary_starts.size == first + done + 1
    invariant every source: Position {
      if is_region_next(old reader, old open, old land, source) {
        first + count == source.region_starts[region + 1]
          and is_between_boundaries(land, open, source)
          and reader.has_read(
            old reader,
            count_bits(count) + boundaries_bits(source, first, first + done),
          )
      }
    }

    prove every source: Position {
      if is_region_next(old reader, old open, old land, source) {
        is_boundary_next(reader, open, land, source)
      }
    } by {
      next_boundary(source, first, first + done, first + count)
    }

    unpack_boundary(edit reader, edit open, edit land)
  }

  land.end_region()
}

fn unpack_boundary(edit reader: Reader, edit open: List<Size>, edit land: Position) {
  spec boundary = old land.boundary_starts.size - 1
  spec start = old land.places.size
  claim land.region_starts == old land.region_starts and land.boundary_starts.size == boundary + 2
  claim every source: Position {
    if is_boundary_next(old reader, old open, old land, source) {
      is_between_boundaries(land, open, source)
        and reader.has_read(old reader, boundary_bits(source, boundary))
    }
  }

  count = reader.count()
  for done in 0..count {
    invariant land.places.size == start + done
    invariant every source: Position {
      if is_boundary_next(old reader, old open, old land, source) {
        start + count == source.boundary_starts[boundary + 1]
          and is_read_from(land, open, source)
          and reader.has_read(
            old reader,
            count_bits(count) + places_bits(source, start, start + done),
          )
      }
    }

    prove every source: Position {
      if is_boundary_next(old reader, old open, old land, source) {
        is_place_next(reader, open, land, source)
      }
    } by {
      next_place(source, start, start + done, start + count)
    }

    unpack_place(edit reader, edit open, edit land)
  }

  land.end_boundary()
}

fn unpack_place(edit reader: Reader, edit open: List<Size>, edit land: Position) {
  spec at = old land.places.size
  claim land.places.size == at + 1
  claim every source: Position {
    if is_place_next(old reader, old open, old land, source) {
      is_read_from(land, open, source) and reader.has_read(old reader, place_bits(source, at))
    }
  } by {
    unfold progress(source.places, at + 1)
  }

  if not open.is_empty() and reader.flag() {
    index = reader.field(index_width(open.size))
    land.places.push(open[index])
    if not reader.flag() { open.swap_remove(index) }
  } else {
    dot = land.free.size
    land.places.push(dot)
    land.free.push(reader.count())
    if reader.flag() { open.push(dot) }
  }
}

fn index_width(choices: Size) -> Int { u64(choices - 1).bit_width() }
