// The format as a list of bits, and what's known partway through reading it.
part of packing

// `names` has the dots in the order that they were written as new.
spec data Progress { open: List<Size>, names: List<Size> }

spec fn progress(places: [Size], done: Int) -> Progress {
  opaque
  if not (0 < done <= places.size) { return Progress { open: [], names: [] } }
  before = progress(places, done - 1)
  dot = places[done - 1]
  has_more = places[done..].has(dot)
  match before.open.find(dot) {
    some(index) => if has_more {
      before
    } else {
      Progress { ..before, open: before.open.swap_removed(index) }
    }
    none => Progress {
      open: if has_more { before.open + [dot] } else { before.open },
      names: before.names + [dot],
    }
  }
}

// A dot stays open until its last place, so none is written as new twice.
proof fn names_are_distinct(places: [Size], done: Int) {
  require 0 <= done <= places.size

  spec now = progress(places, done)
  claim now.names.all_distinct(dot => dot)
  claim every at in done..places.size {
    if now.names.has(places[at]) { now.open.has(places[at]) }
  }

  if done > 0 { names_are_distinct(places, done - 1) }
}

spec fn place_bits(land: Position, at: Int) -> List<Bool> {
  opaque
  dot = land.places.get(at) else return []
  open = progress(land.places, at).open
  has_more = land.places[at + 1..].has(dot)
  match open.find(dot) {
    some(index) => [true] + bits_of(u64.wrap(index), width_for(open.size)) + [has_more]
    none => (if open.is_empty() { [] } else { [false] })
      + count_bits(land.free.get(dot) else 0)
      + [has_more]
  }
}

spec fn width_for(choices: Int) -> Int { u64.wrap(choices - 1).bit_width() }

spec fn places_bits(land: Position, from: Int, to: Int) -> List<Bool> {
  opaque

  decreases to - from

  if from >= to { [] } else { places_bits(land, from, to - 1) + place_bits(land, to - 1) }
}

spec fn boundary_bits(land: Position, boundary: Int) -> List<Bool> {
  from = land.boundary_starts.get(boundary) else return []
  to = land.boundary_starts.get(boundary + 1) else return []
  count_bits(to - from) + places_bits(land, from, to)
}

spec fn boundaries_bits(land: Position, from: Int, to: Int) -> List<Bool> {
  opaque

  decreases to - from

  if from >= to {
    []
  } else {
    boundaries_bits(land, from, to - 1) + boundary_bits(land, to - 1)
  }
}

spec fn region_bits(land: Position, region: Int) -> List<Bool> {
  from = land.region_starts.get(region) else return []
  to = land.region_starts.get(region + 1) else return []
  count_bits(to - from) + boundaries_bits(land, from, to)
}

spec fn regions_bits(land: Position, to: Int) -> List<Bool> {
  opaque
  if to <= 0 { [] } else { regions_bits(land, to - 1) + region_bits(land, to - 1) }
}

spec fn land_bits(land: Position) -> List<Bool> {
  count_bits(land.region_starts.size - 1) + regions_bits(land, land.region_starts.size - 1)
}

// Whether a packer has written the first few places of this land.
spec fn Packer.is_at(self, land: Position, done: Int) -> Bool {
  0 <= done <= land.places.size
    and @open == progress(land.places, done).open
    and every dot, count in @to_come { count == land.places[done..].count(each => each == dot) }
}

// Whether `land` and `open` are what's been read so far of the source's string.
spec fn is_read_from(land: Position, open: [Size], source: Position) -> Bool {
  now = progress(source.places, land.places.size)
  are_renamed(land, source, now.names)
    and open.size == now.open.size
    and every i, dot in open { now.names.get(dot) == now.open[i] }
}

spec fn is_between_boundaries(land: Position, open: [Size], source: Position) -> Bool {
  source.is_tidy()
    and is_read_from(land, open, source)
    and land.boundary_starts.last() == land.places.size
    and land.boundary_starts.is_prefix_of(source.boundary_starts)
    and land.region_starts.is_prefix_of(source.region_starts)
}

spec fn is_between_regions(land: Position, open: [Size], source: Position) -> Bool {
  is_between_boundaries(land, open, source)
    and land.region_starts.last() is some(last)
    and last == land.boundary_starts.size - 1
}

spec fn is_place_next(reader: Reader, open: [Size], land: Position, source: Position) -> Bool {
  source.is_tidy()
    and is_read_from(land, open, source)
    and land.places.size < source.places.size
    and place_bits(source, land.places.size).is_prefix_of(reader.rest())
}

spec fn is_boundary_next(reader: Reader, open: [Size], land: Position, source: Position) -> Bool {
  is_between_boundaries(land, open, source)
    and land.boundary_starts.size < source.boundary_starts.size
    and boundary_bits(source, land.boundary_starts.size - 1).is_prefix_of(reader.rest())
}

spec fn is_region_next(reader: Reader, open: [Size], land: Position, source: Position) -> Bool {
  is_between_regions(land, open, source)
    and land.region_starts.size < source.region_starts.size
    and region_bits(source, land.region_starts.size - 1).is_prefix_of(reader.rest())
}

// The bits of the next place, boundary or region come after those of the ones before it.
proof fn next_place(land: Position, from: Int, at: Int, to: Int) {
  require from <= at < to
  claim (places_bits(land, from, at) + place_bits(land, at)).is_prefix_of(
    places_bits(land, from, to)
  )
  decreases to - at

  if at + 1 < to { next_place(land, from, at, to - 1) }
}

proof fn next_boundary(land: Position, from: Int, at: Int, to: Int) {
  require from <= at < to
  claim (boundaries_bits(land, from, at) + boundary_bits(land, at)).is_prefix_of(
    boundaries_bits(land, from, to)
  )
  decreases to - at

  if at + 1 < to { next_boundary(land, from, at, to - 1) }
}

proof fn next_region(land: Position, at: Int, to: Int) {
  require 0 <= at < to
  claim (regions_bits(land, at) + region_bits(land, at)).is_prefix_of(regions_bits(land, to))
  decreases to - at

  if at + 1 < to { next_region(land, at, to - 1) }
}
