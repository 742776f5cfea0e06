// A position as the search sees it: regions of cyclic boundaries, and what each dot has left.
//
// Everything is in a few flat lists, so that a Position can be cleared and filled again for each of
// millions of moves without allocating.
import ./board { Board }

// `free` has each dot's free connections, and `places` has the dot at each place. Boundary b is the
// places from boundary_starts[b] up to boundary_starts[b + 1], and regions divide the boundaries in
// the same way. A dot is on at most one boundary of each region.
pub data Position {
  free: List<Size> = [],
  places: List<Size> = [],
  boundary_starts: List<Size> = [0],
  region_starts: List<Size> = [0],
}

// Whether there's a region, and every place is on a boundary and every boundary in a region, with
// none of those empty and no dot dead. A simplified land is like that.
pub fn Position.is_tidy(self) -> Bool {
  divides(@region_starts, @boundary_starts.size - 1)
    and divides(@boundary_starts, @places.size)
    and @places.all(dot => dot < @free.size and @free[dot] > 0)
}

fn divides(starts: [Size], total: Int) -> Bool {
  starts.size > 1
    and starts[0] == 0
    and starts[starts.size - 1] == total
    and starts.all(start => start <= total)
    and every i in 1..starts.size { starts[i - 1] < starts[i] }
}

pub fn Position.of_board(board: Board) -> Position {
  var position = Position { free: board.dots.map(dot => Size(dot.free())) }
  for region in 0..board.region_count {
    for boundary in board.boundaries(region) {
      for place in boundary { position.places.push(board.places[place].dot) }
      position.end_boundary()
    }

    position.end_region()
  }

  position
}

pub fn Position.region_count(self) -> Int { @region_starts.size - 1 }
pub fn Position.boundary_count(self) -> Int { @boundary_starts.size - 1 }

// A region has the boundaries from `first_boundary` up to `boundary_limit`.
pub fn Position.first_boundary(self, region: Int) -> Size { @region_starts[region] }
pub fn Position.boundary_limit(self, region: Int) -> Size { @region_starts[region + 1] }

// Returns the dot at each place of a boundary.
pub inline fn Position.boundary(self, index: Int) -> [Size] {
  @places[@boundary_starts[index]..@boundary_starts[index + 1]]
}

// Returns the dot at each place of a region.
pub inline fn Position.region(self, index: Int) -> [Size] {
  @places[@boundary_starts[@first_boundary(index)]..@boundary_starts[@boundary_limit(index)]]
}

// Makes a boundary of the places that were pushed since the last one.
pub inline fn Position.end_boundary(edit self) { @boundary_starts.push(@places.size) }

// Makes a region of the boundaries that were added since the last one.
pub inline fn Position.end_region(edit self) { @region_starts.push(@boundary_count()) }

pub inline fn Position.add_boundary(edit self, dots: [Size]) {
  for dot in dots { @places.push(dot) }
  @end_boundary()
}

pub fn Position.add_region(edit self, source: Position, region: Int) {
  for boundary in source.first_boundary(region)..source.boundary_limit(region) {
    @add_boundary(source.boundary(boundary))
  }

  @end_region()
}

// Removes all but the first few regions.
pub fn Position.keep_regions(edit self, count: Int) {
  @region_starts.truncate(count + 1)
  @boundary_starts.truncate(@region_starts[count] + 1)
  @places.truncate(@boundary_starts[@boundary_count()])
}

// Starts again with these dots and no regions.
pub fn Position.reset(edit self, free: [Size]) {
  @keep_regions(0)
  @free.clear()
  @free.extend(free)
}

// The home of a dot that's on no boundary, and of one that's on more than one.
const nowhere = -1
pub const several = -2

// Fills `homes` with the boundary that each dot is on.
pub fn Position.find_homes(self, edit homes: List<Int>) {
  refill(edit homes, @free.size, nowhere)
  for index in 0..@boundary_count() {
    for dot in @boundary(index) {
      homes[dot] = if homes[dot] == nowhere or homes[dot] == index { index } else { several }
    }
  }
}

// Refills a scratch list, keeping its memory.
pub inline fn refill<T: Plain>(edit list: List<T>, size: Int, value: T) {
  list.clear()
  list.grow_by(size, value)
}
