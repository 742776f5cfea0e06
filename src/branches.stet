// Tells which of a region's boundaries are interchangeable.
//
// A boundary's branch is itself and all the regions that lie behind it. Since curves don't cross,
// no two branches of a region meet. So two that have the same shape could change places, and leave
// the position as it was.
import ./canonical { Canonizer }
import ./position { Position }
import ./simplify { Simplifier }

// Where fewer of a region's boundaries share a dot, a search is quicker if it tries them all than
// if it looks behind them.
pub const many_shared = 6

pub type Shape = List<u8>

// Returns the canonical string of a branch, as a land in which the rest of the region holds only a
// marker. `boundary` has the dot at each of its places.
pub fn shape(position: Position, region: Int, boundary: [Size]) -> Shape {
  // No real dot has so many free connections, and the three tell a boundary from its mirror image.
  var marked = Position { free: position.free }
  marked.free.extend([1 << 32, 2 << 32, 3 << 32])
  marked.add_boundary([position.free.size, position.free.size + 1, position.free.size + 2])
  marked.add_boundary(boundary)
  marked.end_region()
  for other in 0..position.region_count() {
    if other != region { marked.add_region(position, other) }
  }

  // The marker's land comes first, and the other branches fall away from it.
  var simplifier = Simplifier.new(), canonizer = Canonizer.new(:search), string = List<u8>()
  simplifier.each_land(marked, land => {
    if string.is_empty() { canonizer.add_string(land, edit string) }
  })

  string
}
