// Tells which of a region's boundaries are interchangeable.
//
// A boundary's branch is itself and all the regions that lie behind it. Since curves don't cross,
// no two branches of a region meet. So two that have the same shape could change places, and leave
// the position as it was.
import ./position { Position }
import ./sums { Collector, Sums }

pub type Shape = List<List<u8>>

// Returns the strings that the position would have if the rest of the region held only a marker.
// `boundary` has the dot at each of its places.
pub fn shape(position: Position, region: Int, boundary: [Size]) -> Shape {
  // No real dot has so many free connections, and the three tell a boundary from its mirror image.
  var marked = Position { free: position.free }
  marked.free.extend([1 << 32, 2 << 32, 3 << 32])
  marked.add_boundary([position.free.size, position.free.size + 1, position.free.size + 2])
  marked.add_boundary(boundary)
  marked.end_region()
  for other in 0..position.region_count() {
    if other != region { marked.add_region(position, other) }
  }

  var sums = Sums {}, collector = Collector.new()
  collector.add(edit sums, marked, 0)
  sums.lands(0).map(land => land.list())
}
