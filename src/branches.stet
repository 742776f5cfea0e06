// Tells which of a region's boundaries are interchangeable.
//
// A boundary's branch is itself and all the regions that lie behind it. Since curves don't cross,
// no two branches of a region meet. So two that have the same shape could change places, and leave
// the position as it was. Their boundaries are interchangeable, and are said to be of one *kind*.
//
// A curve need only start on one boundary of each kind. And it only matters how many of a kind it
// encloses, so n of them give n + 1 choices in place of 2^n. Missing a likeness costs only time,
// but seeing one that isn't there loses moves.
//
// The advice works on the board as it's drawn, and gets whole kinds from `kinds_in`. The searches
// (moves.stet and quick/splicing.stet) get lands in canonical order, where a kind is nearly always
// side by side, with its dots numbered alike. So each compares only neighbors, and finds *runs* of
// one kind. It compares boundaries that share no dot by itself, and asks here about the rest.
import ./board { Board }
import ./canonical { Canonizer }
import ./position { Position }
import ./rules { Capacity }
import ./simplify { Simplifier }

// Where fewer of a region's boundaries share a dot, a search is quicker if it tries them all than
// if it looks behind them.
pub const many_shared = 6

pub type Shape = List<u8>

// The boundaries of one kind, each as its places on the board.
pub type Kind = List<List<Size>>

// A board may have a million untouched dots, and their capacities are enough to tell them apart.
type Likeness = untouched(Capacity) | drawn(Shape)

// Dead boundaries are left out, since it doesn't matter which side of a curve they're on.
pub fn kinds_in(board: Board, region: Size) -> List<Kind> {
  live = board.boundaries(region)
    .filter(places => places.any(place => board.dots[board.places[place].dot].free() > 0))
  if live.size < 2 { return live.map(places => List.filled(1, places)) }

  position = Position.of_board(board)
  live
    .group_by(places => {
      dot = board.dots[board.places[places[0]].dot]
      if dot.ends == 0 { return Likeness.untouched(dot.capacity) }
      :drawn(shape(position, region, places.map(place => board.places[place].dot)))
    })
    .values()
}

// Each boundary is given as the dot at each of its places.
pub fn are_one_kind(position: Position, region: Int, a: [Size], b: [Size]) -> Bool {
  shape(position, region, a) == shape(position, region, b)
}

// Returns the canonical string of a branch, as a land in which the rest of the region holds only a
// marker. `boundary` has the dot at each of its places.
pub fn shape(position: Position, region: Int, boundary: [Size]) -> Shape {
  // No real dot has so many free connections, and the three tell a boundary from its mirror image.
  var marked = Position { free: position.free }
  marked.free.extend([1 << 32, 2 << 32, 3 << 32])
  marked.add_boundary([position.free.size, position.free.size + 1, position.free.size + 2])
  marked.add_boundary(boundary)
  marked.end_region()
  for other in 0..position.region_count() {
    if other != region { marked.add_region(position, other) }
  }

  // The marker's land comes first, and the other branches fall away from it.
  var simplifier = Simplifier.new(), canonizer = Canonizer.new(:search), string = List<u8>()
  simplifier.each_land(marked, land => {
    if string.is_empty() { canonizer.add_string(land, edit string) }
  })

  string
}
