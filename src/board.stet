// The game as it's drawn, with every dot numbered and nothing simplified.
//
// A place is a spot where a curve could leave a dot: a gap between two of the dot's curve ends, or
// all the way round a dot that has none. A boundary is the cycle of places that you pass as you
// walk along the edge of a region, with the region on your left.
import ./rules { Capacity, Rules }

pub type Dot { pub readonly capacity: Capacity, pub readonly ends: Size }
  // No dot ever exceeds its capacity.
  claim @ends <= @capacity

pub fn Dot.free(self) -> Int { @capacity - @ends }

// `next` is the place that follows this one on its boundary.
pub data Place { dot: Size, region: Size, next: Size }

// Dots, places and regions are numbered from 0 as they appear, and keep their numbers.
pub type Board {
  pub readonly new_dot: Capacity,
  pub readonly dots: List<Dot>,
  pub readonly places: List<Place>,
  pub readonly region_count: Size,
}
  claim 2 <= @new_dot <= 3

// A curve between two places. If they're on one boundary, it cuts their region in two, and `left`
// has a dot of each other boundary that ends up on the curve's left. For a curve from a place to
// itself, that's the inside of the loop.
pub data Move { from: Size, to: Size, left: List<Size> = [] }

pub table Illegal   | message: Str {
  different_regions | "those places aren't in one region, so the curve would cross another"
  over_capacity     | "a dot would have more curve ends than its capacity"
  nothing_is_cut    | "a curve between two boundaries has no sides, so it takes no dots after /"
  not_movable       | "each dot after / has to be on another boundary of the curve's region"
}

pub fn Board.new(rules: Rules) -> Board {
  dots = rules.groups.flat_map(group => {
    List.filled(group.count, Dot { capacity: group.capacity, ends: 0 })
  })

  places = List.filled_by(dots.size, dot => Place { dot, region: 0, next: dot })
  Board { new_dot: rules.new_dot, dots, places, region_count: 1 }
}

pub spec fn Board.free_connections(self) -> Int { @dots.sum(dot => Int(dot.capacity) - dot.ends) }

// Whether the dots at these places have room for the two ends of a curve.
pub fn Board.has_room(self, from: Size, to: Size) -> Bool {
  first = @places[from].dot
  second = @places[to].dot
  if first == second { return @dots[first].free() >= 2 }
  @dots[first].free() >= 1 and @dots[second].free() >= 1
}

// Returns the places of a boundary in order, beginning with `start`.
pub fn Board.boundary(self, start: Size) -> List<Size> { cycle(@places, start) }

// Returns each boundary of a region.
pub fn Board.boundaries(self, region: Size) -> List<List<Size>> {
  var found = List<List<Size>>(), is_listed = List.filled(@places.size, false)
  for start, place in @places {
    if place.region != region or is_listed[start] { continue }
    boundary = @boundary(start)
    for member in boundary { is_listed[member] = true }
    found.push(boundary)
  }

  found
}

pub fn Board.play(edit self, move: Move) fails Illegal {
  require move.from < @places.size, move.to < @places.size

  spec from = (old @places)[move.from]
  spec to = (old @places)[move.to]

  // Every move joins places of one region.
  claim if succeeds { from.region == to.region }

  // Each move adds a dot, and each of its ends is counted on the dot that it touches.
  claim if succeeds {
    @dots.size == (old @dots).size + 1
      and @dots[@dots.size - 1].ends == 2
      and @dots[@dots.size - 1].capacity == old @new_dot
      and every i, dot in old @dots {
        @dots[i].capacity == dot.capacity
          and @dots[i].ends == dot.ends + Int(i == from.dot) + Int(i == to.dot)
      }
  }

  // A curve between places of one region, with no dots to move, is refused only for lack of room.
  claim if fails and from.region == to.region and move.left.is_empty() {
    any i, dot in old @dots {
      dot.ends + Int(i == from.dot) + Int(i == to.dot) > dot.capacity
    }
  }

  // Play can't go on forever.
  claim if succeeds { 0 <= @free_connections() < (old self).free_connections() }
  claim if fails { identical(self, old self) }

  region = @places[move.from].region
  if @places[move.to].region != region { fail :different_regions }
  if not @has_room(move.from, move.to) { fail :over_capacity }

  own_boundary = @boundary(move.from)
  is_cut = own_boundary.has(move.to)
  if not is_cut and not move.left.is_empty() { fail :nothing_is_cut }
  var moved = List<Size>()
  for dot in move.left {
    place =
      @places.find_where(each => each.dot == dot and each.region == region) else fail :not_movable
    if own_boundary.has(place) { fail :not_movable }
    moved.push(place)
  }

  first = @places[move.from].dot
  second = @places[move.to].dot
  middle = @places.size
  @places.push(Place { dot: @dots.size, region, next: middle })

  // The curve is drawn in two halves, which meet at the new dot.
  link(edit @places, move.from, @dots[first].ends == 0, middle, true)
  @dots[first] = with_another_end(@dots[first])
  link(edit @places, middle, false, move.to, @dots[second].ends == 0)
  @dots[second] = with_another_end(@dots[second])
  @dots.push(Dot { capacity: @new_dot, ends: 2 })

  if is_cut {
    moved.push(middle)
    for start in moved { set_region(edit @places, start, @region_count) }
    @region_count += 1
  }
}

fn with_another_end(dot: Dot) -> Dot {
  proved require dot.ends < dot.capacity

  Dot { ..dot, ends: dot.ends + 1 }
}

// Draws a line between two different places. A walk that reaches either now goes along the line,
// and then carries on from the other. A dot is bare if it has no curve ends yet.
fn link(edit places: List<Place>, a: Size, a_is_bare: Bool, b: Size, b_is_bare: Bool) {
  after_a = if a_is_bare { a } else { divide(edit places, a) }
  after_b = if b_is_bare { b } else { divide(edit places, b) }
  places[a].next = after_b
  places[b].next = after_a
}

// A new curve end divides a place in two. Returns the half that a walk leaves by.
fn divide(edit places: List<Place>, place: Size) -> Size {
  places.push(places[place])
  places.size - 1
}

fn set_region(edit places: List<Place>, start: Size, region: Size) {
  for place in cycle(places, start) { places[place].region = region }
}

fn cycle(places: [Place], start: Size) -> List<Size> {
  var members: List<Size> = [start], at = places[start].next
  while at != start {
    members.push(at)
    at = places[at].next
  }

  members
}
