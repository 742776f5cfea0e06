// The game as it's drawn, with every dot numbered and nothing simplified.
//
// A place is a spot where a curve could leave a dot: a gap between two of the dot's curve ends, or
// all the way round a dot that has none. A boundary is the cycle of places that you pass as you
// walk along the edge of a region, with the region on your left.
part proofs/board

import ./rules { Capacity, Rules, dot_count }

pub type Dot { pub readonly capacity: Capacity, pub readonly ends: Size }
  // No dot ever exceeds its capacity.
  claim @ends <= @capacity

pub fn Dot.free(self) -> Int { @capacity - @ends }

// `next` is the place that follows this one on its boundary.
pub data Place { dot: Size, region: Size, next: Size }

// Dots, places and regions are numbered from 0 as they appear, and keep their numbers.
pub type Board {
  pub readonly new_dot: Capacity,
  pub readonly dots: List<Dot>,
  pub readonly places: List<Place>,
  pub readonly region_count: Size,
}
  claim 2 <= @new_dot <= 3

  // The places make up cycles, and each of those lies in one region.
  claim are_linked(@places)
  claim every place in @places { place.dot < @dots.size and place.region < @region_count }

  // A dot with no curves is a boundary by itself.
  claim every i, place in @places {
    if @dots.get(place.dot)?.ends == 0 { place.next == i }
  }

// Each place leads to one in the same region, and no two lead to the same one.
spec fn are_linked(places: [Place]) -> Bool {
  (every place in places {
    place.next < places.size and places[place.next].region == place.region
  })
    and every j in 0..places.size {
      every i in 0..places.size { i == j or places[i].next != places[j].next }
    }
}

// Whether these are the places of one walk all the way round a boundary.
spec fn is_boundary(places: [Place], members: [Size]) -> Bool {
  members.size > 0 and every at, member in members {
    member < places.size
      and places[member].next == members[if at + 1 < members.size { at + 1 } else { 0 }]
      and (at == 0 or member != members[0])
  }
}

// A curve between two places. If they're on one boundary, it cuts their region in two, and `left`
// has a dot of each other boundary that ends up on the curve's left. For a curve from a place to
// itself, that's the inside of the loop.
pub data Move { from: Size, to: Size, left: List<Size> = [] }

pub table Illegal   | message: Str {
  different_regions | "those places aren't in one region, so the curve would cross another"
  over_capacity     | "a dot would have more curve ends than its capacity"
  nothing_is_cut    | "a curve between two boundaries has no sides, so it takes no dots after /"
  not_movable       | "each dot after / has to be on another boundary of the curve's region"
}

pub fn Board.new(rules: Rules) -> Board {
  claim result.dots.size == dot_count(rules.groups) and result.dots.size <= 1_000_000

  dots = rules.groups.flat_map(group => {
    List.filled(group.count, Dot { capacity: group.capacity, ends: 0 })
  })

  places = List.filled_by(dots.size, dot => Place { dot, region: 0, next: dot })
  Board { new_dot: rules.new_dot, dots, places, region_count: 1 }
}

pub spec fn Board.free_connections(self) -> Int { @dots.sum(dot => Int(dot.capacity) - dot.ends) }

// Whether the dots at these places have room for the two ends of a curve.
pub fn Board.has_room(self, from: Size, to: Size) -> Bool {
  first = @places[from].dot
  second = @places[to].dot
  if first == second { return @dots[first].free() >= 2 }
  @dots[first].free() >= 1 and @dots[second].free() >= 1
}

// Whether no move is left. It's enough to pair each live place with the last one in its region.
pub fn Board.is_over(self) -> Bool {
  var last_live: List<Size?> = List.filled(@region_count, none)
  for index, place in @places {
    if @dots[place.dot].free() == 0 { continue }
    partner = replace(edit last_live[place.region], index) else index
    if @has_room(index, partner) { return false }
  }

  true
}

// Returns the places of a boundary in order, beginning with `start`.
pub fn Board.boundary(self, start: Size) -> List<Size> {
  claim is_boundary(@places, result) and result[0] == start

  cycle(@places, start)
}

// Returns each boundary of a region.
pub fn Board.boundaries(self, region: Size) -> List<List<Size>> {
  var found = List<List<Size>>(), is_listed = List.filled(@places.size, false)
  for start, place in @places {
    if place.region != region or is_listed[start] { continue }
    boundary = @boundary(start)
    for member in boundary { is_listed[member] = true }
    found.push(boundary)
  }

  found
}

// Refuses an illegal move. For a legal one, returns the boundary that it starts on, and a place of
// each dot after its /.
fn Board.check(self, move: Move) -> (List<Size>, List<Size>) fails Illegal {
  require move.from < @places.size, move.to < @places.size

  region = @places[move.from].region
  if @places[move.to].region != region { fail :different_regions }
  if not @has_room(move.from, move.to) { fail :over_capacity }

  own_boundary = @boundary(move.from)
  if not own_boundary.has(move.to) and not move.left.is_empty() { fail :nothing_is_cut }
  var moved = List<Size>()
  for done, dot in move.left {
    invariant moved.size == done
    invariant every i, place in moved {
      place < @places.size
        and @places[place].dot == move.left[i]
        and @places[place].region == region
        and not own_boundary.has(place)
    }

    place =
      @places.find_where(each => each.dot == dot and each.region == region) else fail :not_movable
    if own_boundary.has(place) { fail :not_movable }
    moved.push(place)
  }

  (own_boundary, moved)
}

pub fn Board.allows(self, move: Move) -> Bool {
  require move.from < @places.size, move.to < @places.size

  _ = @check(move) catch _ { return false }
  true
}

pub fn Board.play(edit self, move: Move) fails Illegal {
  require move.from < @places.size, move.to < @places.size

  spec from = (old @places)[move.from]
  spec to = (old @places)[move.to]

  // Asking about a move gives the same answer as playing it.
  claim succeeds == (old self).allows(move)

  // Every move joins places of one region.
  claim if succeeds { from.region == to.region }

  // Each move adds a dot, and each of its ends is counted on the dot that it touches.
  claim if succeeds {
    @dots.size == (old @dots).size + 1
      and @dots[@dots.size - 1].ends == 2
      and @dots[@dots.size - 1].capacity == old @new_dot
      and every i, dot in old @dots {
        @dots[i].capacity == dot.capacity
          and @dots[i].ends == dot.ends + Int(i == from.dot) + Int(i == to.dot)
      }
  }

  // A curve between places of one region, with no dots to move, is refused only for lack of room.
  claim if fails and from.region == to.region and move.left.is_empty() {
    any i, dot in old @dots {
      dot.ends + Int(i == from.dot) + Int(i == to.dot) > dot.capacity
    }
  }

  // With dots to move, it's refused for their sake only if it cuts nothing, or one of them isn't in
  // its region or is on its own boundary.
  spec own = (old self).boundary(move.from)
  claim if fails :nothing_is_cut { not own.has(move.to) and not move.left.is_empty() }
  claim if fails :not_movable {
    any dot in move.left {
      (every place in @places { place.dot != dot or place.region != from.region })
        or any i in own { @places[i].dot == dot }
    }
  }

  // A curve cuts its region in two just if its ends are on one boundary. Then the new dot has a
  // place on each side, and the new region is on the left.
  spec is_cut = own.has(move.to)
  claim if succeeds {
    @region_count == old @region_count + Int(is_cut)
      and @places.get(old @places.size) is some(left)
      and @places.get(move.to) is some(end)
      and @places.get(end.next) is some(right)
      and left.dot == old @dots.size
      and right.dot == old @dots.size
      and left.region == (if is_cut { old @region_count } else { from.region })
      and right.region == from.region
  }

  // Each dot after the / goes from the curve's region to the new one, and takes its boundary along.
  claim if succeeds {
    every dot in move.left {
      any i, place in old @places {
        place.dot == dot
          and place.region == from.region
          and @places.get(i)?.region == old @region_count
      }
    }
  }

  // A boundary that the curve doesn't touch keeps its shape. Unless it's in the curve's region and
  // has a dot after the /, it keeps its region too.
  claim every other: List<Size> {
    if succeeds
        and is_boundary(old @places, other)
        and not other.has(move.from)
        and not other.has(move.to) {
      every i in other {
        @places.get(i) is some(place)
          and place.dot == (old @places)[i].dot
          and place.next == (old @places)[i].next
          and (is_named(old @places, other, move) or place.region == (old @places)[i].region)
      }
    }
  }

  // Play can't go on forever.
  claim if succeeds { 0 <= @free_connections() < (old self).free_connections() }
  claim if fails { identical(self, old self) }

  (own_boundary, named) = @check(move)
  first = @places[move.from].dot
  second = @places[move.to].dot
  middle = @places.size
  is_bare = (@dots[first].ends == 0, @dots[second].ends == 0 and second != first)
  add_curve(edit @places, move.from, is_bare.0, move.to, is_bare.1, @dots.size)
  @dots[first] = with_another_end(@dots[first])
  @dots[second] = with_another_end(@dots[second])
  @dots.push(Dot { capacity: @new_dot, ends: 2 })

  if own_boundary.has(move.to) {
    // The curve's right side is now a boundary of its own, and nothing that's moved is on it.
    spec drawn = @places
    spec right = right_side(drawn, own_boundary, move.to)
    prove is_closed(drawn, right)
    var moved = named
    moved.push(middle)
    prove every place in moved { not right.has(place) }
    move_boundaries(edit @places, moved, @region_count)
    prove every other: List<Size> {
      if is_boundary(old @places, other)
          and not other.has(move.from)
          and not other.has(move.to)
          and not is_named(old @places, other, move) {
        every i in other { @places[i] == drawn[i] }
      }
    } by {
      prove is_closed(drawn, other)
      stays(@places, drawn, moved, @region_count, other)
    }

    @region_count += 1
  }
}

// Whether a boundary is in a move's region, and has one of the dots after its /.
spec fn is_named(places: [Place], boundary: [Size], move: Move) -> Bool {
  any i in boundary {
    places.get(i) is some(place)
      and places.get(move.from)?.region == place.region
      and move.left.has(place.dot)
  }
}

fn with_another_end(dot: Dot) -> Dot {
  proved require dot.ends < dot.capacity

  Dot { ..dot, ends: dot.ends + 1 }
}

// Draws a curve in two halves, which meet at a new dot. A dot is bare if it has no curve ends yet.
fn add_curve(
  edit places: List<Place>,
  from: Size,
  from_is_bare: Bool,
  to: Size,
  to_is_bare: Bool,
  new_dot: Size,
) {
  spec was = old places
  proved require are_linked(places)
    and from < places.size
    and to < places.size
    and places[from].region == places[to].region
  proved require (not from_is_bare or places[from].next == from)
    and (not to_is_bare or (places[to].next == to and to != from))
  claim are_linked(places) and places.size > was.size and places[was.size].dot == new_dot
  claim every i, place in places {
    if i < was.size {
      place.dot == was[i].dot
        and place.region == was[i].region
        and (i == from or i == to or place.next == was[i].next)
    } else {
      place.region == was[from].region
        and (place.dot == new_dot or place.dot == was[from].dot or place.dot == was[to].dot)
    }
  }

  // A walk that reaches `to` goes back along the curve, and carries on from `from`.
  claim places.get(places[to].next) is some(back)
    and places[to].next > was.size
    and back.dot == new_dot
    and if from_is_bare {
      back.next == from
    } else {
      back.next > was.size and places[back.next].next == was[from].next
    }

  middle = places.size
  places.push(Place { dot: new_dot, region: places[from].region, next: middle })
  link(edit places, from, from_is_bare, middle, true)
  link(edit places, middle, false, to, to_is_bare)
}

// Draws a line between two different places. A walk that reaches either now goes along the line,
// and then carries on from the other.
fn link(edit places: List<Place>, a: Size, a_is_bare: Bool, b: Size, b_is_bare: Bool) {
  after_a = if a_is_bare { a } else { divide(edit places, a) }
  after_b = if b_is_bare { b } else { divide(edit places, b) }
  places[a].next = after_b
  places[b].next = after_a
}

// A new curve end divides a place in two. Returns the half that a walk leaves by.
fn divide(edit places: List<Place>, place: Size) -> Size {
  places.push(places[place])
  places.size - 1
}

// Puts the whole boundary of each of these places in a region.
fn move_boundaries(edit places: List<Place>, starts: [Size], region: Size) {
  proved require are_linked(places)
  claim has_moved(places, old places, starts, region)

  for done, start in starts {
    // Each pass moves one whole boundary, so the places are always linked.
    invariant has_moved(places, old places, starts[..done], region)

    spec before = places
    boundary = cycle(places, start)
    proof is_cut_off(places, boundary)
    prove every set: PlaceSet {
      if is_closed(old places, set.members) {
        every place in boundary { set.members.has(place) == set.members.has(start) }
      }
    } by {
      is_inside_or_outside(places, boundary, set.members)
    }

    for at, place in boundary {
      invariant every i, each in places {
        each == if boundary[..at].has(i) { Place { ..before[i], region } } else { before[i] }
      }

      places[place].region = region
    }
  }
}

fn cycle(places: [Place], start: Size) -> List<Size> {
  claim is_boundary(places, result) and result[0] == start

  var members: List<Size> = [start], at = places[start].next
  while at != start {
    invariant every i, member in members {
      member < places.size
        and places[member].next == (members.get(i + 1) else at)
        and (i == 0 or member != start)
    }

    members.push(at)
    at = places[at].next
  }

  members
}
