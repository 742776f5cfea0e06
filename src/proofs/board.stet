// Why a move leaves each boundary in one region, and which that is.
part of board

// A walk that's among these places stays among them.
spec fn is_closed(places: [Place], members: [Size]) -> Bool {
  every member in members { member < places.size and members.has(places[member].next) }
}

// A boundary lies all inside a closed set of places, or all outside it.
proof fn is_inside_or_outside(places: [Place], boundary: [Size], members: [Size]) {
  require is_boundary(places, boundary), is_closed(places, members)
  claim every place in boundary { members.has(place) == members.has(boundary[0]) }

  prove every j in 0..boundary.size {
    if members.has(boundary[0]) { members.has(boundary[j]) }
  }

  prove every j in 0..boundary.size {
    if members.has(boundary[j]) { members.has(boundary[0]) }
  }
}

// A walk can neither leave a boundary nor enter it.
proof fn is_cut_off(places: [Place], boundary: [Size]) {
  require are_linked(places), is_boundary(places, boundary)
  claim every i, place in places { boundary.has(i) == boundary.has(place.next) } by {
    if boundary.find_where(member => member == place.next) is some(at) {
      prove boundary[if at == 0 { boundary.size - 1 } else { at - 1 }] == i
    }
  }
}

// The places on the right of a curve that has cut a boundary: the new dot's, and then those that a
// walk meets from the curve's start to its end.
spec fn right_side(places: [Place], boundary: [Size], to: Size) -> [Size] {
  require to < places.size, places[to].next < places.size, boundary.size > 0

  middle = places[to].next
  end = 1 + (boundary[1..].find_where(place => place == to) else boundary.size - 1)
  [middle, places[middle].next, to] + boundary[1..end]
}

// Unlike a plain list, this can be of any size.
spec data PlaceSet { members: List<Size> }

// The starts are in the region, and nothing has changed but the regions of their boundaries.
spec fn has_moved(places: [Place], before: [Place], starts: [Size], region: Size) -> Bool {
  are_linked(places)
    and places.size == before.size
    and (every i, place in places { place == before[i] or place == Place { ..before[i], region } })
    and (every start in starts { start < places.size and places[start].region == region })
    and every set: PlaceSet {
      if is_closed(before, set.members) and (every start in starts { not set.members.has(start) }) {
        every member in set.members { places[member] == before[member] }
      }
    }
}

proof fn stays(places: [Place], before: [Place], starts: [Size], region: Size, members: [Size]) {
  require has_moved(places, before, starts, region)
  claim if is_closed(before, members) and (every start in starts { not members.has(start) }) {
    every member in members { places[member] == before[member] }
  }
}
