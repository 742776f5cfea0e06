// Drops what can't matter from a position, and splits the rest into lands.
//
// A land is a set of regions that are tied together by dots with free connections. No move in one
// land affects another, so the position's Sprague-Grundy value is the XOR of its lands' values.
//
// Each of these steps leaves that value as it was:
// - A dot with no free connection goes, and so does a boundary that's left with no dots.
// - A region with fewer than two free connections goes, since it will never have a move.
// - Neighboring places of one dot become one place, since nothing can come between them.
// - A region with at most three free connections becomes one boundary that lists each dot once. Any
//   first move leaves at most two, and those can be joined however they lie.
import ./position { Position, refill }

const unseen = -1

// Scratch space. `leaders` is a union-find forest over the regions, in which a land's root is its
// first region. `next_in_land` chains each land's regions together, from its root.
pub type Simplifier {
  land: Position = Position {},
  last_region: List<Int> = [],
  region_free: List<Int> = [],
  leaders: List<Int> = [],
  next_in_land: List<Int> = [],
}

pub fn Simplifier.new() -> Simplifier { Simplifier {} }

// Calls visit with each simplified land. Dots keep their numbers, so a land may not use them all.
pub fn Simplifier.each_land(edit self, position: Position, visit: fn(Position)) {
  @count_free(position)
  @find_lands(position)
  for root in 0..position.region_count() {
    if @leaders[root] != root or @region_free[root] < 2 { continue }
    @land.reset(position.free)
    var region = root
    while region != unseen {
      if @region_free[region] <= 3 {
        add_small_region(edit @land, position, region)
      } else {
        add_region(edit @land, position, region)
      }

      region = @next_in_land[region]
    }

    visit(@land)
  }
}

// Adds up each region's free connections, counting a dot once however many places it has there.
fn Simplifier.count_free(edit self, position: Position) {
  refill(edit @last_region, position.free.size, unseen)
  @region_free.clear()
  for region in 0..position.region_count() {
    var total = 0
    for dot in position.region(region) {
      if @last_region[dot] != region { total += position.free[dot] }
      @last_region[dot] = region
    }

    @region_free.push(total)
  }
}

fn Simplifier.find_lands(edit self, position: Position) {
  @last_region.fill(unseen)
  @leaders.clear()
  for region in 0..position.region_count() {
    @leaders.push(region)
    if @region_free[region] < 2 { continue }
    for dot in position.region(region) {
      if position.free[dot] == 0 { continue }
      earlier = replace(edit @last_region[dot], region)
      if earlier == unseen or earlier == region { continue }
      first = root_of(edit @leaders, earlier)
      second = root_of(edit @leaders, region)
      @leaders[max(first, second)] = min(first, second)
    }
  }

  refill(edit @next_in_land, position.region_count(), unseen)
  for region in reverse 0..position.region_count() {
    root = root_of(edit @leaders, region)
    if root == region { continue }
    @next_in_land[region] = @next_in_land[root]
    @next_in_land[root] = region
  }
}

fn root_of(edit leaders: [Int], region: Int) -> Int {
  var at = region
  while leaders[at] != at {
    leaders[at] = leaders[leaders[at]]
    at = leaders[at]
  }

  at
}

fn add_region(edit land: Position, position: Position, region: Int) {
  for boundary in position.first_boundary(region)..position.boundary_limit(region) {
    start = land.places.size
    var previous = unseen
    for dot in position.boundary(boundary) {
      if position.free[dot] == 0 or dot == previous { continue }
      land.places.push(dot)
      previous = dot
    }

    if land.places.size == start { continue }

    // A boundary is a cycle, so its last place is next to its first.
    if land.places.size > start + 1 and land.places[start] == previous { land.places.pop() }
    land.end_boundary()
  }

  land.end_region()
}

fn add_small_region(edit land: Position, position: Position, region: Int) {
  start = land.places.size
  for dot in position.region(region) {
    if position.free[dot] > 0 and not land.places[start..].has(dot) { land.places.push(dot) }
  }

  land.end_boundary()
  land.end_region()
}
