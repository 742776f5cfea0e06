// Lands that are as large as the quick search allows, and a plain way to compare what comes of
// them.
import random
import /src/board { Move }
import /src/canonical { Canonizer }
import /src/convert
import /src/model { Region }
import /src/position { Position }
import /src/rules { Capacity }
import /src/samples
import ./cells

fn fits(land: Position) -> Bool {
  Set.of(land.places).size <= cells.max_dots
    and land.region_count() <= cells.max_regions
    and land.places.size <= cells.max_places
}

// Tries moves at random, and makes those that give the largest land more places or fewer
// boundaries, within the limits. Most boundaries are joined first, since each one doubles the ways
// to cut its region.
pub fn grown(seed: u64, capacities: [Int], new_dot: Capacity) -> Position {
  var rng = random.new(seed), board = samples.board_of(capacities, new_dot)
  var largest = Position.of_board(board)
  for _ in 0..1000 {
    from = rng.below(board.places.size)
    boundaries = board.boundaries(board.places[from].region)
    others = boundaries.filter(boundary => not boundary.has(from))
    to = rng.choice((if others.size > 2 { others } else { boundaries }).flatten()) else continue
    var next = copy board
    next.play(Move { from, to }) catch _ { continue }
    land = convert.lands(Position.of_board(next)).max_by(each => each.places.size) else continue
    is_progress =
      (land.places.size, -land.boundary_count()) > (largest.places.size, -largest.boundary_count())
    if is_progress and fits(land) { (board, largest) = (next, land) }
  }

  largest
}

// A land at all three limits at once: a strip of 61 triangles, the region around it, and a region
// for four of its dots.
pub fn at_the_limits() -> Position {
  dots = List.filled_by(63, dot => dot)
  around = dots.filter(dot => dot % 2 == 0) + dots.filter(dot => dot % 2 == 1).reversed()
  cycles = List.filled_by(61, first => dots[first..first + 3].list()) + [around, dots[..4].list()]
  convert.of_regions(
    cycles.map(cycle => List.filled(1, cycle)),
    dots.map(dot => Size([1, 2, 1, 63, 3][dot % 5])),
  )
}

// A position that's been folded as far as it can be: its lands' canonical strings, and a Nim heap.
pub data Folded { lands: List<List<u8>>, heap: Int }

// Takes the steps that draft.stet describes, on plain lists and until none is left.
pub fn folded(position: Position, new_dot: Int, heap: Int = 0) -> Folded {
  var result = Folded { lands: [], heap }, canonizer = Canonizer.new(:search)
  for land in convert.lands(position) {
    var regions = convert.regions(land), free = copy land.free
    var region_counts = List.filled(free.size, 0)
    for region in regions {
      for dot in Set.of(region.flatten()) { region_counts[dot] += 1 }
    }

    if regions.size == 1 and Set.of(land.places).keys().sum(dot => free[dot]) <= 3 {
      result.heap ^= convert.to_game(land, new_dot).value()
      continue
    }

    for edit region in regions {
      result.heap ^= fold_region(edit region, edit free, region_counts, new_dot)
    }

    result.lands.push([])
    canonizer.add_string(
      convert.of_regions(regions, free),
      edit result.lands[result.lands.size - 1],
    )
  }

  result.lands.sort()
  result
}

// Returns the size of the heap that it takes out.
fn fold_region(edit region: Region, edit free: [Size], region_counts: [Int], new_dot: Int) -> Int {
  dots = Set.of(region.flatten()).keys()
  exits = dots.filter(dot => region_counts[dot] > 1)
  if new_dot == 3 and dots.sum(dot => free[dot]) == 3 and exits is [exit] and free[exit] == 1 {
    own = dots.filter(dot => dot != exit)[0]
    free[own] = 1
    region = [[exit, own]]
    return 1
  }

  for edit boundary in region {
    if boundary.size == 2 and boundary.all(dot => free[dot] == 1 and region_counts[dot] == 1) {
      boundary.pop()
      free[boundary[0]] = 2
    }
  }

  0
}
