// Makes each move of a land, by splicing its boundary lists.
import ./branches
import ./position { Position, refill, several }
import ./rules { Capacity }

// Neighboring boundaries of one kind (branches.stet).
data Run { first: Int, count: Int }

// Scratch space. `next` is the position after a move, and `homes` has the boundary that each dot is
// on. `enclosed` says how many boundaries of each run the current cut encloses.
pub type Mover {
  new_dot_free: Size,
  next: Position = Position {},
  homes: List<Int> = [],
  runs: List<Run> = [],
  enclosed: List<Int> = [],
}

pub fn Mover.new(new_dot: Capacity) -> Mover { Mover { new_dot_free: new_dot - 2 } }

// Calls visit with the position after each move, before it's simplified. A move is left out only if
// another is the same but for which of some interchangeable boundaries or regions it uses.
pub fn Mover.each_successor(edit self, land: Position, visit: fn(Position)) {
  land.find_homes(edit @homes)
  for region in 0..land.region_count() {
    if is_repeated_region(land, region) { continue }
    @find_runs(land, region)

    // The other regions are the same after each move, so they're copied once.
    @next.reset(land.free)
    @next.free.push(@new_dot_free)
    for other in 0..land.region_count() {
      if other != region { @next.add_region(land, other) }
    }

    for index in 0..@runs.size {
      run = @runs[index]
      @each_cut(land, index, visit)
      if run.count > 1 { @each_join(land, region, run.first, run.first + 1, visit) }
      for later in index + 1..@runs.size {
        @each_join(land, region, run.first, @runs[later].first, visit)
      }
    }
  }
}

// Loops at a dot of high capacity leave many regions with the same boundary, and so the same moves.
// Comparing them as they're written misses one that starts elsewhere, which here costs only time.
// `Arranger.is_repeated_loop` can't afford that, and so takes in fewer regions.
fn is_repeated_region(land: Position, region: Int) -> Bool {
  has_one_boundary(land, region) and any earlier in 0..region {
    has_one_boundary(land, earlier) and land.region(earlier) == land.region(region)
  }
}

fn has_one_boundary(land: Position, region: Int) -> Bool {
  land.boundary_limit(region) - land.first_boundary(region) == 1
}

// A curve between two boundaries makes them one: round the first, along the curve, round the second
// and back.
fn Mover.each_join(edit self, land: Position, region: Int, a: Int, b: Int, visit: fn(Position)) {
  first = land.boundary(a)
  second = land.boundary(b)
  for i, from in first {
    for j, to in second {
      if not use_connections(edit @next.free, from, to) { continue }
      add_walk(edit @next, first, i, first.size)
      add_walk(edit @next, second, j, second.size)
      @next.end_boundary()
      for other in land.first_boundary(region)..land.boundary_limit(region) {
        if other != a and other != b { @next.add_boundary(land.boundary(other)) }
      }

      @next.end_region()
      visit(@next)
      @next.keep_regions(land.region_count() - 1)
      restore_connections(edit @next.free, from, to)
    }
  }
}

// A curve from a boundary to itself cuts the region in two, and each other boundary goes to one
// side.
fn Mover.each_cut(edit self, land: Position, run: Int, visit: fn(Position)) {
  // The first boundary of this run is the one that's cut, and the rest are shared out.
  whole = @runs[run]
  dots = land.boundary(whole.first)
  @runs[run] = Run { first: whole.first + 1, count: whole.count - 1 }
  refill(edit @enclosed, @runs.size, 0)
  for i in 0..dots.size {
    for j in i..dots.size {
      if not use_connections(edit @next.free, dots[i], dots[j]) { continue }
      loop {
        add_walk(edit @next, dots, i, j - i)
        @end_side(land, is_enclosed: true)
        add_walk(edit @next, dots, j, dots.size - (j - i))
        @end_side(land, is_enclosed: false)
        visit(@next)
        @next.keep_regions(land.region_count() - 1)
        if not @enclose_next() { break }
      }

      restore_connections(edit @next.free, dots[i], dots[j])
    }
  }

  @runs[run] = whole
}

// Finishes the region on one side of a cut.
fn Mover.end_side(edit self, land: Position, is_enclosed: Bool) {
  @next.end_boundary()
  for index, run in @runs {
    middle = run.first + @enclosed[index]
    (from, to) = if is_enclosed { (run.first, middle) } else { (middle, run.first + run.count) }
    for boundary in from..to { @next.add_boundary(land.boundary(boundary)) }
  }

  @next.end_region()
}

// Steps `enclosed` on like an odometer. Returns false when it's back at all zeros.
fn Mover.enclose_next(edit self) -> Bool {
  for index, run in @runs {
    if @enclosed[index] < run.count {
      @enclosed[index] += 1
      return true
    }

    @enclosed[index] = 0
  }

  false
}

// Adds the place at `start`, the places of the next few steps round its boundary, and the new dot.
fn add_walk(edit next: Position, dots: [Size], start: Int, steps: Int) {
  for at in start..=start + steps {
    next.places.push(dots[if at < dots.size { at } else { at - dots.size }])
  }

  next.places.push(next.free.size - 1)
}

// Takes a free connection for each end of a curve. Returns false if the dots don't have them.
fn use_connections(edit free: [Size], from: Size, to: Size) -> Bool {
  require from < free.size, to < free.size

  // No dot gives up more connections than it has, and a curve that there's room for is allowed.
  claim result == ((old free)[from] >= 1 and (old free)[to] >= 1 + Int(from == to))
  claim every dot, had in old free {
    free[dot] == had - if result { Int(dot == from) + Int(dot == to) } else { 0 }
  }

  has_room = if from == to { free[from] >= 2 } else { free[from] > 0 and free[to] > 0 }
  if not has_room { return false }
  free[from] -= 1
  free[to] -= 1
  true
}

fn restore_connections(edit free: [Size], from: Size, to: Size) {
  free[from] += 1
  free[to] += 1
}

fn Mover.find_runs(edit self, land: Position, region: Int) {
  @runs.clear()
  for boundary in land.first_boundary(region)..land.boundary_limit(region) {
    if not @runs.is_empty() and @are_interchangeable(land, region, boundary - 1, boundary) {
      @runs[@runs.size - 1].count += 1
    } else {
      @runs.push(Run { first: boundary, count: 1 })
    }
  }
}

fn Mover.are_interchangeable(self, land: Position, region: Int, a: Int, b: Int) -> Bool {
  first = land.boundary(a)
  second = land.boundary(b)
  if first.size != second.size { return false }
  if @is_shared(first) or @is_shared(second) {
    var count = 0
    for boundary in land.first_boundary(region)..land.boundary_limit(region) {
      count += Int(@is_shared(land.boundary(boundary)))
    }

    return count >= branches.many_shared and branches.are_one_kind(land, region, first, second)
  }

  // With nothing behind them, one has to be the other with its dots' numbers shifted.
  for at, dot in first {
    twin = second[at]
    if twin - dot != second[0] - first[0] or land.free[dot] != land.free[twin] { return false }
  }

  true
}

fn Mover.is_shared(self, boundary: [Size]) -> Bool { boundary.any(dot => @homes[dot] == several) }
