// Makes each move of a land that's held in cells. It's the quick version of ../moves.stet.
import /src/branches
import /src/position { Position }
import /src/rules { Capacity }
import ./cells { Cell, Dot, Dots, dot_of, each_bit, ends_boundary, only }
import ./draft { Draft, Outcome, Region }

// Neighboring boundaries of one kind (../branches.stet), each with `size` places. The current cut
// encloses the first few.
data Run { start: Size = 0, size: Size = 0, count: Size = 0, enclosed: Size = 0 }

// Scratch space. `runs` has the boundaries of the region that's being played in. The regions that
// take its place are written after the land, and `written` is the one that's under way.
pub type Splicer {
  draft: Draft,
  outcome: Outcome,
  new_dot: Dot = 0,
  land_size: Size = 0,
  runs: [Run; 64] = [Run {}; 64],
  run_count: Size = 0,
  written: Region = Region {},
}

pub fn Splicer.new(new_dot: Capacity) -> Splicer {
  Splicer { draft: Draft { new_dot_free: u8(new_dot - 2) }, outcome: Outcome.new() }
}

// Simplifies a land without making a move.
pub fn Splicer.simplified(edit self, land: [Cell]) -> Outcome {
  _ = @draft.load(land)
  @outcome.simplify(@draft)
  @outcome
}

// Calls visit with the simplified position after each move, until it fails. A move is left out only
// if another leads to the same position.
pub fn Splicer.each_outcome<E>(edit self, land: [Cell], visit: fn(Outcome) fails E) {
  @new_dot = @draft.load(land)
  @land_size = land.size
  each_bit(@draft.pendants, dot => {
    @draft.free[dot] = 0
    @draft.recount(dot)
    @report(visit)
    @draft.free[dot] = 1
    @draft.recount(dot)
  })

  for index in 0..@draft.region_count {
    region = @draft.regions[index]
    @find_runs(land, index)
    for a in 0..@run_count {
      @each_cut(land, index, a, visit)
      for b in a..@run_count { @each_join(land, index, a, b, visit) }
    }

    @draft.regions[index] = region
  }
}

simd fn Splicer.report<E>(edit self, visit: fn(Outcome) fails E) {
  @outcome.simplify(@draft)
  visit(@outcome)
}

fn Splicer.find_runs(edit self, land: [Cell], index: Int) {
  region = @draft.regions[index]
  var start = region.start, count = 0, previous = land[..0]
  while start < region.end {
    boundary = land[start..cells.boundary_end(land, start)]
    if are_unshared_copies(previous, boundary)
        or @are_shared_copies(land, index, previous, boundary) {
      @runs[count - 1].count += 1
    } else {
      @runs[count] = Run { start, size: boundary.size, count: 1 }
      count += 1
    }

    previous = boundary
    start += boundary.size
  }

  @run_count = count
}

// Whether one boundary is the other with its dots' numbers shifted, and neither shares a dot.
inline fn are_unshared_copies(a: [Cell], b: [Cell]) -> Bool {
  if a.size != b.size { return false }
  for at, cell in a {
    if cell & cells.shared != 0 or cells.traits_of(cell) != cells.traits_of(b[at]) { return false }
    if dot_of(b[at]) - dot_of(cell) != dot_of(b[0]) - dot_of(a[0]) { return false }
  }

  true
}

// Whether two boundaries that share dots are alike, along with the regions behind them.
fn Splicer.are_shared_copies(self, land: [Cell], region: Int, a: [Cell], b: [Cell]) -> Bool {
  if a.size != b.size or not is_shared(a) or not is_shared(b) { return false }

  var count = 0, start = @draft.regions[region].start
  while start < @draft.regions[region].end {
    end = cells.boundary_end(land, start)
    (count, start) = (count + Int(is_shared(land[start..end])), end)
  }

  if count < branches.many_shared { return false }
  (first, second) = (a.map(cell => Size(dot_of(cell))), b.map(cell => Size(dot_of(cell))))
  branches.are_one_kind(stand_in_for_shapes(land), region, first, second)
}

// Returns a position whose branches are alike just where the land's are. It isn't the same game,
// since a pendant gets more free connections than any other dot, in place of its dead end.
fn stand_in_for_shapes(land: [Cell]) -> Position {
  var position = Position { free: List.filled(64, 0) }
  for cell in land {
    position.places.push(dot_of(cell))
    position.free[dot_of(cell)] = cells.traits_of(cell & ~cells.shared)
    if cell & ends_boundary != 0 { position.end_boundary() }
    if cell & cells.ends_region != 0 { position.end_region() }
  }

  position
}

inline fn is_shared(boundary: [Cell]) -> Bool { boundary.any(cell => cell & cells.shared != 0) }

// Takes the last boundary out of a run, and returns its start. Add 1 to the count to put it back.
inline fn Run.take_last(edit self) -> Size {
  @count -= 1
  @start + @count * @size
}

// A curve between two boundaries makes them one: round the first, along the curve, round the second
// and back.
fn Splicer.each_join<E>(
  edit self,
  land: [Cell],
  region: Int,
  a: Int,
  b: Int,
  visit: fn(Outcome) fails E,
) {
  if a == b and @runs[a].count == 1 { return }
  first = land[@runs[a].take_last()..][..@runs[a].size]
  second = land[@runs[b].take_last()..][..@runs[b].size]
  for i, from in first {
    for j, to in second {
      if not @use_ends(dot_of(from), dot_of(to)) { continue }
      @begin_region(@land_size)
      @add_walk(first, i, first.size)
      @add_walk(second, j, second.size)
      @draft.cells[@written.end - 1] |= ends_boundary
      for index in 0..@run_count { @add_boundaries(land, @runs[index], 0, @runs[index].count) }
      @draft.regions[region] = @written
      @report(visit)
      @restore_ends(dot_of(from), dot_of(to))
    }
  }

  @runs[a].count += 1
  @runs[b].count += 1
}

// A curve from a boundary to itself cuts the region in two, and each other boundary goes to one
// side.
fn Splicer.each_cut<E>(edit self, land: [Cell], region: Int, run: Int, visit: fn(Outcome) fails E) {
  boundary = land[@runs[run].take_last()..][..@runs[run].size]
  is_own_mirror = @runs[..@run_count].all(each => each.size <= 2)
  @draft.region_count += 1
  for i in 0..boundary.size {
    for j in i..boundary.size {
      if not @use_ends(dot_of(boundary[i]), dot_of(boundary[j])) { continue }

      // If the two sides are alike, enclosing some boundaries is the same as enclosing the rest.
      are_sides_alike = boundary.size == 1 or (is_own_mirror and i != j)
      loop {
        @begin_region(@land_size)
        @add_side(land, boundary, i, j - i, is_enclosed: true)
        @draft.regions[region] = @written
        @begin_region(@written.end)
        @add_side(land, boundary, j, boundary.size - (j - i), is_enclosed: false)
        @draft.regions[@draft.region_count - 1] = @written
        @report(visit)
        if not @enclose_next(are_sides_alike) { break }
      }

      @restore_ends(dot_of(boundary[i]), dot_of(boundary[j]))
    }
  }

  @draft.region_count -= 1
  @runs[run].count += 1
}

// Steps the enclosed counts on like an odometer. Returns false when it's back at all zeros.
inline fn Splicer.enclose_next(edit self, stops_halfway: Bool) -> Bool {
  edit runs = @runs[..@run_count]
  for index in 0..runs.size {
    if runs[index].enclosed < runs[index].count {
      runs[index].enclosed += 1
      if not stops_halfway { return true }
      uneven = runs.last_where(run => 2 * run.enclosed != run.count) else return true
      if 2 * uneven.enclosed < uneven.count { return true }
      break
    }

    runs[index].enclosed = 0
  }

  for edit run in runs { run.enclosed = 0 }
  false
}

inline fn Splicer.begin_region(edit self, start: Size) { @written = Region { start, end: start } }

inline fn Splicer.add_place(edit self, cell: Cell) {
  @draft.cells[@written.end] = cell
  @written.end += 1
  @written.dots |= only(dot_of(cell))
}

// Adds the place at `start`, the places of the next few steps round its boundary, and the new dot.
// If this and the next two were `inline`, a proof couldn't follow `visit` through all the loops.
fn Splicer.add_walk(edit self, boundary: [Cell], start: Int, steps: Int) {
  for at in start..=start + steps {
    @add_place(boundary[if at < boundary.size { at } else { at - boundary.size }] & ~ends_boundary)
  }

  @add_place(u16(@new_dot))
}

fn Splicer.add_boundaries(edit self, land: [Cell], run: Run, from: Int, to: Int) {
  for cell in land[run.start + from * run.size..run.start + to * run.size] { @add_place(cell) }
}

fn Splicer.add_side(
  edit self,
  land: [Cell],
  boundary: [Cell],
  start: Int,
  steps: Int,
  is_enclosed: Bool,
) {
  @add_walk(boundary, start, steps)
  @draft.cells[@written.end - 1] |= ends_boundary
  for index in 0..@run_count {
    run = @runs[index]
    (from, to) = if is_enclosed { (0, run.enclosed) } else { (run.enclosed, run.count) }
    @add_boundaries(land, run, from, to)
  }
}

inline fn Splicer.use_ends(edit self, from: Dot, to: Dot) -> Bool {
  if not use_connections(edit @draft.free, from, to) { return false }
  @draft.recount(from)
  @draft.recount(to)
  true
}

inline fn Splicer.restore_ends(edit self, from: Dot, to: Dot) {
  @draft.free[from] += 1
  @draft.free[to] += 1
  @draft.recount(from)
  @draft.recount(to)
}

// Takes a free connection for each end of a curve. Returns false if the dots don't have them.
fn use_connections(edit free: [u8; 64], from: Dot, to: Dot) -> Bool {
  // No dot gives up more connections than it has, and a curve that there's room for is allowed.
  claim result == ((old free)[from] >= 1 and Int((old free)[to]) >= 1 + Int(from == to))
  claim every dot in 0..64 {
    Int(free[dot])
      == Int((old free)[dot]) - if result { Int(dot == from) + Int(dot == to) } else { 0 }
  }

  has_room = if from == to { free[from] >= 2 } else { free[from] > 0 and free[to] > 0 }
  if not has_room { return false }
  free[from] -= 1
  free[to] -= 1
  true
}
