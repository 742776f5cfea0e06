// A land in the middle of a move, and how to simplify what the move leaves.
//
// It takes the steps of ../simplify.stet, with sets of dots in place of lists, and these besides.
// None changes the Sprague-Grundy value.
// - A dead end is a region with two or three free connections, of which one is a dot that leads to
//   one other region. It goes, and that dot becomes a pendant. If it had three, a Nim heap of 1 is
//   added, which has the same effect as the one move that keeps the dot. That's so only where new
//   dots have a free connection.
// - A region with two or three free connections and no neighbor is replaced by its value, and so is
//   a pendant that has no region left.
// - A boundary of just two unshared dots, each with one free connection, becomes one dot with two.
import /src/values { Values }
import ./cells { Cell, Dot, Dots, TooLarge, dot_of, each_bit, free_of, only }
import ./cells { ends_boundary, ends_region }

// A region's places are a range of the draft's cells.
pub data Region { start: Size = 0, end: Size = 0, dots: Dots = 0 }

// `cells` has the land, and then room for the regions that a move makes. Of each cell, only the dot
// and the end of a boundary count.
pub data Draft {
  new_dot_free: u8,
  cells: [Cell; 512] = [0; 512],
  regions: [Region; 64] = [Region {}; 64],
  region_count: Size = 0,
  free: [u8; 64] = [0; 64],
  pendants: Dots = 0,

  // Item n has the dots with more than n free connections.
  more_than: [Dots; 4] = [0; 4],
}

// Returns the number for a new dot.
pub inline fn Draft.load(edit self, land: [Cell]) -> Dot {
  if land.size > cells.max_places { fail TooLarge {} }
  var more_than: [Dots; 4] = [0; 4], pendants: Dots = 0, dots: Dots = 0, start = 0, count = 0
  for at, cell in land {
    dot = dot_of(cell)
    @cells[at] = cell
    @free[dot] = free_of(cell)
    for n in 0..4 { more_than[n] |= u64(free_of(cell) > u8(n)) << dot }
    pendants |= u64(cell & cells.pendant != 0) << dot
    dots |= only(dot)
    if cell & ends_region != 0 {
      if count == cells.max_regions { fail TooLarge {} }
      @regions[count] = Region { start, end: at + 1, dots }
      (start, dots, count) = (at + 1, 0, count + 1)
    }
  }

  new_dot = Dot.of((~more_than[0]).trailing_zeros()) else fail TooLarge {}
  @free[new_dot] = @new_dot_free
  more_than[0] |= u64(@new_dot_free) << new_dot
  (@more_than, @pendants, @region_count) = (more_than, pendants, count)
  new_dot
}

// Call this after a dot's free connections have changed.
pub inline fn Draft.recount(edit self, dot: Dot) {
  for n in 0..4 {
    @more_than[n] = (@more_than[n] & ~only(dot)) | (u64(@free[dot] > u8(n)) << dot)
  }
}

// Counts the free connections of some dots, exactly if there are fewer than four.
inline fn Draft.few_free(self, dots: Dots) -> Int {
  var total = 0
  for n in 0..4 { total += (dots & @more_than[n]).count_ones() }
  total
}

// A simplified position: some lands, end to end, and a Nim heap. The rest is scratch space, with
// each region's live dots, and each dot's cell.
pub type Outcome {
  pub readonly heap: Size = 0,
  pub readonly land_count: Size = 0,
  cells: [Cell; 256] = [0; 256],
  starts: [u8; 65] = [0; 65],
  live: [Dots; 64] = [0; 64],
  dot_cells: [Cell; 64] = [0; 64],
}

pub fn Outcome.new() -> Outcome { Outcome {} }

pub inline fn Outcome.land(self, index: Int) -> [Cell] {
  @cells[@starts[index]..@starts[index + 1]]
}

pub spec fn Outcome.value(self, values: Values) -> u64 { @value_of_first(@land_count, values) }

// The value of the heap and the first few lands.
pub spec fn Outcome.value_of_first(self, count: Int, values: Values) -> u64 {
  if not (0 < count <= 64 and @starts[count - 1] <= @starts[count]) { return u64(@heap) }
  @value_of_first(count - 1, values) ^ values.of_cells(@cells[@starts[count - 1]..@starts[count]])
}

// Sets of regions, and then of dots. `crowded` has the dots that are in three regions or more.
data Survey {
  regions: u64 = 0,
  small_regions: u64 = 0,
  reached: Dots = 0,
  shared: Dots = 0,
  crowded: Dots = 0,
  pendants: Dots,
}

pub inline fn Outcome.simplify(edit self, draft: Draft) {
  var survey = @survey(draft)
  @heap = u64(survey.pendants & ~survey.reached).count_ones() % 2
  each_bit(survey.small_regions, region => @fold_away(draft, edit survey, region))

  for dot in 0..64 {
    @dot_cells[dot] = u16(dot)
      | (u16(draft.free[dot]) << 8)
      | (if survey.pendants & only(dot) != 0 { cells.pendant } else { 0 })
      | (if survey.shared & only(dot) != 0 { cells.shared } else { 0 })
  }

  var count = 0, size = 0
  while survey.regions != 0 {
    members = @land_around(survey.regions)
    survey.regions &= ~members
    each_bit(members, region => {
      size = if survey.small_regions & only(region) != 0 {
        @add_small_region(@live[region], size)
      } else {
        @add_region(draft, draft.regions[region], size)
      }

      @cells[size - 1] |= ends_region
    })

    count += 1
    @starts[count] = u8(size)
  }

  @land_count = count
}

inline fn Outcome.survey(edit self, draft: Draft) -> Survey {
  var survey = Survey { pendants: draft.pendants & draft.more_than[0] }
  for index, region in draft.regions[..draft.region_count] {
    free = draft.few_free(region.dots)
    dots = if free >= 2 { region.dots & draft.more_than[0] } else { 0 }
    @live[index] = dots
    survey.regions |= u64(free >= 2) << index
    survey.small_regions |= u64((free == 2) | (free == 3)) << index
    survey.crowded |= survey.shared & dots
    survey.shared |= survey.reached & dots
    survey.reached |= dots
  }

  survey
}

// Takes out a small region if it has no neighbor, or is a dead end.
inline fn Outcome.fold_away(edit self, draft: Draft, edit survey: Survey, region: Dot) {
  dots = @live[region]
  exits = dots & survey.shared
  is_tangled = (exits.count_ones() > 1)
    | (exits & (draft.more_than[1] | survey.crowded) != 0)
    | (dots & survey.pendants != 0)
  if is_tangled { return }

  has_three = draft.few_free(dots) == 3
  if exits == 0 {
    // There's always one move, and a second only if the new dot can take part in it.
    @heap ^= Int(not has_three or draft.new_dot_free == 0)
  } else {
    if has_three and draft.new_dot_free == 0 { return }
    @heap ^= Int(has_three)
    survey.shared &= ~exits
    survey.pendants |= exits
  }

  survey.regions &= ~only(region)
}

// Returns the first of these regions, and all that are tied to it.
inline fn Outcome.land_around(self, regions: u64) -> u64 {
  var others = regions & (regions - 1), dots = @live[regions.trailing_zeros()]
  while others != 0 {
    before = others
    each_bit(before, region => {
      is_tied = @live[region] & dots != 0
      dots |= if is_tied { @live[region] } else { 0 }
      others ^= u64(is_tied) << region
    })

    if others == before { break }
  }

  regions & ~others
}

// These two write a region at `start`, and return its end.
inline fn Outcome.add_small_region(edit self, dots: Dots, start: Int) -> Int {
  var end = start
  each_bit(dots, dot => {
    @cells[end] = @dot_cells[dot]
    end += 1
  })

  @cells[end - 1] |= ends_boundary
  end
}

inline fn Outcome.add_region(edit self, draft: Draft, region: Region, start: Int) -> Int {
  var first = start, end = start, previous = -1
  for cell in draft.cells[region.start..region.end] {
    // A place that isn't kept is written over, which is quicker than a branch.
    dot = dot_of(cell)
    is_kept = (draft.free[dot] != 0) & (dot != previous)
    @cells[end] = @dot_cells[dot]
    end += Int(is_kept)
    previous = if is_kept { dot } else { previous }
    if cell & ends_boundary == 0 or end == first { continue }

    // A boundary is a cycle, so its last place is next to its first.
    end -= Int((end > first + 1) & (dot_of(@cells[first]) == previous))
    if end == first + 2 and (@cells[first] | @cells[first + 1]) >> 8 == 1 {
      @cells[first] += 1 << 8
      end -= 1
    }

    @cells[end - 1] |= ends_boundary
    (first, previous) = (end, -1)
  }

  end
}
