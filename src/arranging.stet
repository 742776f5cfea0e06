// Writes a land out in an order that depends only on its shape.
//
// The game is the same whichever way the regions and boundaries are listed, wherever each cycle
// starts, and if all of one region's boundaries are reversed. Each of those is decided here: first
// by the dots that are already written, and then by fingerprints. What's still tied is left to
// `Choices`.
import ./fingerprints { Fingerprints }
import ./hashing { mix }
import ./position { Position, refill }

// A path through the tree of ties. An arrangement follows it as far as it goes, and then extends it
// by taking the first candidate of each further tie.
pub type Choices { path: List<Choice> = [], depth: Size = 0 }

data Choice { taken: Size, count: Size }

pub fn Choices.new() -> Choices { Choices {} }

pub fn Choices.restart(edit self) { @path.clear() }

// Abandons all that's below the first few ties, and moves on to the next path. Returns how many
// choices it shares with the last one, or none if there are no more paths.
pub fn Choices.advance(edit self, max_depth_kept: Size) -> Size? {
  @path.truncate(max_depth_kept)
  loop {
    choice = try @path.pop()
    if choice.taken + 1 < choice.count {
      @path.push(Choice { ..choice, taken: choice.taken + 1 })
      return @path.size - 1
    }
  }
}

pub fn Choices.length(self) -> Size { @path.size }

// Counts the candidates that are still to come at this path's ties.
pub fn Choices.untried(self) -> Int { @path.sum(choice => choice.count - choice.taken - 1) }

fn Choices.pick(edit self, count: Size) -> Size {
  if count == 1 { return 0 }
  if @depth == @path.size { @path.push(Choice { taken: 0, count }) }
  @depth += 1
  @path[@depth - 1].taken
}

// A way to go on: a region and whether it's reversed, or a boundary and the place to start it at.
// The lowest rank comes first, and then the lowest hash.
data Candidate { rank: Int, hash: u64, index: Int, start: Int = 0, is_reversed: Bool }

// Dots are ranked in the order that they're written.
const unranked = 1 << 56

pub type Arranger {
  pub readonly arranged: Position = Position {},
  pub readonly prints: Fingerprints,
  ranks: List<Int> = [],
  regions_left: List<Int> = [],
  boundaries_left: List<Int> = [],
  ties: List<Candidate> = [],
  unshared: List<Candidate> = [],
}

pub fn Arranger.new() -> Arranger { Arranger { prints: Fingerprints.new() } }

// Call this once for a land, and then `arrange` for each path.
pub fn Arranger.prepare(edit self, land: Position) {
  @prints.compute(land)
  @arranged.reset(land.free)
}

// Takes longer to tell the land's places apart, and so leaves fewer ties.
pub fn Arranger.sharpen(edit self, land: Position) { @prints.sharpen(land) }

pub fn Arranger.arrange(edit self, land: Position, edit choices: Choices) {
  choices.depth = 0
  @arranged.keep_regions(0)
  refill(edit @ranks, land.free.size, unranked)
  @regions_left.clear()
  for region in 0..land.region_count() { @regions_left.push(region) }
  while not @regions_left.is_empty() {
    @offer_regions(land)
    chosen = @ties[choices.pick(@ties.size)]
    @add_region(land, @regions_left.swap_remove(chosen.index), chosen.is_reversed, edit choices)
  }
}

fn Arranger.offer_regions(edit self, land: Position) {
  @ties.clear()
  for index in 0..@regions_left.size {
    region = @regions_left[index]
    var rank = unranked
    for dot in land.region(region) { rank = min(rank, @ranks[dot]) }
    if @ties.first() is some(best) and best.rank < rank { continue }
    if @is_repeated_loop(land, region) { continue }

    var forward = u64(0), backward = u64(0), can_differ = false
    for boundary in land.first_boundary(region)..land.boundary_limit(region) {
      dots = land.boundary(boundary)
      start = land.boundary_starts[boundary]
      if dots.size > 2 and @prints.is_shared[boundary] { can_differ = true }
      var previous = u64(@ranks[dots[dots.size - 1]])
      for at, dot in dots {
        own = u64(@ranks[dot])
        following = u64(@ranks[dots[if at + 1 < dots.size { at + 1 } else { 0 }]])
        forward +%= mix(@prints.forward[start + at] +% own +% following.rotate_left(32))
        backward +%= mix(@prints.backward[start + at] +% own +% previous.rotate_left(32))
        previous = own
      }
    }

    offer(edit @ties, Candidate { rank, hash: forward, index, is_reversed: false })

    // Equal hashes mean that the unshared boundaries are their own mirror image, as a group. So is
    // any boundary of one or two places, and if that's all there is, the tie needn't be tried.
    if can_differ or backward != forward {
      offer(edit @ties, Candidate { rank, hash: backward, index, is_reversed: true })
    }
  }
}

// Loops at a dot of high capacity can leave many regions that have only that dot, and one stands
// for all. `is_repeated_region` in moves.stet also matches longer boundaries, as they're written.
// Here that would make the number of paths, and so the string, depend on how the land is drawn.
inline fn Arranger.is_repeated_loop(self, land: Position, region: Int) -> Bool {
  dots = land.region(region)
  dots.size == 1 and @ties.any(tie => land.region(@regions_left[tie.index]) == dots)
}

fn Arranger.add_region(
  edit self,
  land: Position,
  region: Int,
  is_reversed: Bool,
  edit choices: Choices,
) {
  hashes = if is_reversed { @prints.backward[..] } else { @prints.forward[..] }
  @unshared.clear()
  for boundary in land.first_boundary(region)..land.boundary_limit(region) {
    if @prints.is_shared[boundary] {
      @boundaries_left.push(boundary)
      continue
    }

    own = hashes[land.boundary_starts[boundary]..land.boundary_starts[boundary + 1]]
    start = own.find_min_by(hash => hash) else panic("a simplified boundary has a place")
    @unshared.push(Candidate {
      rank: unranked,
      hash: own[start],
      index: boundary,
      start,
      is_reversed,
    })
  }

  while not @boundaries_left.is_empty() {
    @ties.clear()
    for index, boundary in @boundaries_left {
      first_place = land.boundary_starts[boundary]
      for start, dot in land.boundary(boundary) {
        hash = hashes[first_place + start]
        offer(edit @ties, Candidate { rank: @ranks[dot], hash, index, start, is_reversed })
      }
    }

    // The rest keep their order, so that copies which were side by side stay so on the first path.
    chosen = @ties[choices.pick(@ties.size)]
    dots = land.boundary(@boundaries_left.remove(chosen.index))
    add_boundary(edit @arranged, edit @ranks, dots, chosen)
  }

  // Unshared boundaries with the same fingerprint are interchangeable, so their ties don't matter.
  @unshared.sort_by(candidate => candidate.hash)
  for chosen in @unshared {
    add_boundary(edit @arranged, edit @ranks, land.boundary(chosen.index), chosen)
  }

  @arranged.end_region()
}

// Keeps in `ties` the best of the candidates that have been offered.
inline fn offer(edit ties: List<Candidate>, candidate: Candidate) {
  if ties.first() is some(best) {
    if (candidate.rank, candidate.hash) > (best.rank, best.hash) { return }
    if (candidate.rank, candidate.hash) < (best.rank, best.hash) { ties.clear() }
  }

  ties.push(candidate)
}

fn add_boundary(edit arranged: Position, edit ranks: [Int], dots: [Size], how: Candidate) {
  step = if how.is_reversed { dots.size - 1 } else { 1 }
  var at = how.start
  for _ in 0..dots.size {
    dot = dots[at]
    ranks[dot] = min(ranks[dot], arranged.places.size)
    arranged.places.push(dot)
    at += step
    if at >= dots.size { at -= dots.size }
  }

  arranged.end_boundary()
}
