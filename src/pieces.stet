// Redraws a land in a standard way, for one that has too many arrangements to try.
//
// The boundaries are walked one at a time, and each walk labels its region and its dots. What's
// left then falls into pieces, which meet only at those labels. No choice in one piece affects
// another, so the ties of n copies of a drawing add up, where an Arranger's would multiply.
//
// A piece's hash describes it completely, so walks or pieces whose hashes tie are interchangeable.
// A collision could give a land a second drawing, but any drawing is of the same land.
import ./fingerprints { Fingerprints }
import ./hashing { mix }
import ./position { Position }

// Boundaries that are tied together by dots and regions that have no label yet.
type Piece = List<Size>

data Walk { boundary: Size, start: Size, is_reversed: Bool }

const unlabeled = 1 << 56

// A joint is a dot or a region, and the regions are numbered after the dots. `joints` has each
// boundary's, and `touching` has each joint's boundaries. `is_reversed` is for labeled regions.
// `hashes` remembers pieces, without which the ties of nested drawings would still multiply.
// `joint_met` and `boundary_met` have the number of the last split that reached each one.
type Redrawer {
  land: read Position,
  prints: read Fingerprints,
  joints: List<List<Size>>,
  touching: List<List<Size>>,
  labels: List<Int>,
  is_reversed: List<Bool>,
  hashes: Map<u64, u64> = Map(),
  splits: Size = 0,
  joint_met: List<Size>,
  boundary_met: List<Size>,
}

// Returns the same land, drawn alike however it came, but for its dots' numbers. Copies of a
// boundary are side by side. The fingerprints are the land's, and only narrow the ties.
pub fn standard_drawing(land: Position, prints: Fingerprints) -> Position {
  var redrawer = Redrawer.new(land, prints), walks = List<Walk>()
  redrawer.add_walks(List.filled_by(land.boundary_count(), boundary => Size(boundary)), edit walks)

  var drawing = Position { free: land.free }
  for _, region in walks.group_by(walk => redrawer.region_of(walk.boundary)) {
    for walk in region { drawing.add_boundary(redrawer.dots_along(walk)) }
    drawing.end_region()
  }

  drawing
}

fn Redrawer.new(land: Position, prints: Fingerprints) -> Redrawer {
  count = land.free.size + land.region_count()
  var joints = List<List<Size>>(), touching = List.filled(count, List<Size>())
  for region in 0..land.region_count() {
    for boundary in land.first_boundary(region)..land.boundary_limit(region) {
      joints.push(land.boundary(boundary).list() + [Size(land.free.size + region)])
      for joint in joints[boundary] { touching[joint].push(boundary) }
    }
  }

  Redrawer {
    land,
    prints,
    joints,
    touching,
    labels: List.filled(count, unlabeled),
    is_reversed: List.filled(count, false),
    joint_met: List.filled(count, 0),
    boundary_met: List.filled(land.boundary_count(), 0),
  }
}

fn Redrawer.region_of(self, boundary: Size) -> Size {
  @joints[boundary][@joints[boundary].size - 1]
}

fn Redrawer.dots_along(self, walk: Walk) -> List<Size> {
  var dots = @land.boundary(walk.boundary).list()
  dots.rotate_left(walk.start)
  if walk.is_reversed { dots[1..].reverse() }
  dots
}

fn Redrawer.add_walks(edit self, piece: Piece, edit walks: List<Walk>) {
  walk =
    @first_walks(piece).min_by(each => @hash_from(piece, each)) else panic("a piece has a walk")
  walks.push(walk)
  _ = @label(walk, piece.size)
  for rest in @split(piece, walk).sorted_by(each => @hash(each)) { @add_walks(rest, edit walks) }
}

// Hashes a piece as it's drawn from its best walk, along with the labels that it touches.
fn Redrawer.hash(edit self, piece: Piece) -> u64 {
  var key = u64(0)
  for boundary in piece {
    var own = mix(u64(2 * boundary + Int(@is_reversed[@region_of(boundary)])))
    for joint in @joints[boundary] { own = mix(own +% u64(@labels[joint])) }
    key +%= own
  }

  if @hashes.get(key) is some(known) { return known }
  hash =
    @first_walks(piece).map(walk => @hash_from(piece, walk)).min() else panic("a piece has a walk")
  @hashes[key] = hash
  hash
}

// Hashes a piece as it's drawn if this walk comes first.
fn Redrawer.hash_from(edit self, piece: Piece, walk: Walk) -> u64 {
  labeled = @label(walk, piece.size)
  region = @region_of(walk.boundary)
  var hash = mix(u64(@labels[region]))
  for dot in @dots_along(walk) {
    hash = mix(mix(hash +% u64(@labels[dot])) +% u64(@land.free[dot]))
  }

  for rest in @split(piece, walk) { hash +%= mix(@hash(rest)) }
  for joint in labeled { (@labels[joint], @is_reversed[joint]) = (unlabeled, false) }
  hash
}

// Returns the walks that may start a piece. They go on from the latest label, which is the lowest,
// so that one part of the land is finished before another is begun. Shared boundaries come first,
// since a land may have a million others that tie.
fn Redrawer.first_walks(self, piece: Piece) -> List<Walk> {
  var walks = List<Walk>(), best = (unlabeled + 1, false, u64(0))
  for boundary in piece {
    region = @region_of(boundary)
    for is_reversed in [false, true] {
      if @labels[region] != unlabeled and is_reversed != @is_reversed[region] { continue }
      prints = if is_reversed { @prints.backward[..] } else { @prints.forward[..] }
      for start, dot in @land.boundary(boundary) {
        rank = (
          min(@labels[dot], @labels[region]),
          not @prints.is_shared[boundary],
          prints[@land.boundary_starts[boundary] + start],
        )
        if rank < best {
          walks.clear()
          best = rank
        }

        if rank == best { walks.push(Walk { boundary, start, is_reversed }) }
      }
    }
  }

  walks
}

// Labels the walk's joints that have no label, and returns them. A piece is smaller than the one
// that it came from, so its size makes its labels lower than all that it touches.
fn Redrawer.label(edit self, walk: Walk, piece_size: Size) -> List<Size> {
  region = @region_of(walk.boundary)
  @is_reversed[region] = walk.is_reversed
  var labeled = List<Size>()
  for joint in @dots_along(walk) + [region] {
    if @labels[joint] != unlabeled { continue }
    @labels[joint] = piece_size * @labels.size + labeled.size
    labeled.push(joint)
  }

  labeled
}

// Returns the pieces that are left of one, once a walk in it is labeled.
fn Redrawer.split(edit self, piece: Piece, walk: Walk) -> List<Piece> {
  @splits += 1
  var pieces = List<Piece>()
  for first in piece {
    if first == walk.boundary or replace(edit @boundary_met[first], @splits) == @splits { continue }
    var found: Piece = [first], done = 0
    while done < found.size {
      for joint in @joints[found[done]] {
        if @labels[joint] != unlabeled or replace(edit @joint_met[joint], @splits) == @splits {
          continue
        }

        for next in @touching[joint] {
          if replace(edit @boundary_met[next], @splits) != @splits { found.push(next) }
        }
      }

      done += 1
    }

    pieces.push(found)
  }

  pieces
}
