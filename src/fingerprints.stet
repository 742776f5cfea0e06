// Hashes that tell a land's places apart by their surroundings alone, and not by how the land
// happens to be written. They guide the canonical order. A collision could give a land a second
// string, but never give two lands the same one.
import ./hashing { mix, odd_factor }
import ./position { Position, refill, several }

// For each place, `forward` and `backward` hash its whole boundary as it reads from there in that
// direction. A boundary is shared if one of its dots is also in another region. The fingerprints of
// one that isn't shared describe it completely.
pub type Fingerprints {
  pub readonly forward: List<u64> = [],
  pub readonly backward: List<u64> = [],
  pub readonly is_shared: List<Bool> = [],
  homes: List<Int> = [],
  looks: List<u64> = [],
  colors: List<u64> = [],
  last_seen: List<Int> = [],
}

pub fn Fingerprints.new() -> Fingerprints { Fingerprints {} }

pub fn Fingerprints.compute(edit self, land: Position) {
  land.find_homes(edit @homes)
  @color_dots(land)
  @hash_boundaries(land)
}

// Call this after `compute`, which looks only as far as the next regions. It takes in the whole
// land, by spreading the hashes one region further in each round.
pub fn Fingerprints.sharpen(edit self, land: Position) {
  for _ in 0..land.region_count() {
    for region in 0..land.region_count() {
      start = land.boundary_starts[land.first_boundary(region)]
      var forward = u64(0), backward = u64(0)
      for at in start..start + land.region(region).size {
        forward +%= mix(@forward[at])
        backward +%= mix(@backward[at])
      }

      // Both directions count alike, since a region may be mirrored.
      for at, dot in land.region(region) {
        @colors[dot] +%= mix(@forward[start + at] +% forward)
          +% mix(@backward[start + at] +% backward)
      }
    }

    @hash_boundaries(land)
  }
}

fn Fingerprints.hash_boundaries(edit self, land: Position) {
  refill(edit @forward, land.places.size, 0)
  refill(edit @backward, land.places.size, 0)
  refill(edit @last_seen, land.free.size, 0)
  @is_shared.clear()
  for boundary in 0..land.boundary_count() {
    dots = land.boundary(boundary)
    start = land.boundary_starts[boundary]
    @is_shared.push(dots.any(dot => @homes[dot] == several))
    edit forward = @forward[start..start + dots.size]
    edit backward = @backward[start..start + dots.size]
    describe_places(dots, @colors, edit @last_seen, edit forward, edit backward)
    if dots.size == 1 { continue }
    hash_rotations(edit forward)
    backward.reverse()
    hash_rotations(edit backward)
    backward.reverse()
  }
}

// A dot's look is what it has itself. Its color adds the looks of its neighbors, its boundaries and
// its regions.
fn Fingerprints.color_dots(edit self, land: Position) {
  @looks.clear()
  for dot, free in land.free {
    @looks.push(mix(u64(2 * free + Int(@homes[dot] == several))))
  }

  refill(edit @colors, land.free.size, 0)
  for region in 0..land.region_count() {
    var region_look = u64(0)
    for dot in land.region(region) { region_look +%= @looks[dot] }
    for boundary in land.first_boundary(region)..land.boundary_limit(region) {
      dots = land.boundary(boundary)
      var setting = mix(region_look)
      for dot in dots { setting +%= @looks[dot] }

      var previous = dots[dots.size - 1]
      for dot in dots {
        side = mix(setting +% (@looks[previous] *% @looks[dot]))
        @colors[previous] +%= side *% (@looks[previous] | 1)
        @colors[dot] +%= side *% (@looks[dot] | 1)
        previous = dot
      }
    }
  }
}

// Describes each place by its dot's color, and how far it is in each direction to that dot's next
// place on the boundary.
inline fn describe_places(
  dots: [Size],
  colors: [u64],
  edit last_seen: [Int],
  edit forward: [u64],
  edit backward: [u64],
) {
  for at, dot in dots { last_seen[dot] = at }
  for at, dot in dots {
    earlier = replace(edit last_seen[dot], at)
    gap = if earlier < at { at - earlier } else { at - earlier + dots.size }
    description = mix(colors[dot] +% u64(gap))
    forward[earlier] = description
    backward[at] = description
  }
}

// Replaces each item with a polynomial hash of the whole cycle, read from that item on.
inline fn hash_rotations(edit cycle: [u64]) {
  var hash = u64(0), power = u64(1)
  for item in reverse cycle {
    hash = (hash *% odd_factor) +% item
    power *%= odd_factor
  }

  // Starting one place earlier moves that item from the highest power to the lowest.
  for at in reverse 0..cycle.size {
    hash = (hash *% odd_factor) +% (cycle[at] *% (1 -% power))
    cycle[at] = hash
  }
}
