// Makes games and lands for the tests.
import random
import ./board { Board }
import ./convert
import ./model { Game }
import ./position { Position }
import ./rules { Capacity, Group, Rules }

// A table of this many bytes has room to spare for the tests' games.
pub const roomy = 1 << 20

// Returns a board that has a dot of each capacity, and no curves.
pub fn board_of(capacities: [Int], new_dot: Capacity = 3) -> Board {
  Board.new(Rules.new(capacities.map(each => Group { count: 1, capacity: u32(each) }), new_dot))
}

// Returns the position at the start of a game whose dots all have one capacity.
pub fn start_of(count: Int, capacity: Int) -> Position {
  convert.of_game(model.start(List.filled(count, capacity), 3))
}

// Returns the start of a game in which each digit is a dot's capacity.
pub fn game_of_digits(digits: Str, new_dot: Int) -> Game {
  model.start(digits.bytes.map(digit => Int(digit - '0')), new_dot)
}

// Starts with up to six dots of mixed capacities, and plays at random until there are at most
// `max_free` free connections in reach.
pub fn random_game(seed: u64, max_free: Int) -> Game {
  var rng = random.new(seed)
  capacities = List.filled_by(rng.below(5) + 2, _ => [3, 3, 3, 3, 0, 1, 2, 4, 5, 6][rng.below(10)])
  var game = model.start(capacities, if rng.below(4) == 0 { 2 } else { 3 })
  while free_in_reach(game) > max_free {
    game = rng.choice(game.successors()) else panic("a dot in reach has a move")
  }

  game
}

// Counts the free connections of the dots that could be used in the next move.
fn free_in_reach(game: Game) -> Int {
  var dots = Set<Int>()
  for region in game.regions {
    members = Set.of(region.flatten()).keys()
    if members.sum(dot => game.capacities[dot] - game.ends[dot]) >= 2 { dots.extend(members) }
  }

  dots.keys().sum(dot => game.capacities[dot] - game.ends[dot])
}

// Returns a land with a few boundaries in one region, which are alike enough to be mistaken for
// each other or for their mirror images. Random play seldom leaves such a region.
pub fn look_alikes(seed: u64) -> Position {
  var rng = random.new(seed), free = List<Size>(), region: model.Region = []
  (size, most_free) = (rng.between(2, 4), rng.between(1, 3))
  for _ in 0..rng.between(2, 3) {
    var boundary = List.filled_by(size, at => free.size + at)
    for _ in 0..size { free.push(rng.between(1, most_free)) }
    if size == 4 and rng.chance(0.5) { boundary[2] = boundary[0] }
    region.push(boundary)
  }

  var all_regions: List<model.Region> = [region]
  if rng.chance(0.5) {
    all_regions.push([[region[0][0], free.size]])
    free.push(rng.between(1, 3))
  }

  convert.lands(convert.of_regions(all_regions, free))[0]
}

// Returns a land whose first region has a dot with two free connections, and copies of one boundary
// of a random game, each with the regions behind it. With `slips` above 0, that's the chance that a
// copy is mirrored, and that each of its dots has one more free connection.
pub fn copies_of_a_boundary(seed: u64, count: Int, slips: F64 = 0.0) -> Position {
  var rng = random.new(seed), free: List<Size> = [2], all_regions: List<model.Region> = [[[0]]]
  land = convert.lands(convert.of_game(random_game(seed, max_free: 8))).first()
    else convert.parse("a", "2")
  var behind = convert.regions(land)
  boundary = behind.remove(rng.below(behind.size))[0]
  for _ in 0..count {
    own = boundary.map(dot => free.size + dot)
    all_regions[0].push(if rng.chance(slips) { own.reversed() } else { own })
    for region in behind {
      all_regions.push(region.map(dots => dots.map(dot => free.size + dot)))
    }

    for had in land.free { free.push(had + Int(rng.chance(slips))) }
  }

  convert.lands(convert.of_regions(all_regions, free))[0]
}

// Returns a small drawing, whose outside is its first boundary. Half are rings of dots that all
// look alike from nearby, with a region behind each few of them, since random play seldom makes
// those.
fn small_drawing(edit rng: random.Rng) -> Position {
  if rng.chance(0.5) {
    game = random_game(u64(rng.below(1 << 32)), max_free: 10)
    return convert.lands(convert.of_game(game)).first() else convert.parse("a", "2")
  }

  (width, count, has_center) = (rng.between(1, 3), rng.between(2, 3), rng.chance(0.5))
  var ring = List.filled_by(width * count, dot => dot), free: List<Size> = List.filled(ring.size, 1)
  behind = ring.chunks(width).map(dots => dots.list())
  if rng.chance(0.3) { rng.shuffle(edit ring) }
  var all_regions: List<model.Region> = [[ring]]
  for dots in behind {
    all_regions.push([if has_center or width == 1 { dots + [ring.size] } else { dots }])
  }

  free.push(1)
  convert.of_regions(all_regions, free)
}

pub type Layout = side_by_side | nested | scattered | round_a_dot | in_loops | in_a_ring

// Returns a land with copies of one or two small drawings, and some of their mirror images.
pub fn copies_of_drawings(seed: u64, count: Int, layout: Layout) -> Position {
  var rng = random.new(seed), free: List<Size> = List.filled(count, 2)
  var all_regions: List<model.Region> = [[[0]]]
  drawings = List.filled_by(rng.between(1, 2), _ => small_drawing(edit rng))
  for index in 0..count {
    drawing = drawings[rng.below(drawings.size)]
    var added =
      convert.regions(drawing).map(region => region.map(dots => dots.map(dot => free.size + dot)))
    free.extend(drawing.free)
    var outside = added.remove(0)
    if rng.chance(0.5) { outside = outside.map(dots => dots.reversed()) }
    match layout {
      :side_by_side => all_regions[0].append(outside)
      :nested => all_regions[all_regions.size - 1].append(outside)
      :scattered => all_regions[rng.below(all_regions.size)].append(outside)
      :round_a_dot => all_regions[0][0].append(outside[0] + [outside[0][0], 0])
      :in_loops => all_regions.push(outside + [[0]])
      :in_a_ring => all_regions.push(outside + [[index, (index + 1) % count]])
    }

    all_regions.append(added)
  }

  convert.lands(convert.of_regions(all_regions, free))[0]
}
