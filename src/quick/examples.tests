// Lands in cells for the tests, and conversions back to the plain code's positions.
import random
import /src/convert
import /src/packing { Packer }
import /src/position { Position }
import /src/reference { Reference }
import /src/samples
import ./cells { Cell, dot_of, free_of }
import ./draft { Draft, Outcome }
import ./ordering { Orderer }

pub fn cells_of(land: Position) -> List<Cell> {
  var packer = Packer.new()
  packer.pack(land)
  cells.of_land(packing.unpack(packer.packed()))
}

// Gives each pendant its dead end again.
pub fn position_of(land: [Cell]) -> Position {
  var position = Position { free: List.filled(64, 0) }, pendants = Set<Int>()
  for cell in land {
    position.places.push(dot_of(cell))
    position.free[dot_of(cell)] = free_of(cell)
    if cell & cells.pendant != 0 { pendants.add(dot_of(cell)) }
    if cell & cells.ends_boundary != 0 { position.end_boundary() }
    if cell & cells.ends_region != 0 { position.end_region() }
  }

  for dot in pendants {
    position.add_boundary([Size(dot), position.free.size])
    position.end_region()
    position.free.push(1)
  }

  position
}

pub fn simplified(land: [Cell], new_dot: Int) -> Outcome {
  var draft = Draft { new_dot_free: u8(new_dot - 2) }, outcome = Outcome.new()
  _ = draft.load(land)
  outcome.simplify(draft)
  outcome
}

pub fn lands_in(outcome: Outcome) -> List<List<Cell>> {
  List.filled_by(outcome.land_count, index => outcome.land(index).list())
}

// Returns the fully simplified lands of a random game, and its new dots' capacity.
pub fn random_lands(seed: u64, max_free: Int) -> (List<List<Cell>>, Int) {
  game = samples.random_game(seed, max_free)
  lands = convert.lands(convert.of_game(game))
  (lands.flat_map(land => lands_in(simplified(cells_of(land), game.new_dot))), game.new_dot)
}

pub fn plain_value(outcome: Outcome, edit plain: Reference) -> Int {
  var total = Int(outcome.heap)
  for land in lands_in(outcome) { total ^= plain.value(position_of(land)) }
  total
}

// Returns the same land with its dots renamed, its lists shuffled, its cycles turned, and some of
// its regions mirrored.
pub fn scrambled(land: [Cell], edit rng: random.Rng) -> List<Cell> {
  var names = List.filled_by(64, dot => u16(dot)), other = List<Cell>()
  var regions = split_after(land, cells.ends_region)
  rng.shuffle(edit names)
  rng.shuffle(edit regions)
  for region in regions {
    var boundaries = split_after(region, cells.ends_boundary)
    rng.shuffle(edit boundaries)
    is_mirrored = rng.below(2) == 0
    for edit boundary in boundaries {
      boundary.rotate_left(rng.below(boundary.size))
      if is_mirrored { boundary.reverse() }
      for cell in boundary { other.push((cell & 0xff00) | names[dot_of(cell)]) }
      other[other.size - 1] |= cells.ends_boundary
    }

    other[other.size - 1] |= cells.ends_region
  }

  other
}

fn split_after(land: [Cell], flag: Cell) -> List<List<Cell>> {
  var pieces: List<List<Cell>> = [[]]
  for cell in land {
    pieces[pieces.size - 1].push(cell)
    if cell & flag != 0 { pieces.push([]) }
  }

  pieces.pop()
  pieces
}

pub fn in_order(land: [Cell]) -> List<Cell> {
  var orderer = Orderer.new(), ordered = land.list()
  orderer.put_in_order(edit ordered)
  ordered
}
