// Turns positions into the other forms that tests use, and back: text, plain lists, the model's
// games, lands and canonical strings.
import ./model { Game }
import ./packing
import ./position { Position }
import ./rules { Ending }
import ./simplify { Simplifier }
import ./sums { Collector, Sums }

// Reads a position such as "abac.d|bd". The dots are a, b, c and so on, a period ends a boundary,
// and a bar ends a region. `free` has a digit for each dot's free connections.
pub fn parse(shape: Str, free: Str) -> Position {
  var position = Position { free: free.bytes.map(digit => Size(digit - '0')) }
  for region in shape.split('|') {
    for boundary in region.split('.') {
      position.add_boundary(boundary.bytes.map(letter => Size(letter - 'a')))
    }

    position.end_region()
  }

  position
}

pub fn shape(position: Position) -> Text {
  regions(position)
    .map(region => region.map(dots => dots.map(dot => u8(dot + 97)).utf8_lossy()).join("."))
    .join("|")
}

pub fn regions(position: Position) -> List<model.Region> {
  List.filled_by(position.region_count(), region => {
    first = position.first_boundary(region)
    List.filled_by(position.boundary_limit(region) - first, offset => {
      position.boundary(first + offset).map(dot => Int(dot))
    })
  })
}

pub fn of_game(game: Game) -> Position {
  free = List.filled_by(game.ends.size, dot => Size(game.capacities[dot] - game.ends[dot]))
  of_regions(game.regions, free)
}

pub fn of_regions(all_regions: [model.Region], free: [Size]) -> Position {
  var position = Position { free: free.list() }
  for region in all_regions {
    for boundary in region { position.add_boundary(boundary.map(dot => Size(dot))) }
    position.end_region()
  }

  position
}

// The model has to know which dots have curves, so each is given one curve end that's already paid
// for.
pub fn to_game(position: Position, new_dot: Int) -> Game {
  Game {
    capacities: position.free.map(free => free + 1),
    ends: List.filled(position.free.size, 1),
    regions: regions(position),
    new_dot,
  }
}

pub fn lands(position: Position) -> List<Position> {
  var found = List<Position>(), simplifier = Simplifier.new()
  simplifier.each_land(position, land => found.push(land))
  found
}

// Returns the land as the searches get it, in its canonical order.
pub fn arranged(land: Position) -> Position {
  var sums = Sums {}, collector = Collector.new(:normal, :search)
  collector.add(edit sums, land, 0)
  packing.unpack(sums.lands(0)[0])
}

// Returns the different simplified positions among these, each as its lands' canonical strings.
pub fn sums_of(positions: [Position], ending: Ending) -> Set<List<List<u8>>> {
  var sums = Sums {}, collector = Collector.new(ending, :search)
  for position in positions { collector.add(edit sums, position, 0) }
  Set.of(List.filled_by(sums.list.size, index => sums.lands(index).map(land => land.list())))
}
