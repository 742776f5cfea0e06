// A plain model of the game, written from the spec's words. It calls none of the program's code,
// simplifies nothing, and tries every move.

// A region is a list of boundaries, and a boundary is the cycle of dots that you meet along it.
pub type Region = List<List<Int>>
pub data Game { capacities: List<Int>, ends: List<Int>, regions: List<Region>, new_dot: Int }

pub fn start(capacities: [Int], new_dot: Int) -> Game {
  Game {
    capacities: capacities.list(),
    ends: List.filled(capacities.size, 0),
    regions: [List.filled_by(capacities.size, dot => List.filled(1, dot))],
    new_dot,
  }
}

// Returns the game after each possible move.
pub fn Game.successors(self) -> List<Game> {
  var games = List<Game>()
  for index, region in @regions {
    for a, first in region {
      for b in a..region.size {
        for i, from in first {
          for j, to in region[b] {
            if a == b and j < i { continue }
            var next = copy self
            next.ends[from] += 1
            next.ends[to] += 1
            if next.ends[from] > @capacities[from] or next.ends[to] > @capacities[to] { continue }
            next.ends.push(2)
            next.capacities.push(@new_dot)
            next.regions.remove(index)
            pieces = if a == b { @cuts(region, a, i, j) } else { @joins(region, a, i, b, j) }
            for piece in pieces { games.push(Game { ..next, regions: next.regions + piece }) }
          }
        }
      }
    }
  }

  games
}

// The walk that leaves a place, goes round its boundary and comes back to it.
fn Game.round_trip(self, boundary: List<Int>, at: Int) -> List<Int> {
  if @ends[boundary[at]] == 0 {
    boundary
  } else {
    boundary[at..].list() + boundary[..at + 1].list()
  }
}

fn Game.joins(self, region: Region, a: Int, i: Int, b: Int, j: Int) -> List<List<Region>> {
  middle: List<Int> = [@ends.size]
  var joined = copy region
  joined[a] = @round_trip(region[a], i) + middle + @round_trip(region[b], j) + middle
  joined.remove(b)
  [[joined]]
}

// Returns the two new regions, for each way to share out the other boundaries.
fn Game.cuts(self, region: Region, a: Int, i: Int, j: Int) -> List<List<Region>> {
  middle: List<Int> = [@ends.size]
  boundary = region[a]
  near = boundary[i..j + 1].list() + middle
  far = if i == j {
    @round_trip(boundary, i) + middle
  } else {
    boundary[j..].list() + boundary[..i + 1].list() + middle
  }

  var others = copy region
  others.remove(a)
  List.filled_by(1 << others.size, sides => {
    var halves: List<Region> = [[near], [far]]
    for k, other in others { halves[(sides >> k) & 1].push(other) }
    halves
  })
}

// Returns the same game with its cycles turned and its lists sorted, so that games can be compared.
pub fn Game.in_order(self) -> Game {
  Game { ..self, regions: @regions.map(region => region.map(least_rotation).sorted()).sorted() }
}

pub fn least_rotation(cycle: List<Int>) -> List<Int> {
  List.filled_by(cycle.size, at => cycle[at..].list() + cycle[..at].list()).sorted()[0]
}

// Returns the Sprague-Grundy value, or the misère value.
pub fn Game.value(self, is_misere: Bool = false) -> Int {
  var known = Map<Game, Int>()
  @value_given(edit known, is_misere)
}

fn Game.value_given(self, edit known: Map<Game, Int>, is_misere: Bool) -> Int {
  key = @in_order()
  if known.get(key) is some(value) { return value }
  value =
    value_before(@successors().map(next => next.value_given(edit known, is_misere)), is_misere)
  known[key] = value
  value
}

// A value is the least number that isn't the value after some move. But the misère value is 1 if no
// move is left.
pub fn value_before(values: [Int], is_misere: Bool) -> Int {
  if is_misere and values.is_empty() { 1 } else { least_missing(values) }
}

pub fn least_missing(values: [Int]) -> Int {
  var value = 0
  while values.has(value) { value += 1 }
  value
}

// Returns the value of every position that can come of this game. To get further than `value` can,
// it leaves out dead dots and regions with no move, but it simplifies in no other way.
pub fn Game.all_values(self, is_misere: Bool = false) -> Map<Game, Int> {
  var known = Map<Game, Int>()
  _ = @live_value(edit known, is_misere)
  known
}

pub fn Game.live_value(self, edit known: Map<Game, Int>, is_misere: Bool) -> Int {
  live = @without_dead()
  if known.get(live) is some(value) { return value }
  values = live.successors().map(next => next.live_value(edit known, is_misere))
  value = value_before(values, is_misere)
  known[live] = value
  value
}

// The dots are numbered again, and each is given one curve end that's already paid for.
fn Game.without_dead(self) -> Game {
  free = List.filled_by(@ends.size, dot => @capacities[dot] - @ends[dot])
  regions = @regions
    .filter(region => Set.of(region.flatten()).keys().sum(dot => free[dot]) >= 2)
    .map(region => {
      region.map(dots => dots.filter(dot => free[dot] > 0)).filter(dots => not dots.is_empty())
    })

  dots = Set.of(regions.flatten().flatten()).keys()
  Game {
    capacities: dots.map(dot => free[dot] + 1),
    ends: List.filled(dots.size, 1),
    regions: regions.map(
      region => region.map(old_dots => old_dots.map(dot => dots.find(dot) else -1))
    ),
    new_dot: @new_dot,
  }.in_order()
}
