import random
import /src/convert
import /src/model
import /src/position { Position }
import /src/reference { Reference }
import /src/samples { roomy, start_of }
import ./coloring { Coloring }
import ./examples
import ./facts
import ./splicing { Splicer }

fn starts_for(position: Position) -> List<Start> {
  lands = convert.lands(position).map(examples.cells_of)
  List.filled_by(8, heap => Start { lands, heap })
}

// With so little effort in a round, even a small game has all the workers in it at once.
test "workers that share a search find the plain one's value" (seed: u64, max_free: u8) {
  game = samples.random_game(seed, max_free: 7 + Int(max_free) % 6)
  var team = Team.new(Capacity(game.new_dot), each(256, roomy), effort: each(1, 200))
  var plain = Reference.new(Capacity(game.new_dot), roomy)
  expect team.find_lost(starts_for(convert.of_game(game))) == plain.value(convert.of_game(game))
}

test "each worker takes a share, and the team can be asked again" {
  var team = Team.new(3, roomy, effort: 200)
  for count, value in [0, 0, 0, 1, 1, 1, 0, 0] {
    starts = starts_for(start_of(count, 3))
    expect team.find_lost(starts[..2]) == value
    expect team.find_lost(starts[1 - value..2 - value]) is none
  }

  expect team.workers.size == team_size
  expect team.workers.all(worker => 10 * worker.visits > team.visits())
}

test "a game that the network hasn't learned is searched by size, by one worker" {
  (capacity, new_dot) = each((10, 3), (9, 2))
  position = convert.of_game(model.start([capacity, 2], new_dot))
  var team = Team.new(Capacity(new_dot), roomy, effort: 200)
  var plain = Reference.new(Capacity(new_dot), roomy)
  expect team.find_lost(starts_for(position)) == plain.value(position)
  expect team.guide == :size and team.workers.size == 1
}

// Returns the hash of every land that can come of these.
fn hashes_below(starts: [Start], new_dot: Capacity) -> Set<u32> {
  var splicer = Splicer.new(new_dot), coloring = Coloring.new(), hashes = Set<u32>()
  var to_do = starts[0].lands.flat_map(land => examples.lands_in(splicer.simplified(land)))
  while to_do.pop() is some(land) {
    if not hashes.add(coloring.hash(land)) { continue }
    splicer.each_outcome(land, outcome => to_do.append(examples.lands_in(outcome)))
  }

  hashes
}

test "the value is the same if every hash collides with a misleading record" (seed: u64) {
  var rng = random.new(seed)
  game = samples.random_game(seed, max_free: 9)
  starts = starts_for(convert.of_game(game))
  var team = Team.new(Capacity(game.new_dot), roomy, effort: 200)
  for hash in hashes_below(starts, Capacity(game.new_dot)) {
    fact = if rng.chance(0.5) { facts.value_is(rng.below(3)) } else { u8(rng.between(1, 127)) }
    team.lore.facts.record(hash, "", fact, 1)
  }

  var plain = Reference.new(Capacity(game.new_dot), roomy)
  expect team.find_lost(starts) == plain.value(convert.of_game(game))
}

// With so few hashes, most options look like twins, and most hints are about some other land.
test "the value is the same if different lands share a hash" (seed: u64, max_free: u8) {
  game = samples.random_game(seed, max_free: 7 + Int(max_free) % 5)
  value = Reference.new(Capacity(game.new_dot), roomy).value(convert.of_game(game))
  for hash_mask in [0, 0x8000_0001, 0xe001_0003] {
    var team = Team.new(Capacity(game.new_dot), roomy, effort: 200, hash_mask: u32(hash_mask))
    expect team.find_lost(starts_for(convert.of_game(game))) == value
  }
}

test "the published values of Sprouts, if every land has the same hash" {
  var team = Team.new(3, each(512, roomy), effort: 200, hash_mask: 0)
  for count, value in [0, 0, 0, 1, 1, 1] {
    starts = starts_for(start_of(count, 3))
    expect team.find_lost(starts) == value
  }

  expect team.lore.facts.hint(0) != 0
}
