import /src/convert
import /src/moves { Mover }
import /src/position { Position }
import /src/reference { Reference }
import /src/samples { roomy }
import ./examples
import ./large_lands { Folded }
import ./strings

fn outcomes(land: [Cell], new_dot: Int = 3) -> List<Outcome> {
  var found = List<Outcome>(), splicer = Splicer.new(Capacity(new_dot))
  splicer.each_outcome(land, outcome => found.push(outcome))
  found
}

fn move_count(shape: Str, free: Str) -> Int {
  [land] = examples.lands_in(examples.simplified(examples.cells_of(convert.parse(shape, free)), 3))
    else panic("an example is one land")
  outcomes(land).size
}

test move_count {
  // A loop has none, one or two of the other dots on its emptier side, and all joins are alike.
  "a.b.c.d.e.f", "333333" => 4
  "a.b.c.d.e", "33333"    => 4

  // There are six curves, and the pendant can be used up.
  "abcd|ae", "11111"      => 7

  // These boundaries look alike, but lead to different regions.
  "a.b.c.d|ab", "1111"    => 5
}

test "a land's moves lead to the same values as the model's" (seed: u64, max_free: u8) {
  (lands, new_dot) = examples.random_lands(seed, max_free: 6 + Int(max_free) % 7)
  var plain = Reference.new(Capacity(new_dot), roomy)
  for land in lands {
    found = outcomes(land, new_dot).map(outcome => examples.plain_value(outcome, edit plain))
    expected = convert.to_game(examples.position_of(land), new_dot)
      .successors()
      .map(next => Int(plain.value(convert.of_game(next))))
    expect Set.of(found) == Set.of(expected)
  }
}

test "a visit that fails leaves the splicer fit for another land" {
  land = examples.cells_of(convert.parse("ab.c.d", "2233"))
  stop = each(0..12)
  var splicer = Splicer.new(3), count = 0, found = List<List<List<Cell>>>()
  splicer.each_outcome(land, _ => {
    if count == stop { fail cells.TooLarge {} }
    count += 1
  }) catch _ {}

  splicer.each_outcome(land, outcome => found.push(examples.lands_in(outcome)))
  expect found == outcomes(land).map(examples.lands_in)
}

fn folded(outcome: Outcome, new_dot: Int) -> Folded {
  var sum = Folded { lands: [], heap: outcome.heap }
  for land in examples.lands_in(outcome) {
    ordered = examples.in_order(land)
    expect strings.is_packable(ordered)
    part = large_lands.folded(examples.position_of(ordered), new_dot, sum.heap)
    sum = Folded { lands: (sum.lands + part.lands).sorted(), heap: part.heap }
  }

  sum
}

// This needs no values, so the land can be of any size.
fn expect_plain_moves(position: Position, new_dot: Int) {
  start = examples.simplified(examples.cells_of(position), new_dot)
  expect folded(start, new_dot) == large_lands.folded(position, new_dot)
  for land in examples.lands_in(start).map(examples.in_order) {
    var expected = Set<Folded>(), mover = Mover.new(Capacity(new_dot))
    mover.each_successor(examples.position_of(land), next => {
      expected.add(large_lands.folded(next, new_dot))
    })

    expect Set.of(outcomes(land, new_dot).map(outcome => folded(outcome, new_dot))) == expected
  }
}

test "a land's moves lead to the same positions as the plain search's" (seed: u64, max_free: u8) {
  game = samples.random_game(seed, max_free: Int(max_free) % 24)
  for land in convert.lands(convert.of_game(game)) { expect_plain_moves(land, game.new_dot) }
}

test "so do the moves of a large land" {
  (count, capacity, new_dot) = each((63, 12, 2), (30, 4, 3), (40, 3, 3), (20, 8, 3))
  dots = List.filled(count, capacity)
  land = large_lands.grown(each(1, 2, 3), dots, Capacity(new_dot))
  expect land.places.size >= 70
  expect_plain_moves(land, new_dot)
}

// A cut here makes the 64th dot, the 64th region and the 254th place.
test "so do the moves of a land at all three limits" {
  set_time_limit(120s)
  land = large_lands.at_the_limits()
  expect land.free.size == cells.max_dots
    and land.region_count() == cells.max_regions
    and land.places.size == cells.max_places
  expect_plain_moves(land, 3)
}

test "so do the moves among boundaries that look alike" (seed: u64, is_spent: Bool) {
  expect_plain_moves(samples.look_alikes(seed), if is_spent { 2 } else { 3 })
}

test "so do the moves among copies that differ a little" (seed: u64, is_spent: Bool) {
  land = convert.arranged(samples.copies_of_a_boundary(seed, branches.many_shared, slips: 0.1))
  expect_plain_moves(land, if is_spent { 2 } else { 3 })
}

// Trying each subset of the copies would give 16 times as many cuts.
test "the moves grow only in step with the copies of a boundary" (seed: u64) {
  counts = [3, 7].map(count => {
    start = examples.simplified(
      examples.cells_of(convert.arranged(samples.copies_of_a_boundary(seed, count))),
      3,
    )
    examples.lands_in(start).sum(land => outcomes(examples.in_order(land)).size)
  })

  expect counts[1] <= 3 * counts[0]
}

test "a branch with a pendant isn't taken for one with a plain dot there" {
  land = convert.parse("a.b.c.d.e.f.g|ahi|bjk|clm|dno|epq|frs|it|ku|mv", "1111112313131313131111")
  expect_plain_moves(land, 3)
}
