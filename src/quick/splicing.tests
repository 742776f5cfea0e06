import /src/samples
import /src/search { Solver }
import ./examples

fn outcomes(land: [Cell], new_dot: Int = 3) -> List<Outcome> {
  var found = List<Outcome>(), splicer = Splicer.new(Capacity(new_dot))
  splicer.each_outcome(land, outcome => found.push(outcome))
  found
}

fn move_count(shape: Str, free: Str) -> Int {
  [land] = examples.lands_in(examples.simplified(examples.cells_of(samples.parse(shape, free)), 3))
    else panic("an example is one land")
  outcomes(land).size
}

test move_count {
  // A loop has none, one or two of the other dots on its emptier side, and all joins are alike.
  "a.b.c.d.e.f", "333333" => 4
  "a.b.c.d.e", "33333"    => 4

  // There are six curves, and the pendant can be used up.
  "abcd|ae", "11111"      => 7

  // These boundaries look alike, but lead to different regions.
  "a.b.c.d|ab", "1111"    => 5
}

test "a land's moves lead to the same values as the model's" (seed: u64, max_free: u8) {
  (lands, new_dot) = examples.random_lands(seed, max_free: 6 + Int(max_free) % 7)
  var solver = Solver.new(Capacity(new_dot), 1 << 20)
  for land in lands {
    found = outcomes(land, new_dot).map(outcome => examples.plain_value(outcome, edit solver))
    expected = samples.to_game(examples.position_of(land), new_dot)
      .successors()
      .map(next => Int(solver.value(samples.of_game(next))))
    expect Set.of(found) == Set.of(expected)
  }
}

test "a visit that fails leaves the splicer fit for another land" {
  land = examples.cells_of(samples.parse("ab.c.d", "2233"))
  stop = each(0..12)
  var splicer = Splicer.new(3), count = 0, found = List<List<List<Cell>>>()
  splicer.each_outcome(land, _ => {
    if count == stop { fail cells.TooLarge {} }
    count += 1
  }) catch _ {}

  splicer.each_outcome(land, outcome => found.push(examples.lands_in(outcome)))
  expect found == outcomes(land).map(examples.lands_in)
}
