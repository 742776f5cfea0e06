import ./convert
import ./samples

fn successors(land: Position, new_dot: Int = 3) -> List<Position> {
  var found = List<Position>(), mover = Mover.new(Capacity(new_dot))
  mover.each_successor(land, next => found.push(next))
  found
}

fn shapes_after(shape: Str, free: Str) -> Text {
  successors(convert.parse(shape, free)).map(convert.shape).join(" ")
}

test shapes_after {
  "a", "1"       => ""
  "a", "2"       => "ab|aab"
  "a.b", "11"    => "aacbbc"
  "a.b", "21"    => "ac|aac.b ac.b|aac aacbbc"
  "abac", "111"  => "abd|bacad abacd|cad bad|acabd bacd|cabd acd|cabad"
  "ab|ab", "11"  => "ab|abc|bac"
  "ab|a.b", "11" => "a.b|abc|bac ab|aacbbc"
}

test "a move uses two connections, and the new dot has what its curve leaves" {
  new_dot = each(2, 3)
  frees = successors(convert.parse("a.b", "21"), new_dot).map(next => next.free)
  expect frees[0] == [0, 1, new_dot - 2] and frees[2] == [1, 0, new_dot - 2]
}

test "equal dots are counted, and not tried one by one" {
  // A loop encloses from none to five of the other dots, and all joins are alike.
  expect successors(convert.parse("a.b.c.d.e.f", "333333")).size == 7
}

test "boundaries that look alike but lead to different regions aren't interchangeable" {
  // There are three joins in the first region, and three curves in the others.
  expect successors(convert.parse("a.b.c|ad|be", "11112")).size == 6
}

test "a land's moves lead to the same values as the model's" (seed: u64) {
  game = samples.random_game(seed, max_free: 6)
  for land in convert.lands(convert.of_game(game)) {
    found = successors(land, game.new_dot).map(next => convert.to_game(next, game.new_dot).value())
    expected = convert.to_game(land, game.new_dot).successors().map(next => next.value())
    expect Set.of(found) == Set.of(expected)
  }
}

test "boundaries that only look alike are each tried" (seed: u64) {
  land = samples.look_alikes(seed)
  expected = convert.to_game(land, 3).successors().map(convert.of_game)
  expect convert.sums_of(successors(land), :normal) == convert.sums_of(expected, :normal)
}

// Trying each subset of the copies would give 16 times as many cuts.
test "the moves grow only in step with the copies of a boundary" (seed: u64) {
  counts = [3, 7].map(
    count => successors(convert.arranged(samples.copies_of_a_boundary(seed, count))).size
  )
  expect counts[1] <= 3 * counts[0]
}

test "copies that differ a little are each tried" (seed: u64) {
  land = convert.arranged(samples.copies_of_a_boundary(seed, branches.many_shared, slips: 0.1))
  expected = convert.to_game(land, 3).successors().map(convert.of_game)
  expect convert.sums_of(successors(land), :normal) == convert.sums_of(expected, :normal)
}

fn empty_loops(position: Position) -> Int {
  convert.regions(position).count(region => region.flatten() is [dot] and position.free[dot] > 50)
}

test "of all the empty loops at a dot, only one is played in" (seed: u64, loops: u8) {
  game = samples.random_game(seed, max_free: 12)
  var lands = convert.lands(convert.of_game(game))
  for edit land in lands {
    dot = land.places[0]
    land.free[dot] = 100
    for _ in 0..2 + loops % 40 {
      land.add_boundary([dot])
      land.end_region()
    }

    start = convert.arranged(land)
    expect successors(start).count(next => empty_loops(next) < empty_loops(start)) == 1
  }
}
