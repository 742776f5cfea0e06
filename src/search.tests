import ./convert
import ./model
import ./reference { Reference }
import ./samples { roomy, start_of }

// Applegate, Jacobson and Sleator, "Computer Analysis of Sprouts" (1991), give the winners. Lemoine
// and Viennot, "Computer analysis of Sprouts with nimbers" (2010), found that each win has the
// value 1.
test "the published values of Sprouts" {
  var plain = Reference.new(3, roomy)
  expect List.filled_by(7, count => plain.value(start_of(count, 3))) == [0, 0, 0, 1, 1, 1, 0]
}

test "the plain search finds the model's value" (seed: u64) {
  game = samples.random_game(seed, max_free: 6)
  var plain = Reference.new(Capacity(game.new_dot), roomy)
  expect plain.value(convert.of_game(game)) == game.value()
}

// The model is too slow for these games, but it can make one move. If this holds of every game,
// then by induction every value is right, so no simplification ever changes a winner.
test "a value is the least that none of the model's moves leads to" (seed: u64, max_free: u8) {
  game = samples.random_game(seed, max_free: 7 + Int(max_free) % 6)
  var plain = Reference.new(Capacity(game.new_dot), roomy)
  values = game.successors().map(next => plain.value(convert.of_game(next)))
  expect plain.value(convert.of_game(game)) == model.least_missing(values)
}

// With no room for a record, one of these games can take 30 million visits.
test "a table that forgets gives the same value" (seed: u64) {
  set_time_limit(10m)
  game = samples.random_game(seed, max_free: 10)
  var plain = Reference.new(Capacity(game.new_dot), roomy)
  var forgetful = Reference.new(Capacity(game.new_dot), each(64, 512))
  expect forgetful.value(convert.of_game(game)) == plain.value(convert.of_game(game))
}

test "when each move uses up two dots, only their number matters" {
  count = each(0, 1, 2, 3, 4, 30, 41)
  var plain = Reference.new(2, roomy)
  expect plain.value(start_of(count, 1)) == count / 2 % 2
}

test "a dot of high capacity, with only loops to play, is quick" {
  var plain = Reference.new(2, roomy)
  expect plain.value(start_of(1, 100)) == 0 and plain.value(start_of(1, 102)) == 1
}
