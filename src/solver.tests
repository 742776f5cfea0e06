import ./model
import ./samples

const roomy = 1 << 20

fn start_of(count: Int, capacity: Int) -> Position {
  samples.of_game(model.start(List.filled(count, capacity), 3))
}

test "the published values of Sprouts" {
  var solver = Solver.new(3, roomy)
  expect List.filled_by(9, count => solver.value(start_of(count, 3))) == [0, 0, 0, 1, 1, 1, 0, 0, 0]
  expect solver.engine is :quick(_)
}

test "the solver finds the model's value" (seed: u64) {
  game = samples.random_game(seed, max_free: 6)
  var solver = Solver.new(Capacity(game.new_dot), roomy)
  expect solver.value(samples.of_game(game)) == game.value()
}

test "the solver finds the plain search's value" (seed: u64, max_free: u8) {
  game = samples.random_game(seed, max_free: 7 + Int(max_free) % 7)
  var solver = Solver.new(Capacity(game.new_dot), roomy)
  var plain = search.Solver.new(Capacity(game.new_dot), roomy)
  expect solver.value(samples.of_game(game)) == plain.value(samples.of_game(game))
}

test "a value is the least that none of the model's moves leads to" (seed: u64, max_free: u8) {
  game = samples.random_game(seed, max_free: 7 + Int(max_free) % 6)
  var solver = Solver.new(Capacity(game.new_dot), roomy)
  values = game.successors().map(next => solver.value(samples.of_game(next)))
  expect solver.value(samples.of_game(game)) == model.least_missing(values)
}

test "a table that forgets gives the same value" (seed: u64) {
  game = samples.random_game(seed, max_free: 10)
  var solver = Solver.new(Capacity(game.new_dot), roomy)
  var forgetful = Solver.new(Capacity(game.new_dot), each(64, 512))
  expect forgetful.value(samples.of_game(game)) == solver.value(samples.of_game(game))
}

test "the plain search takes over when there are too many dots" {
  count = each(62, 63, 64, 66)
  var solver = Solver.new(2, roomy)
  expect solver.is_lost(start_of(count, 1)) == (count / 2 % 2 == 0)
  expect (solver.engine is :plain(_)) == (count > 63)
}

test "the plain search takes over when a dot has too many free connections" {
  capacity = each(60, 62, 63, 64, 66)
  var solver = Solver.new(2, roomy)
  expect solver.is_lost(start_of(1, capacity)) == (capacity / 2 % 2 == 0)
  expect (solver.engine is :plain(_)) == (capacity > 63)
}

// There are 63 dots, which fit, until a move joins the two that have room for more.
test "the plain search takes over in the middle of a search" {
  set_time_limit(120s)
  position = samples.of_game(model.start(List.filled_by(63, dot => max(dot - 59, 1)), 3))
  var solver = Solver.new(3, roomy)
  expect not solver.is_lost(position) and solver.engine is :plain(_)
}
