import ./convert
import ./model
import ./reference { Reference }
import ./samples { roomy, start_of }

test "the published values of Sprouts" {
  var solver = Solver.new(3, roomy, :normal)
  expect List.filled_by(9, count => solver.value(start_of(count, 3))) == [0, 0, 0, 1, 1, 1, 0, 0, 0]
  expect solver.engine is :quick(_)
}

test "the solver finds the model's value, for each ending" (seed: u64) {
  game = samples.random_game(seed, max_free: 6)
  for ending in Ending.all {
    var solver = Solver.new(Capacity(game.new_dot), roomy, ending)
    expect solver.value(convert.of_game(game)) == game.value(is_misere: ending == :misere)
  }
}

test "the solver finds the plain search's value" (seed: u64, max_free: u8) {
  game = samples.random_game(seed, max_free: 7 + Int(max_free) % 7)
  var solver = Solver.new(Capacity(game.new_dot), roomy, :normal)
  var plain = Reference.new(Capacity(game.new_dot), roomy)
  expect solver.value(convert.of_game(game)) == plain.value(convert.of_game(game))
}

test "a value follows from those that the model's moves lead to, for each ending" (
  seed: u64,
  max_free: u8,
) {
  game = samples.random_game(seed, max_free: 7 + Int(max_free) % 6)
  for ending in Ending.all {
    var solver = Solver.new(Capacity(game.new_dot), roomy, ending)
    values = game.successors().map(next => solver.value(convert.of_game(next)))
    expected = model.value_before(values, is_misere: ending == :misere)
    expect solver.value(convert.of_game(game)) == expected
  }
}

test "a table that forgets gives the same value, for each ending" (seed: u64) {
  set_time_limit(120s)
  limit = each(64, 512)
  for ending in Ending.all {
    game = samples.random_game(seed, max_free: if ending == :misere { 8 } else { 10 })
    var solver = Solver.new(Capacity(game.new_dot), roomy, ending)
    var forgetful = Solver.new(Capacity(game.new_dot), limit, ending)
    expect forgetful.value(convert.of_game(game)) == solver.value(convert.of_game(game))
    expect forgetful.stats().bytes <= limit
  }
}

test "the plain search takes over when there are too many dots" {
  count = each(62, 63, 64, 66)
  var solver = Solver.new(2, roomy, :normal)
  expect solver.is_lost(start_of(count, 1)) == (count / 2 % 2 == 0)
  expect (solver.engine is :plain(_)) == (count > 63)
}

test "the plain search takes over when a dot has too many free connections" {
  capacity = each(60, 62, 63, 64, 66)
  var solver = Solver.new(2, roomy, :normal)
  expect solver.is_lost(start_of(1, capacity)) == (capacity / 2 % 2 == 0)
  expect (solver.engine is :plain(_)) == (capacity > 63)
}

// There are 63 dots, which fit, until a move joins the two that have room for more.
test "the plain search takes over in the middle of a search" {
  set_time_limit(120s)
  position = convert.of_game(model.start(List.filled_by(63, dot => max(dot - 59, 1)), 3))
  var solver = Solver.new(3, roomy, :normal)
  expect not solver.is_lost(position) and solver.engine is :plain(_)
}

// Dots with one free connection each, in a row, with a region between each and the next. A move
// takes two neighbors. If each dot also has a dead end, a move can take just one.
fn row_of(count: Int, dead_end_free: Int) -> Position {
  var position = Position { free: List.filled(count, 1) }
  for dot in 0..count {
    if dot > 0 {
      position.add_boundary([dot - 1, dot])
      position.end_region()
    }

    if dead_end_free > 0 {
      position.add_boundary([dot, position.free.size])
      position.end_region()
      position.free.push(dead_end_free)
    }
  }

  position
}

// The values of Dawson's Kayles and of Kayles, from Guy and Smith, "The G-values of various games"
// (1956).
const dawsons_kayles = "0011203110332240522330113021104527401120311033224455233011302110453748"
const kayles = "0123143214264127143214674128547218"

// These rows reach the quick search's limits on dots and regions, and then pass them.
test "a row of dots has the published value of Dawson's Kayles" {
  var solver = Solver.new(each(2, 3), roomy, :normal)
  for count, digit in dawsons_kayles.bytes {
    expect solver.value(row_of(count, 0)) == Int(digit - '0')
    expect (solver.engine is :plain(_)) == (count > 63)
  }
}

test "a row of dots with dead ends has the published value of Kayles" {
  var solver = Solver.new(3, roomy, :normal)
  for count, digit in kayles.bytes {
    expect solver.value(row_of(count, 1)) == Int(digit - '0')
    expect (solver.engine is :plain(_)) == (count > 31)
  }

  // A dead end with a connection to spare has one more move, whichever way its dot is used.
  solver = Solver.new(3, roomy, :normal)
  for count, digit in kayles.bytes[..9] {
    expect solver.value(row_of(count, 2)) == Int(digit - '0') ^ (count % 2)
  }
}

// Every dot here is folded into a pendant. A move takes one, or joins two and splits the ring.
test "a ring of dots with dead ends has the value that its moves give it" {
  var solver = Solver.new(2, roomy, :normal), values: List<Int> = [0]
  for count in 1..=31 {
    splits = List.filled_by(count - 1, left => values[left] ^ values[count - 2 - left])
    values.push(model.least_missing(splits + values.last_items(1).list()))

    var ring = Position { free: List.filled(2 * count, 1) }
    ring.add_boundary(List.filled_by(count, dot => Size(dot)))
    ring.end_region()
    for dot in 0..count {
      ring.add_boundary([dot, count + dot])
      ring.end_region()
    }

    expect solver.value(ring) == values[count]
  }

  expect solver.engine is :quick(_)
}

// There are about 70,000 positions in all, with up to 12 free
// connections.
test "every position of these games has the model's value, in both searches" {
  set_time_limit(120s)
  (dots, new_dot) = each(
    ("1333", 3),
    ("55", 3),
    ("22222", 3),
    ("111223", 3),
    ("9", 3),
    ("333", 3),
    ("2334", 2),
    ("3333", 2),
  )
  var solver = Solver.new(Capacity(new_dot), roomy, :normal)
  var plain = Reference.new(Capacity(new_dot), roomy)
  for game, value in samples.game_of_digits(dots, new_dot).all_values() {
    position = convert.of_game(game)
    expect solver.value(position) == value and plain.value(position) == value
  }
}

test "the published winners of misère Sprouts" {
  var solver = Solver.new(3, roomy, :misere)
  expect [1, 2, 3, 4, 5, 6, 7].filter(count => not solver.is_lost(start_of(count, 3))) == [1, 5, 6]
}

// Sibert and Conway, "Mathematical Kayles" (1992). These rows split into many lands.
test "a row of dots with dead ends has the published winner of misère Kayles" {
  var solver = Solver.new(each(2, 3), roomy, :misere)
  counts = List.filled_by(24, count => count)
  expect counts.filter(count => solver.is_lost(row_of(count, 1))) == [1, 4, 9, 12, 20]
}

test "misère play has no limit on dots or their capacities" {
  size = each(0, 1, 2, 3, 4, 64, 66)
  var solver = Solver.new(2, roomy, :misere)
  expect solver.is_lost(start_of(size, 1)) == (size / 2 % 2 == 1)
  expect solver.is_lost(start_of(1, size)) == (size / 2 % 2 == 1)
}

test "every position of these games has the model's misère value" {
  set_time_limit(120s)
  (dots, new_dot) = each(("1333", 3), ("55", 3), ("22222", 3), ("9", 3), ("3333", 2))
  start = samples.game_of_digits(dots, new_dot)
  var solver = Solver.new(Capacity(new_dot), roomy, :misere)
  for game, value in start.all_values(is_misere: true) {
    expect solver.value(convert.of_game(game)) == value
  }
}
