import /src/convert
import /src/reference { Reference }
import /src/samples { roomy }
import ./examples

// Dots are named in the order of their first places, and a pendant is in capitals.
fn simplified(shape: Str, free: Str, new_dot: Int) -> Text {
  outcome = examples.simplified(examples.cells_of(convert.parse(shape, free)), new_dot)
  var terms = examples.lands_in(outcome).map(land => {
    var text = ""
    for cell in land {
      text.add("{Char(u8(dot_of(cell) + if cell & cells.pendant != 0 { 65 } else { 97 }))}")
      if free_of(cell) > 1 { text.add("{free_of(cell)}") }
      if cell & ends_boundary != 0 {
        text.add(if cell & ends_region != 0 { "|" } else { "." })
      }
    }

    text
  })

  terms.push("*{outcome.heap}")
  terms.join(" + ")
}

test simplified {
  // Dead ends become pendants, unless their dot has more to give or is in a third region.
  "abcd|ae", "11111", 3     => "Abcd| + *0"
  "abcd|ae", "11112", 3     => "Abcd| + *1"
  "abcd|a.e.f", "111111", 3 => "Abcd| + *1"
  "abcd|ae", "11112", 2     => "abcd|ae2| + *0"
  "abcd|ae", "21111", 3     => "a2bcd|a2e| + *0"
  "abcd|ae|af", "111111", 3 => "abcd|ae|af| + *0"

  // Small regions with no neighbor become their values.
  "ab", "11", 3             => "*1"
  "a", "3", 3               => "*0"
  "a", "3", 2               => "*1"
  "ab|cdef|g", "1111112", 3 => "cdef| + *0"

  // Two dots become one only if neither is shared.
  "ab.c", "113", 3          => "a2.c3| + *0"
  "ab.c|ad", "1133", 3      => "ab.c3|ad3| + *0"
}

test "simplifying keeps the model's value" (seed: u64) {
  game = samples.random_game(seed, max_free: 6)
  var total = 0
  for land in convert.lands(convert.of_game(game)) {
    outcome = examples.simplified(examples.cells_of(land), game.new_dot)
    total ^= outcome.heap
    for part in examples.lands_in(outcome) {
      total ^= convert.to_game(examples.position_of(part), game.new_dot).value()
    }
  }

  expect total == game.value()
}

test "simplifying keeps the plain search's value" (seed: u64) {
  game = samples.random_game(seed, max_free: 11)
  var plain = Reference.new(u32(game.new_dot), roomy)
  for land in convert.lands(convert.of_game(game)) {
    outcome = examples.simplified(examples.cells_of(land), game.new_dot)
    expect examples.plain_value(outcome, edit plain) == plain.value(land)
  }
}

test "a land that a move could take past the limits is refused" {
  var draft = Draft { new_dot_free: 1 }
  lone = u16(1 << 8) | ends_boundary
  expect draft.load(List.filled_by(63, dot => lone | u16(dot))) == 63
  expect draft.load(List.filled_by(64, dot => lone | u16(dot))) fails TooLarge {}
  expect draft.load(List.filled(64, lone | ends_region)) fails TooLarge {}
  expect draft.load(List.filled(251, lone)) fails TooLarge {}
}
