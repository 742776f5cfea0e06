import random
import /src/canonical { Canonizer }
import /src/convert
import ./examples

fn plain_string(land: [Cell]) -> List<u8> {
  var canonizer = Canonizer.new(:search), output = List<u8>()
  canonizer.add_string(examples.position_of(land), edit output)
  output
}

test "a land that's put in order is the same land" (seed: u64, max_free: u8) {
  var rng = random.new(seed)
  for land in examples.random_lands(seed, max_free: Int(max_free) % 24).0 {
    ordered = examples.in_order(examples.scrambled(land, edit rng))
    expect plain_string(ordered) == plain_string(land)
    expect Set.of(ordered.map(dot_of)).keys().is_sorted()
  }
}

test "nearly every land has one order, however it's drawn" {
  var rng = random.new(1), tries = 0, misses = 0
  for seed in 0..200 {
    for land in examples.random_lands(u64(seed), max_free: 8 + seed % 8).0 {
      tries += 1
      misses += Int(
        examples.in_order(examples.scrambled(land, edit rng)) != examples.in_order(land)
      )
    }
  }

  expect tries >= 150 and 100 * misses <= tries
}

test "a symmetric land has one order" {
  shape = each(
    "abc|ab|ac",
    "abcd|ab|cd",
    "abcd|abcd",
    "abcdef|ab|cd|ef",
    "abcdefgh|abef|cdgh",
    "ab.cd.ef|ab|cd|ef",
  )
  var rng = random.new(1)
  land = examples.cells_of(convert.parse(shape, "1".repeat(8)))
  for _ in 0..20 {
    expect examples.in_order(examples.scrambled(land, edit rng)) == examples.in_order(land)
  }
}

// Each of these boundaries differs from its mirror image, so they have to be reversed together.
test "a region's boundaries keep their directions among themselves" {
  var rng = random.new(1)
  shape = each("abc.def", "abc.fed", "abc.def.ghi", "abc.def.ihg", "abc.fed|ag|dh")
  land = examples.cells_of(convert.parse(shape, "123124134"))
  for _ in 0..10 {
    expect plain_string(examples.in_order(examples.scrambled(land, edit rng))) == plain_string(land)
  }
}
