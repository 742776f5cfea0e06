import ./convert
import ./samples

fn simplified(shape: Str, free: Str) -> Text {
  convert.lands(convert.parse(shape, free)).map(convert.shape).join(" + ")
}

test simplified {
  // Dead dots, boundaries and regions go.
  "abc.d.e", "30302"          => "ac.e"
  "ab|cdc|e", "10101"         => ""
  "a", "2"                    => "a"

  // Neighboring places of a dot merge, even around the end of the list.
  "abacada.e", "20103"        => "ac.e"
  "aba.c", "203"              => "a.c"

  // Three free connections make one boundary, and four don't.
  "aba.c", "111"              => "abc"
  "abac.d", "1111"            => "abac.d"

  // Only a live dot in two live regions ties them together.
  "ab|bc", "202"              => "a + c"
  "ab|bc", "212"              => "ab|bc"
  "ab|cd|ef|bg|gf", "1111111" => "ab|ef|bg|gf + cd"
}

test "the XOR of the lands' values is the value of the whole game" (seed: u64) {
  game = samples.random_game(seed, max_free: 6)
  var total = 0
  for land in convert.lands(convert.of_game(game)) {
    total ^= convert.to_game(land, game.new_dot).value()
  }

  expect total == game.value()
}
