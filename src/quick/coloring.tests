import random
import /src/convert
import ./examples

fn hash_of(land: [Cell]) -> u32 {
  var coloring = Coloring.new()
  coloring.hash(land)
}

test "a land has one hash, however it's drawn" (seed: u64, max_free: u8) {
  var rng = random.new(seed)
  for land in examples.random_lands(seed, max_free: Int(max_free) % 24).0 {
    for _ in 0..5 {
      expect hash_of(examples.scrambled(land, edit rng)) == hash_of(land)
    }
  }
}

test "the same dots, differently arranged, hash differently" {
  shapes = ["abcd", "acbd", "ab.cd", "ac.bd", "a.bcd", "abac.d", "abc|cd", "abc|ad"]
  hashes = shapes.map(shape => hash_of(examples.cells_of(convert.parse(shape, "1122"))))
  expect Set.of(hashes).size == shapes.size
}
