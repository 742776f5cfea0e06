import random
import /src/convert
import ./examples

fn features_of(land: [Cell]) -> Features {
  var describer = Describer.new()
  describer.describe(land)
  describer.features
}

test "a land's features, worked by hand" {
  outcome = examples.simplified(examples.cells_of(convert.parse("ab.c|ad", "1232")), 2)
  features = features_of(outcome.land(0))
  expect features.ends == [7, 14] and features.links == [(0, 1)] and features.parity == 0

  // A dot with two is beside a dot that leads to a region with three.
  expect features.rows[..7].map(row => Int(row)) == [
    neighbors + 10 * 11 / 2 + 2,
    boundary_size + 2,
    boundary_free + 3,
    lone_twos,
    lone_threes + 1,
    region_free + 6,
    boundary_count + 1,
  ]

  expect features.rows[14..].map(row => Int(row))
    == [land_free + 8, region_count + 2, pendant_count]
}

test "a land has the same features, however it's drawn" (seed: u64, max_free: u8) {
  var rng = random.new(seed)
  for land in examples.random_lands(seed, max_free: Int(max_free) % 24).0 {
    // A dot that's in three regions is described by whichever other one comes first.
    features = features_of(land)
    expect features.rows.all(row => row < count)
    if features.links.size > Set.of(land.filter(cell => cell >= cells.shared).map(dot_of)).size {
      continue
    }

    expect features_of(examples.scrambled(land, edit rng)).rows.sorted() == features.rows.sorted()
  }
}
