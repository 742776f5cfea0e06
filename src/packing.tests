import ./convert
import ./samples

fn packed(land: Position) -> List<u8> {
  var packer = Packer.new()
  packer.pack(land)
  packer.packed().list()
}

// Numbers the dots in the order of their first places, and leaves out any that have none.
fn renumbered(land: Position) -> Position {
  dots = Set.of(land.places).keys()
  Position {
    ..land,
    free: dots.map(dot => land.free[dot]),
    places: land.places.map(dot => Size(dots.find(dot) else panic("every dot is listed"))),
  }
}

test "the format, worked by hand" {
  // One region (1) of two boundaries (010). The first has three places (011): a new dot with one
  // free connection that comes again (1 1), a new dot with two (0 010 0), and the open dot for the
  // last time (1 0). The second has one place (1): a new dot with three (011 0).
  in_order = "1 010 011 11 00100 10 1 0110 000".replace(" ", "")
  expected = in_order.bytes.chunks(8).map(byte => u8(byte.reversed().parse_digits(2) else -1))
  expect packed(convert.parse("aba.c", "123")) == expected
}

test "a dot can have many places, and the largest capacity" {
  var land = convert.parse("abacad|ab|ace", "11111")
  land.free[0] = 4_294_967_295
  expect unpack(packed(land)) == land
}

test "unpacking undoes packing" (seed: u64, max_free: u8) {
  game = samples.random_game(seed, max_free: Int(max_free) % 24)
  for land in convert.lands(convert.of_game(game)) {
    expect land.is_tidy() and unpack(packed(land)) == renumbered(land)
  }
}
