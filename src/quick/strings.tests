import /src/bits { Reader }
import /src/convert
import ./examples

fn packed(land: [Cell]) -> List<u8> {
  var output = List<u8>()
  pack(land, edit output)
  output
}

// The search never needs this. The last bit that's set ends the last region.
fn unpack(string: [u8]) -> List<Cell> {
  var reader = Reader.new(string), land = List<Cell>(), kinds = List<Int>(), open = List<Int>()
  var bits_left = 8 * (string.size - 1) + u64(string[string.size - 1]).bit_width()
  while bits_left > 0 {
    code = reader.field(3)
    width = match code {
      5 => 7
      7 => u64(kinds.size - 1).bit_width()
      else => 0
    }

    extra = reader.field(width)
    dot = match code {
      6 => open[open.size - 1]
      7 => extra
      else => kinds.size
    }

    open.retain(other => other != dot)
    if code < 6 { kinds.push([1, 2, 3, 65, 1, extra][code]) }
    if code is 4 | 5 { open.push(dot) }
    ends = if reader.flag() { 1 + 2 * reader.field(1) } else { 0 }
    land.push(u16(dot | (ends << 6) | (kinds[dot] << 8)))
    bits_left -= 4 + width + Int(ends > 0)
  }

  land
}

test "the format, worked by hand" {
  // With each code's lowest bit first: a dot that opens, a dot with two, the open dot and the end
  // of a boundary, and a dot with three and the end of the region.
  in_order = "001 0  100 0  011 10  010 11  000000".replace(" ", "")
  expected = in_order.bytes.chunks(8).map(byte => u8(byte.reversed().parse_digits(2) else -1))
  expect packed(examples.cells_of(convert.parse("aba.c", "123"))) == expected
}

test "a dot can have many places, and the most free connections" {
  var position = convert.parse("abacad|ab|ace", "11111")
  position.free[0] = cells.max_free
  land = examples.cells_of(position)
  expect unpack(packed(land)) == land
}

test "a string unpacks to its land" (seed: u64, max_free: u8) {
  for land in examples.random_lands(seed, max_free: Int(max_free) % 24).0 {
    ordered = examples.in_order(land)
    expect is_packable(ordered)
    expect unpack(packed(ordered)) == ordered.map(cell => cell & ~cells.shared)
  }
}

test "a land isn't packable until its dots are numbered as they come" {
  land = examples.cells_of(convert.parse("ab.c", "123"))
  expect is_packable(land) and not is_packable(land[1..]) and not is_packable(land[..2])
}
