type Count = Size where it >= 1
type Item = flag(Bool) | count(Count) | field(u8)

test "gamma codes, worked by hand" {
  var writer = Writer.new()
  for count in [1, 2, 3, 6] { writer.put_count(count) }
  writer.pad()

  // In the order written: 1, 010, 011 and 00101.
  expect writer.written() == [0b0_110_010_1, 0b1010]
}

test "what's written reads back" (items: List<Item>) {
  var writer = Writer.new()
  for item in items {
    match item {
      :flag(flag) => writer.put_flag(flag)
      :count(count) => writer.put_count(count)
      :field(byte) => writer.put(byte, 8)
    }
  }

  writer.pad()
  var reader = Reader.new(writer.written())
  for item in items {
    match item {
      :flag(flag) => expect reader.flag() == flag
      :count(count) => expect reader.count() == count
      :field(byte) => expect reader.field(8) == byte
    }
  }
}

test "the largest count fits at each offset in a byte" {
  offset = each(0..8)
  var writer = Writer.new()
  writer.put(0, offset)
  writer.put_count(1 << 56)
  writer.pad()
  var reader = Reader.new(writer.written())
  expect reader.field(offset) == 0 and reader.count() == 1 << 56
}
