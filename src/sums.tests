import ./convert

// Every dot has two free connections.
fn collected(shapes: [Str], heap: Size = 0, ending: Ending = :normal) -> Sums {
  var collector = Collector.new(ending, :search), sums = Sums {}
  for shape in shapes {
    collector.add(edit sums, convert.parse(shape, "22222222"), heap)
  }

  sums
}

test "a position is kept once, however it's drawn" {
  expect collected(["ab|c.d.e", "a.b.c|de", "abc|d.e"]).list.size == 2
}

test "equal lands cancel in pairs" {
  expect collected(["ab|c|de"]).lands(0) == collected(["a"]).lands(0)
  expect collected(["a|b|c"]).lands(0) == collected(["a"]).lands(0)
  expect collected(["a|b"]).lands(0).is_empty()
}

test "equal lands all stay in misère play, in the same order" {
  [single, double] = collected(["a|bc"]).lands(0).map(land => land.list()) else panic("two lands")
  sums = collected(["ab|c|de", "a", "a|bc|de"], ending: :misere)
  expect sums.list.size == 2
  expect sums.lands(0).map(land => land.list()) == [single, double, double]
}

test "a land's value is XORed into the heap, and the other lands stay in order" {
  var sums = collected(["abc|d|ef"], heap: 3)
  sums.replace_with_value(0, part: 1, value: 6)
  expect sums.list[0].heap == 5 and sums.lands(0) == collected(["abc|d"]).lands(0)
}

// Only a hash collision would make the collector compare these.
test "sums with other lands or another heap are told apart" {
  sums = collected(["a", "ab", "a|bc"])
  first = sums.list[0]
  expect sums.are_equal(first, first)
  expect not sums.are_equal(first, each(sums.list[1], sums.list[2], Sum { ..first, heap: 1 }))
}

test "a position that hashes like an earlier one is kept" {
  position = convert.parse("abc", "222")
  var collector = Collector.new(:normal, :search), sums = Sums {}
  collector.add(edit sums, position, 0)

  // The collector isn't started again, so that hash now leads to another sum.
  sums = collected(["ab"])
  expect collector.add(edit sums, position, 0) and sums.list.size == 2
}
