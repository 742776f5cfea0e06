import ./convert

fn fingerprints_of(shape: Str, free: Str) -> Fingerprints {
  var prints = Fingerprints.new()
  prints.compute(convert.parse(shape, free))
  prints
}

test "fingerprints follow their places when a boundary is turned and its dots are renamed" {
  var turned = fingerprints_of("abac", "123").forward
  turned.rotate_left(1)
  expect fingerprints_of("abcb", "213").forward == turned
}

test "a mirror image swaps the two directions" {
  prints = fingerprints_of("abc", "123")
  expect fingerprints_of("cba", "123").backward.reversed() == prints.forward
  expect prints.forward.all(hash => not prints.backward.has(hash))
}

test "a dot is known by its other region" {
  prints = fingerprints_of("a.b.c|ad|be", "11123")
  expect prints.forward[0] != prints.forward[1]
  expect prints.is_shared == [true, true, false, true, true]
}
