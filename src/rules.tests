test Group.parse {
  "4"            => Group { count: 1, capacity: 4 }
  "5x3"          => Group { count: 5, capacity: 3 }
  "0x0"          => Group { count: 0, capacity: 0 }
  "4294967295"   => Group { count: 1, capacity: 4_294_967_295 }
  "4294967296"   => none
  "4294967296x3" => none
  ""             => none
  "x3"           => none
  "3x"           => none
  "2x2x2"        => none
  "-1"           => none
}

test "a new dot has capacity 2 or 3" {
  expect Rules.new([], each(0, 1)) fails :overfull
  expect Rules.new([], each(2, 3)) succeeds
  expect Rules.new([], each(4, 5, 4_294_967_295)) fails :endless
}

test "a game starts with at most a million dots, of any capacity and in any groups" (first: u32) {
  count = first % 1_000_001
  groups: List<Group> = [
    Group { count, capacity: 0 },
    Group { count: 1_000_000 - count, capacity: 3 },
  ]
  expect Rules.new(groups, 3) succeeds
  expect Rules.new(
    groups + [Group { count: each(1, u32.max_value()), capacity: 0 }],
    3,
  ) fails :too_many_dots
}
