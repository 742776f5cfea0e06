test "a value replaces what was ruled out" {
  var facts = Facts.new(4096)
  facts.record(7, "ab", value_is_not(0), 1)
  facts.record(7, "ab", value_is_not(2), 1)
  expect [0, 1, 2].map(value => rules_out(facts.find(7, "ab"), value)) == [true, false, true]
  expect value_in(facts.find(7, "ab")) is none

  facts.record(7, "ab", value_is(1), 1)
  facts.record(7, "ab", value_is_not(6), 1)
  expect value_in(facts.find(7, "ab")) == 1
}

test "a fact that doesn't fit says nothing" {
  expect value_is(128) == 0 and value_is_not(7) == 0 and not rules_out(127, 7)
}

test "lands that hash alike are told apart, though a hint can't" {
  var facts = Facts.new(each(4096, 1 << 32))
  facts.record(0xffff_ffff, "a", value_is(1), 1)
  expect facts.find(0xffff_ffff, "b") == 0 and facts.hint(0xffff_ffff) == value_is(1)
  facts.record(0xffff_ffff, "b", value_is(2), 1)
  expect facts.find(0xffff_ffff, "a") == value_is(1) and facts.find(0xffff_ffff, "b") == value_is(2)
  expect facts.hint(0xffff_fffe) == 0
}

test "a full table keeps what took the most work" {
  var facts = Facts.new(4096)
  facts.record(1, "dear", value_is(7), 1000)
  padding = "x".repeat(each(0, 40))
  for number in 0..2000 {
    (hash, string) = (u32(number) *% 0x9e37_79b9, "{number}{padding}")
    facts.record(hash, string, value_is(0), 1)
    expect facts.bytes_used() <= 4096 and facts.find(hash, string) == value_is(0)
  }

  expect facts.find(1, "dear") == value_is(7) and facts.find(0, "0{padding}") == 0
}

test "a land that's too large for the table is left out" {
  (limit, size) = each((128, 100), (1 << 20, 256))
  var facts = Facts.new(limit)
  facts.record(1, "x".repeat(size), value_is(0), 1)
  expect facts.count == 0
}

data Entry { land: u8, ruled_out: u8, work: u16 }

test "a table returns all that it was told, and only a small one forgets" (entries: List<Entry>) {
  var roomy = Facts.new(1 << 20), tight = Facts.new(each(64, 256)), model = Map<Int, Fact>()
  for entry in entries {
    land = Int(entry.land) % 24
    fact = value_is_not(Int(entry.ruled_out) % 7)
    roomy.record(u32(land / 2) << 28, "x".repeat(land), fact, entry.work)
    tight.record(u32(land / 2) << 28, "x".repeat(land), fact, entry.work)
    model.get_or_insert(land, 0) |= fact
    for other, told in model {
      expect roomy.find(u32(other / 2) << 28, "x".repeat(other)) == told
      expect tight.find(u32(other / 2) << 28, "x".repeat(other)) & ~told == 0
    }

    expect roomy.count == model.size and tight.bytes_used() <= tight.limit
  }
}

test "one table's facts can be moved into another" {
  var facts = Facts.new(4096), notes = Facts.new(4096)
  facts.record(1, "a", value_is_not(0), 1)
  notes.record(1, "a", value_is_not(1), 1)
  notes.record(2, "b", value_is(3), 1)
  facts.absorb(edit notes)
  expect facts.find(1, "a") == value_is_not(0) | value_is_not(1)
    and facts.find(2, "b") == value_is(3)
  expect facts.count == 2 and notes.count == 0 and notes.hint(2) == 0
}
