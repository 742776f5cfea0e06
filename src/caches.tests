test "a pair is kept if it fits" {
  var recent = Recent.new()
  expect recent.get("a") is none
  recent.put("a", "x".repeat(29))
  recent.put("b", "x".repeat(30))
  expect recent.get("a")?.utf8() == "x".repeat(29)
  expect recent.get("b") is none
}

test "strings that share a slot aren't confused" {
  var recent = Recent.new(), rival = 0
  while recent.slot_of("{rival}") != recent.slot_of("a") { rival += 1 }
  recent.put("a", "first")
  expect recent.get("{rival}") is none
  recent.put("{rival}", "next")
  expect recent.get("a") is none and recent.get("{rival}")?.utf8() == "next"
}

test "it grows as it's used" {
  var recent = Recent.new()
  for number in 0..1000 {
    recent.put("{number}", "x{number}")
    expect recent.get("{number}")?.utf8() == "x{number}"
  }

  expect recent.slot_count() == 128
}

test "a string isn't taken for one that begins with it" {
  var recent = Recent.new(), rival = 0
  while recent.slot_of("a{rival}") != recent.slot_of("a") { rival += 1 }
  (kept, other) = each(("a", "a{rival}"), ("a{rival}", "a"))
  recent.put(kept, "first")
  expect recent.get(other) is none
}

test "a settled pair can be long, and is found by its whole first string" {
  var settled = Settled.new()
  first = "a".repeat(1000)
  settled.put(copy first.bytes, "canonical")
  expect settled.get(first)?.utf8() == "canonical"
  expect settled.get(first[1..]) is none
}

test "settled pairs are forgotten once they fill their room" {
  var settled = Settled.new()
  for number in 0..3000 {
    settled.put(concat(["{number}"]), "x".repeat(1000))
    expect settled.get("{number}") is not none
    expect settled.by_first.size <= max_settled_bytes / 1000 + 1
  }
}
