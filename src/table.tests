const lost = Costs { win: 1, loss: 0 }

test "a lost sum gives the land's value, whichever heap is asked about" {
  var table = Table.new(4096)
  table.record("ab", 0, Costs { win: 3, loss: 4 }, 1)
  expect table.find("ab", 0) == :costs(Costs { win: 3, loss: 4 })
  expect table.find("ab", 1) == :nothing and table.find("a", 0) == :nothing

  table.record("ab", 300, lost, 1)
  expect table.find("ab", each(0, 1, 300)) == :value(300)
}

test "a huge cost isn't mistaken for a proof" {
  var table = Table.new(4096)
  table.record("a", 0, Costs { win: 1 << 32, loss: 1 << 40 }, 1 << 56)
  expect table.find("a", 0) is :costs(costs) and costs.win > 0 and costs.loss > 0
}

test "a full table keeps what took the most work" {
  var table = Table.new(4096)
  table.record("dear", 7, lost, 1000)
  for number in 0..2000 {
    table.record("cheap {number}", 0, lost, 1)
    expect table.bytes_used() <= 4096 and table.find("cheap {number}", 0) == :value(0)
  }

  expect table.find("dear", 0) == :value(7) and table.find("cheap 0", 0) == :nothing
}

test "a land that's too large for the table is left out" {
  var table = Table.new(128)
  table.record("x".repeat(100), 0, lost, 1)
  expect table.count == 0
}

data Entry { land: u8, heap: Bool, win: u8, loss: u8, work: u16 }

test "a table returns the latest costs, and only a small one forgets" (entries: List<Entry>) {
  var roomy = Table.new(1 << 20), tight = Table.new(256), model = Map<(Text, Size), Costs>()
  for entry in entries {
    key = ("x".repeat(Int(entry.land) % 12), Size(Int(entry.heap)))
    costs = Costs { win: entry.win, loss: Int(entry.loss) + 1 }
    roomy.record(key.0, key.1, costs, entry.work)
    tight.record(key.0, key.1, costs, entry.work)
    model[key] = costs
    for (land, heap), latest in model {
      expect roomy.find(land, heap) == :costs(latest)
      expect tight.find(land, heap) == :costs(latest) or tight.find(land, heap) == :nothing
    }

    expect roomy.count == model.size and tight.bytes_used() <= 256
  }
}
