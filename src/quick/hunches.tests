test "a cost comes back a little lower at most, and never as a proof" (key: u32, cost: u64) {
  win = Int(cost >> (9 + Int(key % 55))) + 1
  var hunches = Hunches<16>.new()
  expect hunches.get(key) is none
  hunches.put(key, Costs { win, loss: 1 })
  expect hunches.get(key) is some(costs) and costs.loss == 1 and win - win / 256 <= costs.win <= win
  expect hunches.get(key +% 16) is none
}
