fn certain(value: Int, cost: F32) -> Choice {
  opinion = Opinion { ..opinions.of_nothing, loss_cost: cost, win_costs: [cost; 4] }
  Choice { opinion, heap: value, first: 0, limit: 0 }
}

test "a value is the least that no option has, and a win costs what its cheapest option does" {
  truth = backed_up([certain(0, 100.0), certain(1, 50.0), certain(0, 10.0), certain(3, 1.0)])
  expect truth.chances == [0.0, 0.0, 1.0, 0.0, 0.0]
  expect 10.0 < truth.win_costs[0] < 11.0 and 50.0 < truth.win_costs[1] < 51.0
  expect 100.0 < truth.loss_cost < 222.0
}

test "every lesson's chances add up to 1" (seed: u64) {
  var teacher = Teacher.new(seed)
  weights = List.filled(network.row_count * network.width, u8(0))
  for lesson in teacher.teach(weights, max_free: 8, effort: 20) {
    expect (lesson.targets[..5].sum() - 1.0).abs() < 0.001
    expect lesson.targets.all(target => target.abs() < 50.0)
  }
}
