test "the rough exponential is close" (tenths: i16) {
  x = F32(tenths % 400) / 10.0
  expect (rough_exp(x) / x.exp() - 1.0).abs() < 0.003
}

test "values are relative to the land's parity" {
  var outputs = [F32(-40); 16]
  outputs[2] = 0.0
  outputs[network.win_outputs + 1] = 0.0
  expect opinion_from(outputs, 0).chance_of(2) == 1.0
    and opinion_from(outputs, 0).win_cost(1) == 1.0
  expect opinion_from(outputs, 1).chance_of(3) == 1.0
    and opinion_from(outputs, 1).win_cost(0) == 1.0
}

test "a sum's value is the XOR of its lands', and the smaller is paid for in full" {
  small = Opinion { chances: [0.0, 1.0, 0.0, 0.0, 0.0], loss_cost: 8.0, win_costs: [1.0; 4] }
  large = Opinion {
    chances: [0.25, 0.0, 0.0, 0.75, 0.0],
    loss_cost: 100.0,
    win_costs: [10.0, 20.0, 30.0, 40.0],
  }

  expect of_nothing.plus(large) == large
  expect small.plus(large) == Opinion {
    chances: [0.0, 0.25, 0.75, 0.0, 0.0],
    loss_cost: 108.0,
    win_costs: [28.0, 18.0, 48.0, 38.0],
  }
}

test "ruling out the likeliest value makes a land dearer" {
  opinion = Opinion { ..of_nothing, chances: [0.9, 0.1, 0.0, 0.0, 0.0], loss_cost: 100.0 }
  expect opinion.at_least(0).loss_cost < 110.0 and opinion.at_least(1).loss_cost > 900.0
  expect opinion.at_least(1).chance_of(0) == 0.0 and opinion.at_least(1).chance_of(1) > 0.9
  expect opinion.at_least(5).loss_cost > opinion.at_least(4).loss_cost
}
