test "a signal passes through each layer, and from a region to its neighbor" {
  var weights = List.filled(row_count * width, u8(0)), network = Network.new()
  weights[7 * width + 1] = 2 * unit - 1
  weights[neighbor_layer * width + offset_in_layer(1, 2, width)] = unit
  weights[land_layer * width + offset_in_layer(2, 3, width)] = unit
  weights[last_layer * width + offset_in_layer(3, 100, width)] = unit
  weights[last_bias * width + 100] = 1
  weights[output_layer * width + offset_in_layer(100, 5, output_count)] = u8.wrap(-unit)

  linked = Features { rows: [7, 8, 9], ends: [1, 2], links: [(0, 1)] }
  expect network.run(weights, linked)[5] == -4.0 and network.run(weights, linked)[4] == 0.0
  expect network.run(weights, Features { ..linked, links: [] })[5] == -4.0 / 64.0
}
