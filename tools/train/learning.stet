// The network of src/quick/network.stet in floats, with its gradient. It has the same rows, but a
// layer's row is simply one input's weights, and the output layer has a row for each output.
import random
import /src/quick/network { row_count, unit, width }
import ./lessons { Lesson }

pub type Row = [F32; width]

const zero: Row = [0.0; width]
const max_activation = 255.0 / 64.0
const max_weight = 127.0 / 64.0
const cost_importance = 0.15

pub fn zeros() -> List<Row> { List.filled(row_count, zero) }

pub fn random_rows(seed: u64) -> List<Row> {
  var rng = random.new(seed), rows = zeros()
  for index, edit row in rows {
    spread = if index >= network.output_layer { 0.02 } else { 0.08 }
    for edit weight in row { weight = F32(rng.normal() * spread) }
  }

  rows
}

// Where a weight is in the search's list of bytes.
inline fn offset_of(row: Int, k: Int) -> Int {
  if row < network.own_layer { return row * width + k }
  if row >= network.output_layer {
    output = row - network.output_layer
    return network.output_layer * width + network.offset_in_layer(k, output, network.output_count)
  }

  input = (row - network.own_layer) % width
  (row - input) * width + network.offset_in_layer(input, k, width)
}

pub fn to_bytes(rows: [Row]) -> List<u8> {
  var bytes = List.filled(row_count * width, u8(0))
  for index, row in rows {
    for k in 0..width {
      bytes[offset_of(index, k)] =
        u8.wrap((row[k] * F32(unit) + 128.5).to_int_clamped(0, 255) - 128)
    }
  }

  bytes
}

pub fn from_bytes(bytes: [u8]) -> List<Row> {
  var rows = zeros()
  for index, edit row in rows {
    for k in 0..width {
      row[k] = F32(i8.wrap(bytes[offset_of(index, k)])) / F32(unit)
    }
  }

  rows
}

inline fn add_scaled(edit sum: Row, row: Row, factor: F32) {
  for k in 0..width { sum[k] = row[k].mul_add(factor, sum[k]) }
}

inline fn clip(edit row: Row) {
  for k in 0..width {
    above_zero = if row[k] > 0.0 { row[k] } else { 0.0 }
    row[k] = if above_zero < max_activation { above_zero } else { max_activation }
  }
}

// A gradient doesn't pass back through an activation that was clipped.
inline fn gate(edit gradient: Row, activations: Row) {
  for k in 0..width {
    gradient[k] = if (activations[k] > 0.0) & (activations[k] < max_activation) {
      gradient[k]
    } else {
      0.0
    }
  }
}

inline fn dot(a: Row, b: Row) -> F32 {
  var lanes = [F32(0); 16], halves = [F32(0); 8]
  for block in 0..width / 16 {
    for k in 0..16 {
      lanes[k] = a[16 * block + k].mul_add(b[16 * block + k], lanes[k])
    }
  }

  for k in 0..8 { halves[k] = lanes[k] + lanes[k + 8] }
  ((halves[0] + halves[4]) + (halves[1] + halves[5]))
    + ((halves[2] + halves[6]) + (halves[3] + halves[7]))
}

// Most activations are 0, and those are skipped.
inline fn each_active(activations: Row, visit: fn(Int)) {
  for block in 0..width / 64 {
    var active = u64(0)
    for k in 0..64 {
      active |= if activations[64 * block + k] > 0.0 { u64(1) << k } else { 0 }
    }

    while active != 0 {
      visit(64 * block + active.trailing_zeros())
      active &= active - 1
    }
  }
}

simd fn forward(rows: [Row], layer: Int, inputs: Row, edit outputs: Row) {
  var sum = outputs
  each_active(inputs, input => add_scaled(edit sum, rows[layer + input], inputs[input]))
  outputs = sum
}

// Adds to the layer's gradient, and returns that of its inputs.
simd fn backward(
  rows: [Row],
  edit gradient: [Row],
  layer: Int,
  inputs: Row,
  of_outputs: Row,
) -> Row {
  var of_inputs = zero
  each_active(inputs, input => {
    add_scaled(edit gradient[layer + input], of_outputs, inputs[input])
    of_inputs[input] = dot(rows[layer + input], of_outputs)
  })

  of_inputs
}

// A region's activations, the sum of its neighbors', and those of the layer that links them.
data Region { own: Row = zero, heard: Row = zero, linked: Row = zero, of_own: Row = zero }

// The activations for one lesson, and the gradient of those so far.
pub type Student {
  pub gradient: List<Row>,
  regions: List<Region> = [],
  pooled: Row = zero,
  land: Row = zero,
  last: Row = zero,
}

pub fn Student.new() -> Student { Student { gradient: zeros() } }

pub simd fn Student.outputs(edit self, rows: [Row], lesson: Lesson) -> [F32; 10] {
  features = lesson.features
  @regions.grow_to(features.ends.size, Region {})
  var start = 0
  for index, end in features.ends {
    var sum = zero
    for row in features.rows[start..end] { add_scaled(edit sum, rows[row], 1.0) }
    clip(edit sum)
    (@regions[index].own, @regions[index].heard, start) = (sum, zero, end)
  }

  for (a, b) in features.links {
    (from_a, from_b) = (@regions[a].own, @regions[b].own)
    add_scaled(edit @regions[a].heard, from_b, 1.0)
    add_scaled(edit @regions[b].heard, from_a, 1.0)
  }

  @pooled = zero
  for edit region in @regions[..features.ends.size] {
    region.linked = rows[network.linked_bias]
    forward(rows, network.own_layer, region.own, edit region.linked)
    forward(rows, network.neighbor_layer, region.heard, edit region.linked)
    clip(edit region.linked)
    add_scaled(edit @pooled, region.linked, 0.5)
  }

  clip(edit @pooled)
  @land = zero
  for row in features.rows[start..] { add_scaled(edit @land, rows[row], 1.0) }
  forward(rows, network.land_layer, @pooled, edit @land)
  clip(edit @land)
  @last = rows[network.last_bias]
  forward(rows, network.last_layer, @land, edit @last)
  clip(edit @last)

  var outputs = [F32(0); 10]
  for k in 0..10 {
    outputs[k] = F32(network.output_gain) * dot(rows[network.output_layer + k], @last)
  }

  outputs
}

// Returns the gradient of the loss, which is cross-entropy for the value and Huber's for the costs.
pub fn errors_in(outputs: [F32; 10], lesson: Lesson) -> [F32; 10] {
  highest = outputs[..network.value_classes].max_by(score => score) else panic("there are scores")
  var errors = outputs
  for k in 0..network.value_classes { errors[k] = max(outputs[k] - highest, -30.0).exp() }
  total = errors[..network.value_classes].sum()
  for k in 0..10 {
    errors[k] = if k < network.value_classes {
      errors[k] / total - lesson.targets[k]
    } else {
      cost_importance * lesson.importance[k] * (outputs[k] - lesson.targets[k]).clamp(-2.0, 2.0)
    }
  }

  errors
}

pub simd fn Student.study(edit self, rows: [Row], lesson: Lesson) {
  features = lesson.features
  var of_last = zero
  for k, error in errors_in(@outputs(rows, lesson), lesson) {
    scaled = error * F32(network.output_gain)
    add_scaled(edit @gradient[network.output_layer + k], @last, scaled)
    add_scaled(edit of_last, rows[network.output_layer + k], scaled)
  }

  gate(edit of_last, @last)
  add_scaled(edit @gradient[network.last_bias], of_last, 1.0)
  var of_land = backward(rows, edit @gradient, network.last_layer, @land, of_last)
  gate(edit of_land, @land)
  for row in features.rows[features.ends[features.ends.size - 1]..] {
    add_scaled(edit @gradient[row], of_land, 1.0)
  }

  var of_pooled = backward(rows, edit @gradient, network.land_layer, @pooled, of_land)
  gate(edit of_pooled, @pooled)

  // From here on, `heard` holds its own gradient.
  for edit region in @regions[..features.ends.size] {
    var of_linked = zero
    add_scaled(edit of_linked, of_pooled, 0.5)
    gate(edit of_linked, region.linked)
    add_scaled(edit @gradient[network.linked_bias], of_linked, 1.0)
    region.of_own = backward(rows, edit @gradient, network.own_layer, region.own, of_linked)
    region.heard = backward(rows, edit @gradient, network.neighbor_layer, region.heard, of_linked)
  }

  for (a, b) in features.links {
    (from_a, from_b) = (@regions[a].heard, @regions[b].heard)
    add_scaled(edit @regions[a].of_own, from_b, 1.0)
    add_scaled(edit @regions[b].of_own, from_a, 1.0)
  }

  var start = 0
  for index, end in features.ends {
    edit region = @regions[index]
    gate(edit region.of_own, region.own)
    for row in features.rows[start..end] { add_scaled(edit @gradient[row], region.of_own, 1.0) }
    start = end
  }
}

// The running means of a row's gradient and of its square.
pub data Moments { mean: Row = zero, square: Row = zero }

// One step of Adam, with weight decay. The tiny terms keep the floats from becoming subnormal,
// which is slow.
pub simd fn descend(edit row: Row, edit moments: Moments, gradient: Row, rate: F32) {
  for k in 0..width {
    moments.mean[k] = 0.9 * moments.mean[k] + 0.1 * gradient[k] + 1e-12
    moments.square[k] = 0.995 * moments.square[k] + 0.005 * gradient[k] * gradient[k] + 1e-12
    step = moments.mean[k] / (moments.square[k].sqrt() + 0.01) + 0.02 * row[k]
    row[k] = (row[k] - rate * step).clamp(-max_weight, max_weight)
  }
}

// Moves a running average a little toward the row.
pub simd fn follow(edit average: Row, row: Row) {
  for k in 0..width { average[k] += 0.002 * (row[k] - average[k]) }
}

pub simd fn add_row(edit sum: Row, row: Row) { add_scaled(edit sum, row, 1.0) }
