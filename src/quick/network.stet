// A small neural network that guesses a land's Sprague-Grundy value, and how much work a proof will
// take. It only steers the search, so a wrong guess costs time and never changes an answer.
//
//   region   the sum of the rows of its features
//   linked   for each region, a layer on itself plus a layer on each region that it shares a dot with
//   land     a layer on half the sum of those, plus the rows of the whole land's features
//   last     one more layer, from which come the outputs
//
// Weights and activations are bytes that count 64ths, and each layer's are clipped to fit.
import /src/hashing { mix }
import ./features { Features }

pub const width = 128
pub const unit = 64

// The weights are one list of signed bytes, in rows. A feature or a bias has a row, and a layer has
// one for each input.
pub const linked_bias = features.count
pub const last_bias = linked_bias + 1
pub const own_layer = last_bias + 1
pub const neighbor_layer = own_layer + width
pub const land_layer = neighbor_layer + width
pub const last_layer = land_layer + width
pub const output_layer = last_layer + width
pub const row_count = output_layer + output_count

// There's a score for each of the values 0 to 3 and one for all that are higher. Then come the
// logarithms of the cost to prove the value, and to rule out each of 0 to 3.
pub const output_count = 16
pub const value_classes = 5
pub const loss_output = 5
pub const win_outputs = 6
pub const output_gain = 4

// Where a layer keeps a weight. Four inputs' weights for an output are side by side, since a
// processor can multiply and add those in one step.
pub inline fn offset_in_layer(input: Int, output: Int, outputs: Int) -> Int {
  (input / 4 * outputs + output) * 4 + input % 4
}

type Sums = [i16; width]
type Activations = [u8; width]

// What a region adds to its own sums, and to each neighbor's.
data Signals { own: Sums = [0; width], sent: Sums = [0; width] }

const recent_count = 64

// `regions` is scratch space. A move leaves most regions as they were, so the latest ones' signals
// are kept, by a hash of their features.
pub type Network {
  regions: List<Signals> = [],
  recent: List<Signals> = List.filled(recent_count, Signals {}),
  recent_hashes: [u64; recent_count] = [0; recent_count],
}

pub fn Network.new() -> Network { Network {} }

// Call this if the weights change.
pub fn Network.forget(edit self) { @recent_hashes.fill(0) }

pub simd fn Network.run(edit self, weights: [u8], features: Features) -> [F32; output_count] {
  require weights.size == row_count * width

  @regions.grow_to(features.ends.size, Signals {})
  is_alone = features.ends.size == 1
  var start = 0
  for region, end in features.ends {
    rows = features.rows[start..end]
    var hash = u64(is_alone)
    for row in rows { hash +%= mix(u64(row)) }
    slot = Int(hash % recent_count)
    if replace(edit @recent_hashes[slot], hash) != hash {
      find_signals(weights, rows, is_alone, edit @recent[slot])
    }

    @regions[region] = @recent[slot]
    start = end
  }

  for (a, b) in features.links {
    (from_a, from_b) = (@regions[a].sent, @regions[b].sent)
    add_sums(edit @regions[a].own, from_b)
    add_sums(edit @regions[b].own, from_a)
  }

  var sums: Sums = [0; width]
  for region in @regions[..features.ends.size] {
    for k in 0..width {
      sums[k] = sums[k].saturating_add(region.own[k].clamp(0, 255))
    }
  }

  for k in 0..width { sums[k] >>= 1 }
  apply_layer(weights, land_layer, clipped(sums), edit sums)
  for row in features.rows[start..] { add_row(edit sums, weights, row) }
  apply_layer(weights, last_layer, clipped(sums), edit sums)
  add_row(edit sums, weights, last_bias)

  totals = products<output_count>(weights[output_layer * width..], clipped(sums))
  var outputs = [F32(0); output_count]
  for k in 0..output_count {
    outputs[k] = F32(totals[k]) * (F32(output_gain) / F32(unit * unit))
  }

  outputs
}

inline fn find_signals(weights: [u8], rows: [u16], is_alone: Bool, edit signals: Signals) {
  var sums: Sums = [0; width]
  for row in rows { add_row(edit sums, weights, row) }
  activations = clipped(sums)
  apply_layer(weights, own_layer, activations, edit signals.own)
  add_row(edit signals.own, weights, linked_bias)
  if not is_alone {
    apply_layer(weights, neighbor_layer, activations, edit signals.sent)
  }
}

inline fn add_row(edit sums: Sums, weights: [u8], row: Int) {
  bytes = weights[row * width..][..width]
  for k in 0..width { sums[k] = sums[k].saturating_add(i16(i8.wrap(bytes[k]))) }
}

inline fn add_sums(edit sums: Sums, more: Sums) {
  for k in 0..width { sums[k] = sums[k].saturating_add(more[k]) }
}

inline fn clipped(sums: Sums) -> Activations {
  var activations: Activations = [0; width]
  for k in 0..width { activations[k] = u8(sums[k].clamp(0, 255)) }
  activations
}

simd fn apply_layer(weights: [u8], layer: Int, inputs: Activations, edit sums: Sums) {
  totals = products<width>(weights[layer * width..][..width * width], inputs)
  for k in 0..width {
    sums[k] = i16(((totals[k] +% (unit / 2)) >> 6).clamp(-32_768, 32_767))
  }
}

// 128 products of two bytes come to less than 2^22, so nothing here can wrap.
inline fn products<n>(layer: [u8], inputs: Activations) -> [i32; n] {
  require layer.size == n * width

  var totals = [i32(0); n]
  for group in 0..width / 4 {
    bytes = layer[4 * n * group..4 * n * (group + 1)]
    for k in 0..n {
      totals[k] +%= (i32(i8.wrap(bytes[4 * k])) * i32(inputs[4 * group]))
        +% (i32(i8.wrap(bytes[4 * k + 1])) * i32(inputs[4 * group + 1]))
        +% (i32(i8.wrap(bytes[4 * k + 2])) * i32(inputs[4 * group + 2]))
        +% (i32(i8.wrap(bytes[4 * k + 3])) * i32(inputs[4 * group + 3]))
    }
  }

  totals
}
