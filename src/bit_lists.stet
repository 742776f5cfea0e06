// Strings of bits as lists, for the claims about the two packings. The lowest bit comes first.

pub spec fn bits_of(value: u64, width: Int) -> List<Bool> {
  opaque

  claim result.size == max(width, 0)
  claim every k, bit in result { bit == has_bit(value, k) }

  range_list(0, max(width, 0)).map(k => has_bit(value, k))
}

pub spec fn bits_in(bytes: [u8]) -> List<Bool> {
  opaque

  claim result.size == 8 * bytes.size
  claim every k, bit in result { bit == has_bit(bytes[k / 8], k % 8) }

  range_list(0, 8 * bytes.size).map(k => has_bit(bytes[k / 8], k % 8))
}

pub spec fn fits(value: u64, width: Int) -> Bool {
  0 <= width and (width >= 64 or value >> width == 0)
}

pub proof fn joined(low: u64, at: Int, high: u64, width: Int) {
  require fits(low, at), fits(high, width), at < 64, at + width <= 64
  claim fits(low | (high <<% at), at + width)
  claim bits_of(low | (high <<% at), at + width) == bits_of(low, at) + bits_of(high, width)

  prove every k in 0..64 {
    has_bit(low | (high <<% at), k) == if k < at { has_bit(low, k) } else { has_bit(high, k - at) }
  } by bits
}

pub proof fn same_low_bits(a: u64, b: u64, width: Int) {
  require 0 <= width < 64, every k in 0..width { has_bit(a, k) == has_bit(b, k) }
  claim (a ^ b) & ((u64(1) << width) - 1) == 0
}

// A field's bits tell its value.
pub proof fn same_field(a: u64, b: u64, width: Int) {
  require fits(a, width), fits(b, width), bits_of(a, width) == bits_of(b, width)
  claim a == b
}

// A writer moves the lowest four bytes of its word to the end of its bytes.
pub proof fn flushed_four(bytes: [u8], word: u64, width: Int) {
  spec more = bytes + [u8.wrap(word), u8.wrap(word >> 8), u8.wrap(word >> 16), u8.wrap(word >> 24)]

  require 32 <= width <= 64, fits(word, width)

  claim fits(word >> 32, width - 32)
  claim bits_in(more) + bits_of(word >> 32, width - 32) == bits_in(bytes) + bits_of(word, width)
}
