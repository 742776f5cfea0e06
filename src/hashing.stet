// 2^64 over the golden ratio.
pub const odd_factor: u64 = 0x9e37_79b9_7f4a_7c15

// Scrambles a number, so that a sum of scrambled numbers is a hash that ignores their order.
pub inline fn mix(number: u64) -> u64 {
  salted = number ^ 0x2d35_8dcc_aa6c_78a5
  (salted *% odd_factor) ^ salted.mul_high(odd_factor)
}

pub fn hash_bytes(bytes: [u8]) -> u64 {
  var hash = u64(bytes.size)
  for at in 0..bytes.size by 8 { hash = mix(hash ^ bytes[at..].load_le64_padded()) }
  hash
}
