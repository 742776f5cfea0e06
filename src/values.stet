// What the claims about the searches mean by a land's value.
//
// No claim works out a Sprague-Grundy value. Each is made for every way to give values to lands,
// and so it holds for the true one: if all that a step starts from is right, so is what it leaves.
pub spec data Values { by_string: SpecMap<List<u8>, u64>, by_cells: SpecMap<List<u16>, u64> }

pub spec fn Values.of(self, string: [u8]) -> u64 {
  opaque
  @by_string.get(string) else 0
}

pub spec fn Values.of_cells(self, land: [u16]) -> u64 {
  opaque
  @by_cells.get(land) else 0
}

pub proof fn xor_in_any_order(a: u64, b: u64, c: u64) {
  claim (a ^ b) ^ c == a ^ (b ^ c) and (a ^ b) ^ c == (a ^ c) ^ b and (a ^ b) ^ b == a
}
