// What the claims about the searches mean by a land's value.
//
// No claim works out a Sprague-Grundy value. Each is made for every way to give values to strings,
// and so it holds for the true one: if all that a step starts from is right, so is what it leaves.
pub spec data Values { by_string: SpecMap<List<u8>, u32> }

pub spec fn Values.of(self, string: [u8]) -> u32 {
  opaque
  @by_string.get(string) else 0
}
