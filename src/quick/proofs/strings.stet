// The format as a list of bits, and why it can be read in only one way.
part of strings

spec fn traits_in(cell: Cell) -> u64 { u64((cell >> 8) & 127) }
spec fn ends_in(cell: Cell) -> u64 { u64((cell >> 6) & 3) }

// What the places so far have left behind, and their bits.
spec data Progress { count: Int, open: u64, bits: List<Bool> }

spec fn code_of(cell: Cell, count: Int, open: u64, repeated: u64) -> u64 {
  dot = dot_of(cell)
  traits = traits_in(cell)
  has_more = has_bit(repeated, dot)
  if dot != count {
    if open >> dot == 1 { 6 } else { 7 | (u64(dot) <<% 3) }
  } else if has_more and traits == 1 {
    4
  } else if not has_more and 1 <= traits <= 3 {
    traits -% 1
  } else if not has_more and traits >= 64 {
    3
  } else {
    5 | (traits <<% 3)
  }
}

spec fn width_of(code: u64, count: Int) -> Int {
  if code & 7 == 5 { 10 } else if code & 7 == 7 { 3 + u8.wrap(count - 1).bit_width() } else { 3 }
}

spec fn field_of(cell: Cell, code: u64, count: Int) -> u64 {
  code | (ends_in(cell) <<% width_of(code, count))
}

spec fn size_of(cell: Cell, code: u64, count: Int) -> Int {
  width_of(code, count) + 1 + Int(ends_in(cell) & 1)
}

spec fn progress(land: [Cell], repeated: u64, done: Int) -> Progress {
  opaque

  claim 0 <= result.count <= 64

  if not (0 < done <= land.size) { return Progress { count: 0, open: 0, bits: [] } }
  Progress { count, open, bits } = progress(land, repeated, done - 1)
  cell = land[done - 1]
  code = code_of(cell, count, open, repeated)
  is_new = dot_of(cell) == count
  Progress {
    count: count + Int(is_new),
    open: (open & ~only(dot_of(cell))) | (u64(is_new and code >= 4) <<% dot_of(cell)),
    bits: bits + bits_of(field_of(cell, code, count), size_of(cell, code, count)),
  }
}

// Whether a string is these bits and then only zeros.
spec fn is_padded(string: [u8], bits: [Bool]) -> Bool {
  bits.size <= 8 * string.size
    and every k, bit in bits_in(string) { bit == (k < bits.size and bits[k]) }
}

// The dots that have come are those below the count.
proof fn counts_dots(land: [Cell], repeated: u64, done: Int) {
  require is_packable(land), 0 <= done <= land.size

  spec count = progress(land, repeated, done).count
  claim every at in 0..done { dot_of(land[at]) < count }
  claim every dot in 0..count {
    any at in 0..done { dot_of(land[at]) == dot }
  }

  claim done == land.size or dot_of(land[done]) <= count

  unfold progress(land, repeated, done)
  if done > 0 { counts_dots(land, repeated, done - 1) }
}

proof fn bits_grow(land: [Cell], repeated: u64, done: Int, later: Int) {
  require 0 <= done <= later <= land.size
  claim progress(land, repeated, done).bits.is_prefix_of(progress(land, repeated, later).bits)
  decreases later

  if done < later { bits_grow(land, repeated, done, later - 1) }
}

proof fn field_fits(cell: Cell, count: Int, open: u64, repeated: u64) {
  require is_sound(cell), dot_of(cell) <= count <= 64

  spec code = code_of(cell, count, open, repeated)
  claim fits(code, width_of(code, count)) by bits
  claim fits(field_of(cell, code, count), size_of(cell, code, count)) by bits
  claim if ends_in(cell) == 3 {
    has_bit(field_of(cell, code, count), size_of(cell, code, count) - 1)
  } by bits
}

// No place's bits begin with another's.
proof fn fields_differ(a: Cell, a_code: u64, b: Cell, b_code: u64, count: Int) {
  spec size = min(size_of(a, a_code, count), size_of(b, b_code, count))

  require is_sound(a), is_sound(b), 0 <= count <= 64
  require fits(a_code, width_of(a_code, count)), fits(b_code, width_of(b_code, count))
  require every k in 0..size {
    has_bit(field_of(a, a_code, count), k) == has_bit(field_of(b, b_code, count), k)
  }

  claim a_code == b_code and ends_in(a) == ends_in(b)

  (a_width, b_width) = (width_of(a_code, count), width_of(b_code, count))
  bit_lists.same_low_bits(field_of(a, a_code, count), field_of(b, b_code, count), 3)
  starts_with_code(a_code, ends_in(a), a_width)
  starts_with_code(b_code, ends_in(b), b_width)
  prove a_code & 7 == b_code & 7
  bit_lists.same_low_bits(field_of(a, a_code, count), field_of(b, b_code, count), size)
  prove ends_in(a) != 2 and ends_in(b) != 2
  ends_differ(a_code, ends_in(a), b_code, ends_in(b), a_width, size)
}

proof fn starts_with_code(code: u64, ends: u64, width: Int) {
  require 3 <= width <= 11
  claim (code | (ends <<% width)) & 7 == code & 7
}

proof fn ends_differ(a: u64, a_ends: u64, b: u64, b_ends: u64, width: Int, size: Int) {
  require 3 <= width <= 11, fits(a, width), fits(b, width)
  require a_ends <= 3, a_ends != 2, b_ends <= 3, b_ends != 2
  require size == width + 1 + Int(a_ends != 0 and b_ends != 0)
  require ((a | (a_ends <<% width)) ^ (b | (b_ends <<% width))) & ((u64(1) << size) - 1) == 0
  claim a == b and a_ends == b_ends by { cases width }
}

proof fn codes_differ(a: Cell, a_repeated: u64, b: Cell, b_repeated: u64, count: Int, open: u64) {
  require is_sound(a), is_sound(b), dot_of(a) <= count <= 64, dot_of(b) <= count
  require code_of(a, count, open, a_repeated) == code_of(b, count, open, b_repeated)
  claim dot_of(a) == dot_of(b) and (dot_of(a) != count or traits_in(a) == traits_in(b))
}

proof fn place_has_three_parts(a: Cell, b: Cell) {
  claim is_same_place(a, b)
    == (dot_of(a) == dot_of(b) and ends_in(a) == ends_in(b) and traits_in(a) == traits_in(b))
  claim ((a ^ b) & 0x7f00 == 0) == (traits_in(a) == traits_in(b))
}

proof fn start_alike(
  string: [u8],
  a: [Cell],
  a_repeated: u64,
  b: [Cell],
  b_repeated: u64,
  done: Int,
) {
  require is_packable(a), is_padded(string, progress(a, a_repeated, a.size).bits)
  require is_packable(b), is_padded(string, progress(b, b_repeated, b.size).bits)
  require 0 <= done <= min(a.size, b.size)
  claim progress(a, a_repeated, done) == progress(b, b_repeated, done)
  claim every at in 0..done { is_same_place(a[at], b[at]) }

  unfold progress(a, a_repeated, done)
  unfold progress(b, b_repeated, done)
  if done == 0 { return }
  at = done - 1
  start_alike(string, a, a_repeated, b, b_repeated, at)
  Progress { count, open, bits } = progress(a, a_repeated, at)
  counts_dots(a, a_repeated, at)
  counts_dots(b, b_repeated, at)
  field_is_in_string(string, a, a_repeated, at)
  field_is_in_string(string, b, b_repeated, at)
  field_fits(a[at], count, open, a_repeated)
  field_fits(b[at], count, open, b_repeated)
  fields_differ(
    a[at],
    code_of(a[at], count, open, a_repeated),
    b[at],
    code_of(b[at], count, open, b_repeated),
    count,
  )
  codes_differ(a[at], a_repeated, b[at], b_repeated, count, open)
  place_has_three_parts(a[at], b[at])

  // A dot that has come before is what it was then.
  if a[..at].find_where(cell => dot_of(cell) == dot_of(a[at])) is some(earlier) {
    place_has_three_parts(a[earlier], b[earlier])
    place_has_three_parts(a[earlier], a[at])
    place_has_three_parts(b[earlier], b[at])
  }
}

proof fn field_is_in_string(string: [u8], land: [Cell], repeated: u64, at: Int) {
  spec before = progress(land, repeated, at)

  require 0 <= at < land.size, is_padded(string, progress(land, repeated, land.size).bits)

  spec code = code_of(land[at], before.count, before.open, repeated)
  claim before.bits.size + size_of(land[at], code, before.count) <= 8 * string.size
  claim every k in 0..size_of(land[at], code, before.count) {
    has_bit(field_of(land[at], code, before.count), k) == bits_in(string)[before.bits.size + k]
  } by {
    prove progress(land, repeated, at + 1).bits[before.bits.size + k]
      == has_bit(field_of(land[at], code, before.count), k)
  }

  unfold progress(land, repeated, at + 1)
  bits_grow(land, repeated, at + 1, land.size)
}

// A land's last bit is set, so a shorter land's padding can't hide more places.
proof fn is_no_longer(string: [u8], a: [Cell], a_repeated: u64, b: [Cell], b_repeated: u64) {
  require is_packable(a), is_padded(string, progress(a, a_repeated, a.size).bits)
  require is_packable(b), is_padded(string, progress(b, b_repeated, b.size).bits)
  claim b.size <= a.size

  if b.size <= a.size { return }
  last = b.size - 1
  before = progress(b, b_repeated, last)
  start_alike(string, a, a_repeated, b, b_repeated, a.size)
  bits_grow(b, b_repeated, a.size, last)
  counts_dots(b, b_repeated, last)
  field_fits(b[last], before.count, before.open, b_repeated)
  field_is_in_string(string, b, b_repeated, last)
}

// The last few bits go out in as many bytes as they need.
proof fn padded(bytes: [u8], word: u64, width: Int, string: [u8]) {
  spec more = bytes + [u8.wrap(word), u8.wrap(word >> 8), u8.wrap(word >> 16), u8.wrap(word >> 24)]

  require width < 32, fits(word, width), string == more[..bytes.size + (width + 7) / 8]

  claim is_padded(string, bits_in(bytes) + bits_of(word, width))
}
