// Packs a land's cells, once they're in order, into about five bits for each place.
//
// A place is a code of three bits, with any bits that it calls for, and then a flag that's set if
// its boundary ends. After that comes another, which is set if its region ends too.
//
//   0 to 2   a new dot with 1 to 3 free connections, and no other place
//   3        a new pendant with no other place
//   4        a new dot with 1 free connection, which opens
//   5        any other new dot, which opens. Seven bits say what it is
//   6        the last dot to open that hasn't come again
//   7        any other earlier dot. Its number follows, in as few bits as could tell them apart
part proofs/strings

import /src/bit_lists { bits_in, bits_of, fits }
import ./cells { Cell, Dots, dot_of, only }

// Whether a land is one that the format can hold: its dots are numbered as they come, a dot's
// places agree on what it is, and the last place ends a region.
pub fn is_packable(land: [Cell]) -> Bool {
  land.last() is some(last) and last & cells.ends_region != 0 and every at, cell in land {
    is_sound(cell)
      and (dot_of(cell) == 0 or any earlier in 0..at { dot_of(land[earlier]) == dot_of(cell) - 1 })
      and every other in 0..land.size {
        dot_of(land[other]) != dot_of(cell) or (land[other] ^ cell) & 0x7f00 == 0
      }
  }
}

fn is_sound(cell: Cell) -> Bool {
  cells.free_of(cell) > 0
    and (cell & cells.pendant == 0 or cells.free_of(cell) == 1)
    and (cell & cells.ends_region == 0 or cell & cells.ends_boundary != 0)
}

pub spec fn is_string_of(string: [u8], land: [Cell]) -> Bool {
  is_packable(land)
    and any repeated: Dots { is_padded(string, progress(land, repeated, land.size).bits) }
}

// Whether a dot is shared follows from its places, so a string leaves that out.
spec fn is_same_place(a: Cell, b: Cell) -> Bool { a & ~cells.shared == b & ~cells.shared }

pub proof fn different_lands_have_different_strings(string: [u8], a: [Cell], b: [Cell]) {
  require is_string_of(string, a), is_string_of(string, b)
  claim a.size == b.size and every at in 0..a.size { is_same_place(a[at], b[at]) }

  prove every a_repeated: Dots {
    every b_repeated: Dots {
      if is_padded(string, progress(a, a_repeated, a.size).bits)
          and is_padded(string, progress(b, b_repeated, b.size).bits) {
        a.size == b.size and every at in 0..a.size { is_same_place(a[at], b[at]) }
      }
    }
  } by {
    is_no_longer(string, a, a_repeated, b, b_repeated)
    is_no_longer(string, b, b_repeated, a, a_repeated)
    start_alike(string, a, a_repeated, b, b_repeated, a.size)
  }
}

// Appends the string to `output`, lowest bit first.
pub simd fn pack(land: [Cell], edit output: List<u8>) {
  spec start = old output.size
  claim output.starts_with(old output) and (land.is_empty() or output.size > start)
  claim if is_packable(land) { is_string_of(output[start..], land) }

  var seen: Dots = 0, repeated: Dots = 0
  for cell in land {
    repeated |= seen & only(dot_of(cell))
    seen |= only(dot_of(cell))
  }

  var pending = u64(0), pending_bits = 0, count = 0, open: Dots = 0
  for at, cell in land {
    invariant output.starts_with(old output) and 0 <= pending_bits < 32 and 0 <= count <= 64
    invariant at == 0 or pending_bits > 0 or output.size > start
    invariant if is_packable(land) {
      fits(pending, pending_bits)
        and progress(land, repeated, at) == Progress {
          count,
          open,
          bits: bits_in(output[start..]) + bits_of(pending, pending_bits),
        }
    }

    proof if is_packable(land) {
      counts_dots(land, repeated, at)
      field_fits(cell, count, open, repeated)
    }

    proof unfold progress(land, repeated, at + 1)
    (field, width) = next_field(cell, repeated, edit count, edit open)
    add_field(edit output, proof_only(start), edit pending, edit pending_bits, field, width)
  }

  spec bytes = output[start..]
  size = output.size + (pending_bits + 7) / 8
  output.put_le32(u32(pending))
  output.truncate(size)
  proof if is_packable(land) { padded(bytes, pending, pending_bits, output[start..]) }
}

// Returns a place's bits, and how many there are.
inline fn next_field(cell: Cell, repeated: Dots, edit count: Int, edit open: Dots) -> (u64, Int) {
  spec expected = code_of(cell, old count, old open, repeated)
  proved require 0 <= count <= 64
  claim 4 <= result.1 <= 12 and count == old count + Int(dot_of(cell) == old count)
  claim if is_sound(cell) {
    result == (field_of(cell, expected, old count), size_of(cell, expected, old count))
      and open
        == (old open & ~only(dot_of(cell)))
          | (u64(count > old count and expected >= 4) <<% dot_of(cell))
  }

  dot = dot_of(cell)
  is_new = dot == count
  (code, width) = if is_new {
    code_for_new(cell, repeated & only(dot) != 0)
  } else if open >> dot == 1 {
    (u64(6), 3)
  } else {
    (u64(7 | (dot << 3)), 3 + u64(count - 1).bit_width())
  }

  open = (open & ~only(dot)) | (u64(is_new & (code >= 4)) << dot)
  count += Int(is_new)
  ends = u64((cell >> 6) & 3)
  (code | (ends << width), width + 1 + Int(ends & 1))
}

inline fn add_field(
  edit output: List<u8>,
  start: ProofOnly<Int>,
  edit pending: u64,
  edit pending_bits: Int,
  field: u64,
  width: Int,
) {
  proved require 0 <= start <= output.size and 0 <= pending_bits < 32 and 4 <= width <= 12
  claim output.starts_with(old output)
    and 0 <= pending_bits < 32
    and (pending_bits > 0 or output.size > start)
  claim if fits(old pending, old pending_bits) and fits(field, width) {
    fits(pending, pending_bits)
      and bits_in(output[start..]) + bits_of(pending, pending_bits)
        == bits_in((old output)[start..])
          + bits_of(old pending, old pending_bits)
          + bits_of(field, width)
  }

  spec is_clean = fits(pending, pending_bits) and fits(field, width)
  proof if is_clean { bit_lists.joined(pending, pending_bits, field, width) }
  pending |= field << pending_bits
  pending_bits += width
  if pending_bits >= 32 {
    proof if is_clean {
      bit_lists.flushed_four(output[start..], pending, pending_bits)
    }

    output.put_le32(u32.wrap(pending))
    prove output[start..]
      == (old output)[start..]
        + [u8.wrap(pending), u8.wrap(pending >> 8), u8.wrap(pending >> 16), u8.wrap(pending >> 24)]
    pending >>= 32
    pending_bits -= 32
  }
}

// Returns the code and its width.
inline fn code_for_new(cell: Cell, has_more: Bool) -> (u64, Int) {
  traits = u64(cells.traits_of(cell & ~cells.shared))
  if has_more {
    if traits == 1 { return (4, 3) }
  } else {
    if traits <= 3 { return (traits - 1, 3) }
    if cell & cells.pendant != 0 { return (3, 3) }
  }

  (5 | (traits << 3), 10)
}
