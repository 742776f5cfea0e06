// Packs a land's cells, once they're in order, into about five bits for each place.
//
// A place is a code of three bits, with any bits that it calls for, and then a flag that's set if
// its boundary ends. After that comes another, which is set if its region ends too.
//
//   0 to 2   a new dot with 1 to 3 free connections, and no other place
//   3        a new pendant with no other place
//   4        a new dot with 1 free connection, which opens
//   5        any other new dot, which opens. Seven bits say what it is
//   6        the last dot to open that hasn't come again
//   7        any other earlier dot. Its number follows, in as few bits as could tell them apart
import ./cells { Cell, Dots, dot_of, only }

// Appends the string to `output`, lowest bit first.
pub simd fn pack(land: [Cell], edit output: List<u8>) {
  claim output.starts_with(old output) and (land.is_empty() or output.size > old output.size)

  var seen: Dots = 0, repeated: Dots = 0
  for cell in land {
    repeated |= seen & only(dot_of(cell))
    seen |= only(dot_of(cell))
  }

  var pending = u64(0), pending_bits = 0, count = 0, open: Dots = 0
  for at, cell in land {
    invariant output.starts_with(old output) and 0 <= pending_bits
    invariant at == 0 or pending_bits > 0 or output.size > old output.size

    dot = dot_of(cell)
    is_new = dot == count
    (code, width) = if is_new {
      code_for_new(cell, repeated & only(dot) != 0)
    } else if open >> dot == 1 {
      (u64(6), 3)
    } else {
      (u64(7 | (dot << 3)), 3 + u64(count - 1).bit_width())
    }

    open = (open & ~only(dot)) | (u64(is_new & (code >= 4)) << dot)
    count += Int(is_new)
    ends = u64((cell >> 6) & 3)
    pending |= (code | (ends << width)) << pending_bits
    pending_bits += width + 1 + Int(ends & 1)
    if pending_bits >= 32 {
      output.put_le32(u32.wrap(pending))
      pending >>= 32
      pending_bits -= 32
    }
  }

  size = output.size + (pending_bits + 7) / 8
  output.put_le32(u32(pending))
  output.truncate(size)
}

// Returns the code and its width.
inline fn code_for_new(cell: Cell, has_more: Bool) -> (u64, Int) {
  kind = u64(cells.kind_of(cell & ~cells.shared))
  if has_more {
    if kind == 1 { return (4, 3) }
  } else {
    if kind <= 3 { return (kind - 1, 3) }
    if cell & cells.pendant != 0 { return (3, 3) }
  }

  (5 | (kind << 3), 10)
}
