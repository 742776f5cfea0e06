// Writes and reads a string of bits, lowest bit first.
//
// A count of 1 or more is in Elias's gamma code: as many zeros as it has bits below its highest, a
// one, and then those lower bits. So 1 takes one bit, 2 and 3 take three, and 4 to 7 take five.
import ./bit_lists { bits_in, bits_of, fits }

// A field has to fit in a word beside the seven bits that may be waiting for their byte.
pub type Width = Int where 0 <= it <= 57

pub spec fn count_bits(count: Int) -> List<Bool> {
  opaque
  if not (1 <= count <= 1 << 56) { return [] }
  low_bits = u64(count).bit_width() - 1
  bits_of(u64(1) << low_bits, low_bits + 1) + bits_of(u64(count - (1 << low_bits)), low_bits)
}

pub type Writer { bytes: List<u8> = [], pending: u64 = 0, pending_bits: Size = 0 }
  claim @pending_bits < 8 and fits(@pending, @pending_bits)

pub spec fn Writer.bits(self) -> List<Bool> { bits_in(@bytes) + bits_of(@pending, @pending_bits) }

pub fn Writer.new() -> Writer { Writer {} }

pub fn Writer.clear(edit self) {
  claim @bits() == []

  @bytes.clear()
  @pending = 0
  @pending_bits = 0
}

pub inline fn Writer.put(edit self, value: Size, width: Width) {
  require value >> width == 0
  claim @bits() == (old self).bits() + bits_of(u64(value), width)

  proof bit_lists.joined(@pending, @pending_bits, u64(value), width)
  @pending |= u64(value) << @pending_bits
  @pending_bits += width
  while @pending_bits >= 8 {
    invariant @pending_bits <= 64 and fits(@pending, @pending_bits)

    @bytes.push(u8.wrap(@pending))
    @pending >>= 8
    @pending_bits -= 8
  }
}

pub inline fn Writer.put_flag(edit self, flag: Bool) {
  claim @bits() == (old self).bits() + [flag]

  @put(Int(flag), 1)
}

pub inline fn Writer.put_count(edit self, count: Size) {
  require count >= 1
  claim @bits() == (old self).bits() + count_bits(count)

  low_bits = u64(count).bit_width() - 1
  @put(1 << low_bits, low_bits + 1)
  @put(count - (1 << low_bits), low_bits)
}

// Fills the last byte with zeros.
pub fn Writer.pad(edit self) {
  claim (old self).bits().is_prefix_of(bits_in(@written()))

  if @pending_bits > 0 { @put(0, 8 - @pending_bits) }
}

// Returns the whole bytes that have been written.
pub fn Writer.written(self) -> [u8] { @bytes }

// Reads only what a Writer of this program wrote, so running off the end is a panic.
pub type Reader { bytes: [u8], at: Size = 0 }

pub fn Reader.new(bytes: [u8]) -> Reader {
  claim result.rest() == bits_in(bytes)

  Reader { bytes }
}

pub spec fn Reader.rest(self) -> [Bool] { bits_in(@bytes)[min(@at, 8 * @bytes.size)..] }

// Whether a read has moved past just these bits.
pub spec fn Reader.has_read(self, before: Reader, bits: [Bool]) -> Bool {
  before.rest() == bits + @rest()
}

pub fn Reader.flag(edit self) -> Bool {
  claim @has_read(old self, [result])

  bit = (@bytes[@at / 8] >> (@at % 8)) & 1
  @at += 1
  bit == 1
}

pub fn Reader.field(edit self, width: Width) -> Size {
  claim every value: Size {
    if fits(u64(value), width) and bits_of(u64(value), width).is_prefix_of((old self).rest()) {
      result == value and @has_read(old self, bits_of(u64(value), width))
    }
  } by {
    if fits(u64(value), width) and bits_of(u64(value), width).is_prefix_of((old self).rest()) {
      bit_lists.same_field(u64(value), u64(result), width)
    }
  }

  var value = 0
  for bit in 0..width {
    invariant value >= 0 and fits(u64(value), bit) and @has_read(old self, bits_of(u64(value), bit))

    flag = @flag()
    value |= Int(flag) << bit
  }

  value
}

pub fn Reader.count(edit self) -> Size {
  claim every count: Size {
    if count >= 1 and count_bits(count).is_prefix_of((old self).rest()) {
      result == count and @has_read(old self, count_bits(count))
    }
  }

  var low_bits = 0
  while not @flag() {
    invariant 0 <= low_bits <= (old self).rest().size and @rest() == (old self).rest()[low_bits..]
    invariant every k in 0..low_bits { not (old self).rest()[k] }

    low_bits += 1
  }

  prove every count: Size {
    if count >= 1 and count_bits(count).is_prefix_of((old self).rest()) {
      has_low_bits(count, low_bits)
    }
  } by {
    zeros_give_width(count, (old self).rest(), low_bits)
  }

  (1 << low_bits) + @field(low_bits)
}

spec fn has_low_bits(count: Size, low_bits: Int) -> Bool {
  0 <= low_bits <= 56
    and count >= 1 << low_bits
    and fits(u64(count - (1 << low_bits)), low_bits)
    and count_bits(count)
      == bits_of(u64(1) << low_bits, low_bits + 1) + bits_of(u64(count - (1 << low_bits)), low_bits)
}

proof fn zeros_give_width(count: Size, bits: [Bool], zeros: Int) {
  require count >= 1, count_bits(count).is_prefix_of(bits)
  require 0 <= zeros < bits.size, bits[zeros], every k in 0..zeros { not bits[k] }
  claim has_low_bits(count, zeros)

  low_bits = u64(count).bit_width() - 1
  prove zeros == low_bits
}
