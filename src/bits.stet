// Writes and reads a string of bits, lowest bit first.
//
// A count of 1 or more is in Elias's gamma code: as many zeros as it has bits below its highest, a
// one, and then those lower bits. So 1 takes one bit, 2 and 3 take three, and 4 to 7 take five.

// A field has to fit in a word beside the seven bits that may be waiting for their byte.
pub type Width = Int where 0 <= it <= 57

pub type Writer { bytes: List<u8> = [], pending: u64 = 0, pending_bits: Size = 0 }

pub fn Writer.new() -> Writer { Writer {} }

pub fn Writer.clear(edit self) {
  @bytes.clear()
  @pending = 0
  @pending_bits = 0
}

pub inline fn Writer.put(edit self, value: Size, width: Width) {
  require value >> width == 0

  @pending |= u64(value) << @pending_bits
  @pending_bits += width
  while @pending_bits >= 8 {
    @bytes.push(u8.wrap(@pending))
    @pending >>= 8
    @pending_bits -= 8
  }
}

pub inline fn Writer.put_flag(edit self, flag: Bool) { @put(Int(flag), 1) }

pub inline fn Writer.put_count(edit self, count: Size) {
  require count >= 1

  low_bits = u64(count).bit_width() - 1
  @put(1 << low_bits, low_bits + 1)
  @put(count - (1 << low_bits), low_bits)
}

// Fills the last byte with zeros.
pub fn Writer.pad(edit self) {
  if @pending_bits > 0 { @put(0, 8 - @pending_bits) }
}

// Returns the whole bytes that have been written.
pub fn Writer.written(self) -> [u8] { @bytes }

// Reads only what a Writer of this program wrote, so running off the end is a panic.
pub type Reader { bytes: [u8], at: Size = 0 }

pub fn Reader.new(bytes: [u8]) -> Reader { Reader { bytes } }

pub fn Reader.flag(edit self) -> Bool {
  bit = (@bytes[@at / 8] >> (@at % 8)) & 1
  @at += 1
  bit == 1
}

pub fn Reader.field(edit self, width: Width) -> Size {
  var value = 0
  for bit in 0..width { value |= Int(@flag()) << bit }
  value
}

pub fn Reader.count(edit self) -> Size {
  var low_bits = 0
  while not @flag() { low_bits += 1 }
  (1 << low_bits) + @field(low_bits)
}
