// The quick search's position table: what's been proved, in a fixed amount of memory.
//
// There's one record for a land, and they lie end to end in one list of bytes:
//
//   4 bytes   the land's hash
//   1 byte    what's known of it
//   1 byte    its worth, which is about the logarithm of the work that went into it
//   1 byte    the size of its string, and then the string
//
// An index with open addressing finds them. When either is full, the half that's worth least is
// forgotten.
part proofs/facts

import /src/position { refill }
import /src/table { Limit }
import /src/values { Values }

// With its highest bit set, the rest is a land's Sprague-Grundy value. Otherwise it has a bit for
// each small value that's been ruled out. So 0 says nothing, and what doesn't fit isn't kept.
pub type Fact = u8

const is_value: Fact = 128

// Whether a fact is true of a land that has this value.
pub spec fn is_true(fact: Fact, value: u64) -> Bool {
  opaque
  if fact >= 128 { value == fact - 128 } else { value >= 7 or (fact >> Int(value)) & 1 == 0 }
}

pub fn value_is(value: Size) -> Fact {
  claim every actual: u64 { is_true(result, actual) == (actual == value or value >= 128) }

  if value < 128 { is_value | u8(value) } else { 0 }
}

pub fn value_is_not(value: Size) -> Fact {
  claim every actual: u64 { is_true(result, actual) == (actual != value or value >= 7) }

  if value < 7 { u8(1) << value } else { 0 }
}

pub inline fn value_in(fact: Fact) -> Size? {
  claim (result is none) == (fact < is_value)
  claim if result is some(value) {
    every actual: u64 { is_true(fact, actual) == (actual == value) }
  }

  if fact >= is_value { Size(fact - is_value) } else { none }
}

// The fact can't be a value.
pub inline fn rules_out(fact: Fact, value: Size) -> Bool {
  claim if fact < is_value { result == not is_true(fact, u64(value)) }

  fact & value_is_not(value) != 0
}

pub inline fn combined(a: Fact, b: Fact) -> Fact {
  claim every actual: u64 {
    if is_true(a, actual) and is_true(b, actual) { is_true(result, actual) }
  }

  if a | b >= is_value { max(a, b) } else { a | b }
}

const fact_offset = 4
const worth_offset = 5
const size_offset = 6
const string_offset = 7
const max_string = 255
const worth_levels = 64

// What a record says, for the proofs.
spec data Record { start: Int, string: List<u8>, fact: Fact }

spec fn are_true(entries: [Record], values: Values) -> Bool {
  every entry in entries { is_true(entry.fact, values.of(entry.string)) }
}

// A slot is 0 if it's empty. Otherwise its low bits are one more than a record's offset, and the
// rest are from the hash, so most other lands are passed over without reading their records.
pub type Facts {
  pub readonly limit: Limit,
  pub readonly count: Size = 0,
  offset_bits: Size,
  slots: List<u32>,
  records: List<u8>,
  entries: ProofOnly<List<Record>> = proof_only([]),
}
  // The table never grows past its limit.
  claim @records.size <= record_space(@limit) and 4 <= @slots.size <= max_slots(@limit)
  claim @records.size + 4 * @slots.size <= @limit

  claim @offset_bits <= 32 and record_space(@limit) < 1 << @offset_bits
  claim is_layout(@records, @entries)
  claim is_index(@slots, @offset_bits, @entries)

// Whether all that the table holds is true, if lands have these values.
pub spec fn Facts.agrees_with(self, values: Values) -> Bool {
  opaque
  are_true(@entries, values)
}

// A quarter of the limit is for the index.
fn max_slots(limit: Limit) -> Size { limit / 16 }
fn record_space(limit: Limit) -> Size { limit - limit / 4 }

pub fn Facts.new(limit: Limit) -> Facts {
  claim every values: Values { result.agrees_with(values) }

  // Reserved memory costs nothing until it's written, and this way neither list ever has to move.
  var slots = List<u32>(), records = List<u8>()
  slots.reserve_exact(max_slots(limit))
  records.reserve_exact(record_space(limit))
  slots.grow_by(4, 0)
  Facts { limit, offset_bits: u64(record_space(limit)).bit_width(), slots, records }
}

pub fn Facts.bytes_used(self) -> Int { @records.size + 4 * @slots.size }

// Returns what's known of some land with this hash, which is nearly always the right one.
pub inline fn Facts.hint(self, hash: u32) -> Fact {
  @records[(@search(hash, _ => true) else return 0) + fact_offset]
}

// Whole strings are compared, so a hash collision can't give a wrong answer.
pub inline fn Facts.find(self, hash: u32, string: [u8]) -> Fact {
  // The table gives back only what follows from what it was told about this very string.
  claim every values: Values {
    if @agrees_with(values) { is_true(result, values.of(string)) }
  }

  @records[(@offset_of(hash, string) else return 0) + fact_offset]
}

inline fn Facts.offset_of(self, hash: u32, string: [u8]) -> Size? {
  claim if result is some(start) {
    any entry in @entries { entry.start == start and entry.string == string }
  }

  @search(hash, start => string_at(@records, start) == string)
}

inline fn Facts.search(self, hash: u32, is_wanted: fn(Size) -> Bool) -> Size? {
  claim if result is some(start) { has_start(@entries, start) and is_wanted(start) }

  tag = tag_of(hash, @offset_bits)
  var at = home_of(hash, @slots.size)
  while @slots[at] != 0 {
    start = Int(@slots[at] ^ tag) - 1
    if (start + 1) >> @offset_bits == 0 and @records.load_le32(start) == hash and is_wanted(start) {
      proof tag_leaves_offset(hash, @offset_bits, @slots[at])
      return start
    }

    at = if at + 1 == @slots.size { 0 } else { at + 1 }
  }

  none
}

// `work` is the number of positions that were searched to prove the fact.
pub fn Facts.record(edit self, hash: u32, string: [u8], fact: Fact, work: Size) {
  claim every values: Values {
    if (old self).agrees_with(values) and is_true(fact, values.of(string)) { @agrees_with(values) }
  }

  @merge(hash, string, fact, u8(u64(work).bit_width()))
}

// Moves all of another table's facts into this one.
pub fn Facts.absorb(edit self, edit other: Facts) {
  claim every values: Values {
    other.agrees_with(values)
      and if (old self).agrees_with(values) and (old other).agrees_with(values) {
        @agrees_with(values)
      }
  }

  var at = 0
  spec var done = 0
  while at < other.records.size {
    invariant 0 <= done <= other.entries.size and at == end_of(other.entries, done)
    invariant every values: Values {
      if (old self).agrees_with(values) and other.agrees_with(values) { @agrees_with(values) }
    }

    prove string_at(other.records, at) == other.entries[done].string
    hash = other.records.load_le32(at)
    (fact, worth) = (other.records[at + fact_offset], other.records[at + worth_offset])
    @merge(hash, string_at(other.records, at), fact, worth)
    at += length_at(other.records, at)
    spec done += 1
  }

  other.clear()
}

fn Facts.clear(edit self) {
  claim @entries.is_empty()

  @records.clear()
  @entries = proof_only([])
  @slots.fill(0)
  @count = 0
}

fn Facts.merge(edit self, hash: u32, string: [u8], fact: Fact, worth: u8) {
  claim every values: Values {
    if (old self).agrees_with(values) and is_true(fact, values.of(string)) { @agrees_with(values) }
  }

  start = @offset_of(hash, string) else @add(hash, string) else return
  spec index = @entries.find_where(entry => entry.start == start) else 0
  prove @entries[index].start == start and @entries[index].string == string
  @records[start + fact_offset] = combined(@records[start + fact_offset], fact)
  @records[start + worth_offset] = max(@records[start + worth_offset], worth)
  @entries = proof_only(
    @entries.with_item_at(index, Record { start, string, fact: @records[start + fact_offset] })
  )
}

// Appends a record with only its key filled in, and returns its offset. A land that would take half
// of the table isn't kept.
fn Facts.add(edit self, hash: u32, string: [u8]) -> Size? {
  claim if result is some(start) {
    any entry in @entries { entry.start == start and entry.string == string }
  }

  claim every values: Values {
    if are_true(old @entries, values) { are_true(@entries, values) }
  }

  space = record_space(@limit)
  needed = string_offset + string.size
  if string.size > max_string or needed > space / 2 { return none }

  // The index is kept half empty while it can grow, and a quarter empty after that.
  if 2 * @count >= @slots.size and @slots.size < max_slots(@limit) {
    refill(edit @slots, min(2 * @slots.size, max_slots(@limit)), 0)
    @count = link_all(@records, @entries, edit @slots, @offset_bits)
  }

  if @records.size + needed > space or 4 * @count >= 3 * @slots.size {
    keep_worthiest(edit @records, edit @entries, min(@records.size, space) / 2)
    @slots.fill(0)
    @count = link_all(@records, @entries, edit @slots, @offset_bits)
  }

  start = @records.size
  @records.put_le32(hash)
  @records.extend([0, 0, u8(string.size)])
  @records.extend(string)
  @entries = proof_only(@entries + [Record { start, string, fact: 0 }])
  link(edit @slots, @offset_bits, hash, start)
  @count += 1
  start
}

// Drops records until at most `size` bytes are left. Among those of equal worth, the oldest go
// first.
fn keep_worthiest(edit records: List<u8>, edit entries: ProofOnly<List<Record>>, size: Size) {
  proved require is_layout(records, entries)
  claim records.size <= size
  claim is_layout(records, entries)
  claim every values: Values {
    if are_true(old entries, values) { are_true(entries, values) }
  }

  var bytes_by_worth = [0; worth_levels], at = 0
  while at < records.size {
    bytes_by_worth[records[at + worth_offset]] += length_at(records, at)
    at += length_at(records, at)
  }

  // All that's worth less than the cutoff goes, and so does `excess` more at the cutoff.
  var cutoff = 0, excess = records.size - size
  while excess > bytes_by_worth[cutoff] {
    excess -= bytes_by_worth[cutoff]
    cutoff += 1
  }

  var kept = 0
  at = 0
  spec var done = 0
  entries = proof_only([])
  while at < records.size {
    invariant 0 <= done <= (old entries).size and at == end_of(old entries, done)
    invariant kept <= at and records.size == (old records).size
    invariant every i in at..records.size { records[i] == (old records)[i] }
    invariant are_written(records, entries) and kept == end_of(entries, entries.size)

    spec entry = (old entries)[done]
    prove is_written(records, entry)
    length = length_at(records, at)
    worth = records[at + worth_offset]
    if worth == cutoff and excess > 0 {
      excess -= length
    } else if worth >= cutoff {
      records.copy_items(at, kept, length)
      entries = proof_only(entries + [Record { ..entry, start: kept }])
      kept += length
    }

    at += length
    spec done += 1
  }

  if kept > size { panic("the excess was dropped") }
  records.truncate(kept)
}

// Fills an empty index, and returns the number of records.
fn link_all(
  records: [u8],
  entries: ProofOnly<List<Record>>,
  edit slots: [u32],
  offset_bits: Size,
) -> Size {
  proved require offset_bits <= 32 and records.size < 1 << offset_bits
  proved require is_layout(records, entries) and is_index(slots, offset_bits, entries)
  claim is_index(slots, offset_bits, entries)

  var at = 0, count = 0
  while at < records.size {
    invariant 0 <= count <= entries.size and at == end_of(entries, count)

    link(edit slots, offset_bits, records.load_le32(at), at)
    at += length_at(records, at)
    count += 1
  }

  count
}

inline fn link(edit slots: [u32], offset_bits: Size, hash: u32, start: Size) {
  proved require offset_bits <= 32 and start + 1 < 1 << offset_bits
  claim every i, slot in slots {
    slot == (old slots)[i] or offset_in(slot, offset_bits) == start
  }

  proof slot_keeps_offset(hash, offset_bits, u32(start))
  var at = home_of(hash, slots.size)
  while slots[at] != 0 {
    at = if at + 1 == slots.size { 0 } else { at + 1 }
  }

  slots[at] = tag_of(hash, offset_bits) | u32(start + 1)
}

// The home comes from a hash's high bits, and the tag from its low ones.
inline fn home_of(hash: u32, slot_count: Size) -> Int {
  Int((u64(hash) << 32).mul_high(u64(slot_count)))
}

inline fn tag_of(hash: u32, offset_bits: Size) -> u32 { u32.wrap(u64(hash) <<% offset_bits) }

inline fn length_at(records: [u8], start: Int) -> Int {
  string_offset + Int(records[start + size_offset])
}

inline fn string_at(records: [u8], start: Int) -> [u8] {
  records[start + string_offset..start + length_at(records, start)]
}
