// How a table's bytes and index stand for its entries.
part of facts

spec fn Record.end(self) -> Int { @start + string_offset + @string.size }

spec fn is_written(records: [u8], entry: Record) -> Bool {
  0 <= entry.start
    and entry.end() <= records.size
    and records[entry.start + fact_offset] == entry.fact
    and records[entry.start + size_offset] == entry.string.size
    and appears_at(records, entry.string, entry.start + string_offset)
}

// Where the first few entries end.
spec fn end_of(entries: [Record], count: Int) -> Int {
  if 0 < count <= entries.size { entries[count - 1].end() } else { 0 }
}

// The entries are written end to end, from the first byte.
spec fn are_written(records: [u8], entries: [Record]) -> Bool {
  (every i, entry in entries {
    is_written(records, entry) and entry.start == end_of(entries, i)
  })
    and every j in 0..entries.size {
      every i in 0..j { entries[i].end() <= entries[j].start }
    }
}

spec fn is_layout(records: [u8], entries: [Record]) -> Bool {
  are_written(records, entries) and records.size == end_of(entries, entries.size)
}

spec fn offset_in(slot: u32, offset_bits: Int) -> Int {
  opaque
  if 0 <= offset_bits <= 32 { Int(u64(slot) & ((u64(1) << offset_bits) - 1)) - 1 } else { -1 }
}

spec fn has_start(entries: [Record], start: Int) -> Bool {
  any entry in entries { entry.start == start }
}

// No slot points into the middle of a record.
spec fn is_index(slots: [u32], offset_bits: Int, entries: [Record]) -> Bool {
  every slot in slots {
    slot == 0 or has_start(entries, offset_in(slot, offset_bits))
  }
}

proof fn slot_keeps_offset(hash: u32, offset_bits: Size, start: u32) {
  require offset_bits <= 32, start + 1 < 1 << offset_bits
  claim offset_in(tag_of(hash, offset_bits) | u32(start + 1), offset_bits) == start
}

proof fn tag_leaves_offset(hash: u32, offset_bits: Size, slot: u32) {
  require offset_bits <= 32, Int(slot ^ tag_of(hash, offset_bits)) >> offset_bits == 0
  claim offset_in(slot, offset_bits) == Int(slot ^ tag_of(hash, offset_bits)) - 1
}
