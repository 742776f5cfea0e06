// How a table's bytes and chains stand for its entries.
part of table

spec fn Record.key(self) -> List<u8> {
  opaque
  leb128.encoding(Int(@heap)) + leb128.encoding(@land.size) + @land
}

spec fn Record.end(self) -> Int { @start + heap_offset + @key().size }

spec fn is_written(records: [u8], entry: Record) -> Bool {
  0 <= entry.start
    and entry.end() <= records.size
    and entry.is_won == (records.load_le32(entry.start + win_offset) == 0)
    and entry.is_lost == (records.load_le32(entry.start + loss_offset) == 0)
    and appears_at(records, entry.key(), entry.start + heap_offset)
}

// Where the first few entries end.
spec fn end_of(entries: [Record], count: Int) -> Int {
  if 0 < count <= entries.size { entries[count - 1].end() } else { 0 }
}

// The entries are written end to end, from the first byte.
spec fn are_written(records: [u8], entries: [Record]) -> Bool {
  (every i, entry in entries {
    is_written(records, entry) and entry.start == end_of(entries, i)
  })
    and every j in 0..entries.size {
      every i in 0..j { entries[i].end() <= entries[j].start }
    }
}

spec fn is_layout(records: [u8], entries: [Record]) -> Bool {
  are_written(records, entries) and records.size == end_of(entries, entries.size)
}

spec fn is_link(entries: [Record], link: u32) -> Bool {
  link == no_record or any entry in entries { entry.start == link }
}

// No chain's head points into the middle of a record, and nor does a record that starts before
// `end`.
spec fn are_chained(records: [u8], chains: [u32], entries: [Record], end: Int) -> Bool {
  (every head in chains { is_link(entries, head) }) and every entry in entries {
    entry.start >= end or (records.le32(entry.start) is some(link) and is_link(entries, link))
  }
}

spec fn index_at(entries: [Record], start: Int) -> Int {
  entries.find_where(entry => entry.start == start) else 0
}

spec fn has_key(entries: [Record], start: Int, land: [u8], heap: Size) -> Bool {
  entries.get(index_at(entries, start)) is some(entry)
    and entry.start == start
    and entry.land == land
    and entry.heap == heap
}
