// The position table: what the search has learned, in a fixed amount of memory.
//
// A record is about a land beside a Nim heap. The player to move loses that sum exactly when the
// heap is the land's Sprague-Grundy value, so one lost sum settles every other heap too. Records
// lie end to end in one list of bytes, and those whose lands hash alike are chained together:
//
//   4 bytes   the offset of the next record in the chain
//   8 bytes   its two costs
//   1 byte    its worth, which is about the logarithm of the work that went into it
//   LEB128    the heap
//   LEB128    the size of the land's string, and then the string
//
// Whole strings are compared, so a hash collision can't give a wrong answer. When the list is full,
// the half that's worth least is forgotten.
part proofs/table

import leb128
import ./costs { Costs }
import ./hashing { hash_bytes }
import ./position { refill }
import ./values { Values }

pub type Knowledge = value(Size) | costs(Costs) | nothing

// Offsets take four bytes.
pub type Limit = Int where 64 <= it <= 1 << 32

const no_record: u32 = 0xffff_ffff
const win_offset = 4
const loss_offset = 8
const worth_offset = 12
const heap_offset = 13
const worth_levels = 64

// What a record says, for the proofs.
spec data Record {
  start: Int,
  land: List<u8>,
  heap: Size,
  is_won: Bool = true,
  is_lost: Bool = true,
}

spec fn Record.with_costs(self, costs: Costs) -> Record {
  Record { ..self, is_won: costs.win == 0, is_lost: costs.loss == 0 }
}

spec fn are_true(entries: [Record], values: Values) -> Bool {
  every entry in entries {
    if values.of(entry.land) == entry.heap { not entry.is_won } else { not entry.is_lost }
  }
}

pub type Table {
  pub readonly limit: Limit,
  pub readonly count: Size = 0,
  chains: List<u32>,
  records: List<u8>,
  entries: ProofOnly<List<Record>> = proof_only([]),
}
  // The table never grows past its limit.
  claim @records.size <= record_space(@limit) and 1 <= @chains.size <= max_chains(@limit)
  claim @records.size + 4 * @chains.size <= @limit

  claim is_layout(@records, @entries) and are_chained(@records, @chains, @entries, @records.size)

// Whether all that the table holds is true, if lands have these values.
pub spec fn Table.agrees_with(self, values: Values) -> Bool {
  opaque
  are_true(@entries, values)
}

// An eighth of the limit is for the chains' heads.
fn max_chains(limit: Limit) -> Size { limit / 32 }
fn record_space(limit: Limit) -> Size { limit - limit / 8 }

pub fn Table.new(limit: Limit) -> Table {
  claim every values: Values { result.agrees_with(values) }

  // Reserved memory costs nothing until it's written, and this way neither list ever has to move.
  var chains = List<u32>(), records = List<u8>()
  chains.reserve_exact(max_chains(limit))
  records.reserve_exact(record_space(limit))
  chains.push(no_record)
  Table { limit, chains, records }
}

pub fn Table.bytes_used(self) -> Int { @records.size + 4 * @chains.size }

pub spec fn Table.bears_out(self, knowledge: Knowledge, land: [u8], heap: Size) -> Bool {
  match knowledge {
    :value(value) => every values: Values {
      if @agrees_with(values) { values.of(land) == value }
    }
    :costs(costs) => 0 < costs.loss < 1 << 32 and costs.win < 1 << 32 and every values: Values {
      if @agrees_with(values) and costs.win == 0 { values.of(land) != heap }
    }
    :nothing => true
  }
}

pub fn Table.find(self, land: [u8], heap: Size) -> Knowledge {
  // The table gives back only what follows from what it was told about this very string.
  claim @bears_out(result, land, heap)

  var found = Knowledge.nothing, at = @chains[chain_of(land, @chains.size)]
  while at != no_record {
    invariant is_link(@entries, at) and @bears_out(found, land, heap)

    key = key_at(@records, at)
    prove key.is_of(@entries[index_at(@entries, at)])
    if key.land == land {
      costs = Costs {
        win: @records.load_le32(at + win_offset),
        loss: @records.load_le32(at + loss_offset),
      }

      if costs.loss == 0 { return :value(key.heap) }
      if key.heap == heap { found = :costs(costs) }
    }

    at = @records.load_le32(at)
  }

  found
}

// `work` is the number of positions that were searched to find these costs.
pub fn Table.record(edit self, land: [u8], heap: Size, costs: Costs, work: Size) {
  claim every values: Values {
    is_true = if values.of(land) == heap { costs.win > 0 } else { costs.loss > 0 }
    if (old self).agrees_with(values) and is_true { @agrees_with(values) }
  }

  var own: Size? = none, at = @chains[chain_of(land, @chains.size)]
  var worth = u8(u64(work).bit_width() + 1)
  while at != no_record {
    invariant @records.size == old @records.size and is_link(@entries, at)
    invariant is_layout(@records, @entries)
      and are_chained(@records, @chains, @entries, @records.size)
    invariant if own is some(start) { has_key(@entries, start, land, heap) }

    key = key_at(@records, at)
    prove key.is_of(@entries[index_at(@entries, at)])
    if key.land == land {
      if key.heap == heap { own = Size(at) }
      if key.heap == heap or costs.loss == 0 {
        // A land's value makes its other records worthless.
        worth = max(worth, replace(edit @records[at + worth_offset], 0))
      }
    }

    at = @records.load_le32(at)
  }

  start = own else @add(land, heap) else return
  prove has_key(@entries, start, land, heap)
  @fill_in(start, costs, worth)
}

inline fn Table.fill_in(edit self, start: Size, costs: Costs, worth: u8) {
  spec index = index_at(old @entries, start)
  proved require @entries.get(index)?.start == start
  claim @entries == (old @entries).with_item_at(index, (old @entries)[index].with_costs(costs))

  // A cost is only an estimate, so one that doesn't fit can be capped.
  @records.store_le32(start + win_offset, u32(min(costs.win, 0xffff_ffff)))
  @records.store_le32(start + loss_offset, u32(min(costs.loss, 0xffff_ffff)))
  @records[start + worth_offset] = worth
  @entries = proof_only(@entries.with_item_at(index, @entries[index].with_costs(costs)))
  prove every link: u32 {
    if is_link(old @entries, link) { is_link(@entries, link) }
  }

  prove every entry in @entries {
    @records.le32(entry.start) == (old @records).le32(entry.start)
  }
}

// Appends a record with only its key filled in, and returns its offset. A land that would take half
// of the table isn't kept.
fn Table.add(edit self, land: [u8], heap: Size) -> Size? {
  claim if result is some(start) { @entries.last() == Record { start, land, heap } }
  claim every values: Values {
    if are_true(old @entries, values) {
      are_true(@entries[..@entries.size - Int(result is not none)], values)
    }
  }

  space = record_space(@limit)
  needed = heap_offset + 2 * leb128.max_size + land.size
  if needed > space / 2 { return none }
  if @records.size + needed > space {
    keep_worthiest(edit @records, edit @entries, space / 2)
    @count = link_all(edit @records, @entries, edit @chains)
  }

  if @count >= @chains.size and @chains.size < max_chains(@limit) {
    refill(edit @chains, min(2 * @chains.size, max_chains(@limit)), no_record)
    @count = link_all(edit @records, @entries, edit @chains)
  }

  start = @records.size
  append(edit @records, edit @entries, edit @chains, land, heap)
  @count += 1
  start
}

fn append(
  edit records: List<u8>,
  edit entries: ProofOnly<List<Record>>,
  edit chains: [u32],
  land: [u8],
  heap: Size,
) {
  proved require is_layout(records, entries) and are_chained(records, chains, entries, records.size)
  claim is_layout(records, entries) and are_chained(records, chains, entries, records.size)
  claim entries == old entries + [Record { start: old records.size, land, heap }]
  claim records.size <= old records.size + heap_offset + 2 * leb128.max_size + land.size

  start = records.size
  records.grow_by(heap_offset, 0)
  leb128.put(edit records, u64(heap))
  leb128.put(edit records, u64(land.size))
  records.extend(land)
  entries = proof_only(entries + [Record { start, land, heap }])
  spec entry = entries[entries.size - 1]
  prove records[start + heap_offset..] == entry.key()
  link(edit records, entries, edit chains, chain_of(land, chains.size), start)
}

// Drops records until at most `size` bytes are left. Among those of equal worth, the oldest go
// first.
fn keep_worthiest(edit records: List<u8>, edit entries: ProofOnly<List<Record>>, size: Size) {
  proved require is_layout(records, entries)
  claim records.size <= size
  claim is_layout(records, entries)
  claim every values: Values {
    if are_true(old entries, values) { are_true(entries, values) }
  }

  var bytes_by_worth = [0; worth_levels], at = 0
  while at < records.size {
    end = key_at(records, at).end
    bytes_by_worth[records[at + worth_offset]] += end - at
    at = end
  }

  // All that's worth less than the cutoff goes, and so does `excess` more at the cutoff.
  var cutoff = 0, excess = records.size - size
  while excess > bytes_by_worth[cutoff] {
    excess -= bytes_by_worth[cutoff]
    cutoff += 1
  }

  var kept = 0
  at = 0
  spec var done = 0
  entries = proof_only([])
  while at < records.size {
    invariant 0 <= done <= (old entries).size and at == end_of(old entries, done)
    invariant kept <= at and records.size == (old records).size
    invariant every i in at..records.size { records[i] == (old records)[i] }
    invariant are_written(records, entries) and kept == end_of(entries, entries.size)

    spec entry = (old entries)[done]
    prove is_written(records, entry)
    length = key_at(records, at).end - at
    worth = records[at + worth_offset]
    if worth == cutoff and excess > 0 {
      excess -= length
    } else if worth >= cutoff {
      records.copy_items(at, kept, length)
      entries = proof_only(entries + [Record { ..entry, start: kept }])
      kept += length
    }

    at += length
    spec done += 1
  }

  if kept > size { panic("the excess was dropped") }
  records.truncate(kept)
}

// Builds the chains again, and returns the number of records.
fn link_all(edit records: [u8], entries: ProofOnly<List<Record>>, edit chains: [u32]) -> Size {
  proved require is_layout(records, entries)
  claim is_layout(records, entries) and are_chained(records, chains, entries, records.size)

  chains.fill(no_record)
  var at = 0, count = 0
  while at < records.size {
    invariant 0 <= count <= entries.size and at == end_of(entries, count)
    invariant is_layout(records, entries) and are_chained(records, chains, entries, at)

    key = key_at(records, at)
    (chain, end) = (chain_of(key.land, chains.size), key.end)
    link(edit records, entries, edit chains, chain, at)
    at = end
    count += 1
  }

  count
}

inline fn link(
  edit records: [u8],
  entries: ProofOnly<List<Record>>,
  edit chains: [u32],
  chain: Int,
  at: Size,
) {
  proved require is_layout(records, entries) and are_chained(records, chains, entries, at)
  proved require any entry in entries { entry.start == at }
  claim is_layout(records, entries) and are_chained(records, chains, entries, at + 1)

  records.store_le32(at, replace(edit chains[chain], u32(at)))
}

fn chain_of(land: [u8], chain_count: Size) -> Int {
  Int(hash_bytes(land).mul_high(u64(chain_count)))
}

// `end` is the offset of the record that comes after.
data RecordKey { heap: Size, land: [u8], end: Size }

spec fn RecordKey.is_of(self, entry: Record) -> Bool {
  @heap == entry.heap and @land == entry.land and @end == entry.end()
}

inline fn key_at(records: [u8], start: Int) -> RecordKey {
  claim every entry: Record {
    if entry.start == start and is_written(records, entry) { result.is_of(entry) }
  }

  var at = start + heap_offset
  heap = leb128.read(records, edit at) else panic("a record has a heap")
  size = leb128.read(records, edit at) else panic("a record has a size")
  RecordKey { heap: Size(heap), land: records[at..at + Size(size)], end: at + Size(size) }
}
