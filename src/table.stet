// The position table: what the search has learned, in a fixed amount of memory.
//
// A record is about a land beside a Nim heap. The player to move loses that sum exactly when the
// heap is the land's Sprague-Grundy value, so one lost sum settles every other heap too. Records
// lie end to end in one list of bytes, and those whose lands hash alike are chained together:
//
//   4 bytes   the offset of the next record in the chain
//   8 bytes   its two costs
//   1 byte    its worth, which is about the logarithm of the work that went into it
//   LEB128    the heap
//   LEB128    the size of the land's string, and then the string
//
// Whole strings are compared, so a hash collision can't give a wrong answer. When the list is full,
// the half that's worth least is forgotten.
import leb128
import ./costs { Costs }
import ./hashing { hash_bytes }
import ./position { refill }

pub type Knowledge = value(Size) | costs(Costs) | nothing

// Offsets take four bytes.
pub type Limit = Int where 64 <= it <= 1 << 32

const no_record: u32 = 0xffff_ffff
const win_offset = 4
const loss_offset = 8
const worth_offset = 12
const heap_offset = 13
const worth_levels = 64

pub type Table {
  pub readonly limit: Limit,
  pub readonly count: Size = 0,
  chains: List<u32>,
  records: List<u8>,
}
  // The table never grows past its limit.
  claim @records.size <= record_space(@limit) and 1 <= @chains.size <= max_chains(@limit)
  claim @records.size + 4 * @chains.size <= @limit

// An eighth of the limit is for the chains' heads.
fn max_chains(limit: Limit) -> Size { limit / 32 }
fn record_space(limit: Limit) -> Size { limit - limit / 8 }

pub fn Table.new(limit: Limit) -> Table {
  // Reserved memory costs nothing until it's written, and this way neither list ever has to move.
  var chains = List<u32>(), records = List<u8>()
  chains.reserve_exact(max_chains(limit))
  records.reserve_exact(record_space(limit))
  chains.push(no_record)
  Table { limit, chains, records }
}

pub fn Table.bytes_used(self) -> Int { @records.size + 4 * @chains.size }

pub fn Table.find(self, land: [u8], heap: Size) -> Knowledge {
  var found = Knowledge.nothing, at = @chains[chain_of(land, @chains.size)]
  while at != no_record {
    key = key_at(@records, at)
    if key.land == land {
      costs = Costs {
        win: @records.load_le32(at + win_offset),
        loss: @records.load_le32(at + loss_offset),
      }

      if costs.loss == 0 { return :value(key.heap) }
      if key.heap == heap { found = :costs(costs) }
    }

    at = @records.load_le32(at)
  }

  found
}

// `work` is the number of positions that were searched to find these costs.
pub fn Table.record(edit self, land: [u8], heap: Size, costs: Costs, work: Size) {
  var own: Size? = none, at = @chains[chain_of(land, @chains.size)]
  var worth = u8(u64(work).bit_width() + 1)
  while at != no_record {
    key = key_at(@records, at)
    if key.land == land {
      if key.heap == heap { own = Size(at) }
      if key.heap == heap or costs.loss == 0 {
        // A land's value makes its other records worthless.
        worth = max(worth, replace(edit @records[at + worth_offset], 0))
      }
    }

    at = @records.load_le32(at)
  }

  start = own else @add(land, heap) else return

  // A cost is only an estimate, so one that doesn't fit can be capped.
  @records.store_le32(start + win_offset, u32(min(costs.win, 0xffff_ffff)))
  @records.store_le32(start + loss_offset, u32(min(costs.loss, 0xffff_ffff)))
  @records[start + worth_offset] = worth
}

// Appends a record with only its key filled in, and returns its offset. A land that would take half
// of the table isn't kept.
fn Table.add(edit self, land: [u8], heap: Size) -> Size? {
  space = record_space(@limit)
  needed = heap_offset + 2 * leb128.max_size + land.size
  if needed > space / 2 { return none }
  if @records.size + needed > space {
    keep_worthiest(edit @records, space / 2)
    @count = link_all(edit @records, edit @chains)
  }

  if @count >= @chains.size and @chains.size < max_chains(@limit) {
    refill(edit @chains, min(2 * @chains.size, max_chains(@limit)), no_record)
    @count = link_all(edit @records, edit @chains)
  }

  start = @records.size
  @records.grow_by(heap_offset, 0)
  leb128.put(edit @records, u64(heap))
  leb128.put(edit @records, u64(land.size))
  @records.extend(land)
  link(edit @records, edit @chains[chain_of(land, @chains.size)], start)
  @count += 1
  start
}

// Drops records until at most `size` bytes are left. Among those of equal worth, the oldest go
// first.
fn keep_worthiest(edit records: List<u8>, size: Size) {
  claim records.size <= size

  var bytes_by_worth = [0; worth_levels], at = 0
  while at < records.size {
    end = key_at(records, at).end
    bytes_by_worth[records[at + worth_offset]] += end - at
    at = end
  }

  // All that's worth less than the cutoff goes, and so does `excess` more at the cutoff.
  var cutoff = 0, excess = records.size - size
  while excess > bytes_by_worth[cutoff] {
    excess -= bytes_by_worth[cutoff]
    cutoff += 1
  }

  var kept = 0
  at = 0
  while at < records.size {
    length = key_at(records, at).end - at
    worth = records[at + worth_offset]
    if worth == cutoff and excess > 0 {
      excess -= length
    } else if worth >= cutoff {
      records.copy_items(at, kept, length)
      kept += length
    }

    at += length
  }

  if kept > size { panic("the excess was dropped") }
  records.truncate(kept)
}

// Builds the chains again, and returns the number of records.
fn link_all(edit records: [u8], edit chains: [u32]) -> Size {
  chains.fill(no_record)
  var at = 0, count = 0
  while at < records.size {
    key = key_at(records, at)
    (chain, end) = (chain_of(key.land, chains.size), key.end)
    link(edit records, edit chains[chain], at)
    at = end
    count += 1
  }

  count
}

fn link(edit records: [u8], edit head: u32, at: Size) {
  records.store_le32(at, replace(edit head, u32(at)))
}

fn chain_of(land: [u8], chain_count: Size) -> Int {
  Int(hash_bytes(land).mul_high(u64(chain_count)))
}

// `end` is the offset of the record that comes after.
data RecordKey { heap: Size, land: [u8], end: Size }

inline fn key_at(records: [u8], start: Int) -> RecordKey {
  var at = start + heap_offset
  heap = leb128.read(records, edit at) else panic("a record has a heap")
  size = leb128.read(records, edit at) else panic("a record has a size")
  RecordKey { heap: Size(heap), land: records[at..at + Size(size)], end: at + Size(size) }
}
