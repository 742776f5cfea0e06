// Gives a land its canonical string, which is the same however the land is drawn.
//
// ties.stet works that string out. This module chooses its limit, and saves it the work where one
// of two caches has the answer. Neither cache changes any string.
import ./caches { Recent, Settled }
import ./packing { Packer }
import ./position { Position }
import ./ties { Settler }

// What a string is for. A land with more than `max_paths` paths through its ties is ordered in a
// cheaper way, and may get another string. So compare only strings that have the same purpose.
//
// The searches' limit is tuned for speed. People keep the strings on the `Packed` line, so theirs
// has to stay as it is. Only boards with many copies of a drawing pass it.
pub table Purpose | max_paths: Size {
  search          | 64
  packed_line     | 1024
}

// With fewer candidates than this to try, a land isn't worth a place in `settled`.
const many_ties = 8

pub type Canonizer { packer: Packer, recent: Recent, settled: Settled, settler: Settler }

pub fn Canonizer.new(purpose: Purpose) -> Canonizer {
  Canonizer {
    packer: Packer.new(),
    recent: Recent.new(),
    settled: Settled.new(),
    settler: Settler.new(purpose.max_paths),
  }
}

// Appends the canonical string of a simplified land to `output`.
pub fn Canonizer.add_string(edit self, land: Position, edit output: List<u8>) {
  @packer.pack(land)
  if @recent.get(@packer.packed()) is some(canonical) { return output.extend(canonical) }

  start = output.size
  @add_for_new_drawing(land, edit output)
  @recent.put(@packer.packed(), output[start..])
}

// The land wasn't met lately in this drawing, but its ties may have been settled in another.
fn Canonizer.add_for_new_drawing(edit self, land: Position, edit output: List<u8>) {
  first = @settler.begin(land)
  if first.untried < many_ties { return @settler.settle(land, first, edit output) }
  if @settled.get(@settler.string_at(first)) is some(canonical) { return output.extend(canonical) }

  key = copy @settler.string_at(first)
  start = output.size
  @settler.settle(land, first, edit output)
  @settled.put(key, output[start..])
}
