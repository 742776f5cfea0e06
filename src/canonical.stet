// Gives a land its canonical string: the least of the strings that its arrangements pack into.
//
// Most lands have one or two arrangements. A symmetric one could have factorially many, but when
// two paths give the same string, the branch that the later one took is a copy of the earlier
// one's, and the rest of it is skipped. A land that only looks symmetric from nearby gives many
// different strings instead, and is then arranged again with sharper fingerprints.
//
// Copies of one drawing can still leave too many paths, since their ties multiply. Such a land is
// redrawn in a standard way (pieces.stet), and its string is that drawing's first arrangement.
import ./arranging { Arranger, Choices }
import ./packing { Packer }
import ./pieces
import ./position { Position }
import ./recent { Recent, Settled }

// A string that has come up, as a range of `strings`, and how many choices its path has in common
// with the current one.
data Seen { start: Size, end: Size, common_choices: Size }

// Up to this many strings, it's cheaper not to sharpen. A land has the same number of them however
// it's drawn.
const few_strings = 16

// What a string is for. A land with more than `max_paths` paths is ordered in a cheaper way, which
// gives another string. So compare only strings that were made for the same purpose.
//
// The searches' limit is tuned for speed. People keep the strings on the `Packed` line, so theirs
// has to stay as it is. Only boards with many copies of a drawing pass it.
pub table Purpose | max_paths: Size {
  search          | 64
  packed_line     | 1024
}

// With fewer candidates than this to try, a land isn't worth a place in `settled`.
const many_ties = 8

pub type Canonizer {
  max_paths: Size,
  arranger: Arranger,
  choices: Choices,
  packer: Packer,
  recent: Recent,
  settled: Settled,
  drawn: List<u8> = [],
  strings: List<u8> = [],
  seen: List<Seen> = [],
}

pub fn Canonizer.new(purpose: Purpose) -> Canonizer {
  Canonizer {
    max_paths: purpose.max_paths,
    arranger: Arranger.new(),
    choices: Choices.new(),
    packer: Packer.new(),
    recent: Recent.new(),
    settled: Settled.new(),
  }
}

// Appends the canonical string of a simplified land to `output`.
pub fn Canonizer.add_string(edit self, land: Position, edit output: List<u8>) {
  @packer.pack(land)
  if @recent.get(@packer.packed()) is some(canonical) { return output.extend(canonical) }

  @drawn.clear()
  @drawn.extend(@packer.packed())
  start = output.size
  @add_canonical_string(land, edit output)
  @recent.put(@drawn, output[start..])
}

fn Canonizer.add_canonical_string(edit self, land: Position, edit output: List<u8>) {
  @arranger.prepare(land)
  @pack_first_path(land)
  if @choices.untried() < many_ties { return @settle_ties(land, edit output) }
  if @settled.get(@packer.packed()) is some(canonical) { return output.extend(canonical) }

  first = copy @packer.packed()
  start = output.size
  @settle_ties(land, edit output)
  @settled.put(first, output[start..])
}

// Goes on from the first path, and appends the canonical string.
fn Canonizer.settle_ties(edit self, land: Position, edit output: List<u8>) {
  if @try_paths(land, max_strings: few_strings) { return output.extend(@least_string()) }

  @arranger.sharpen(land)
  @pack_first_path(land)
  if @try_paths(land, max_strings: none) { return output.extend(@least_string()) }

  standard = pieces.standard_drawing(land, @arranger.prints)
  @arranger.prepare(standard)
  @pack_first_path(standard)
  output.extend(@packer.packed())
}

fn Canonizer.least_string(self) -> [u8] {
  least = @seen.min_by(each => @strings[each.start..each.end]) else panic("there's always a path")
  @strings[least.start..least.end]
}

fn Canonizer.pack_first_path(edit self, land: Position) {
  @choices.restart()
  @pack_path(land)
}

fn Canonizer.pack_path(edit self, land: Position) {
  @arranger.arrange(land, edit @choices)
  @packer.pack(@arranger.arranged)
}

// Goes on from the first path, and fills `seen` with the strings of all the land's arrangements.
// Returns false as soon as it's clear that there are too many strings or paths.
fn Canonizer.try_paths(edit self, land: Position, max_strings: Size?) -> Bool {
  @strings.clear()
  @seen.clear()
  var begun = 1
  loop {
    packed = @packer.packed()
    var depth = @choices.length()
    if @seen.first_where(each => @strings[each.start..each.end] == packed) is some(same) {
      depth = same.common_choices + 1
    } else {
      start = @strings.size
      @strings.extend(packed)
      @seen.push(Seen { start, end: @strings.size, common_choices: depth })
      if max_strings is some(most) and @seen.size > most { return false }
    }

    common = @choices.advance(depth) else return true
    for edit each in @seen { each.common_choices = min(each.common_choices, common) }

    // None of the ties that are left is in a branch that could be skipped.
    begun += 1
    if begun + @choices.untried() > @max_paths { return false }
    @pack_path(land)
  }
}
