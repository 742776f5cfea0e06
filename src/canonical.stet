// Gives a land its canonical string: the least of the strings that its arrangements pack into.
//
// Most lands have one or two arrangements. A symmetric one could have factorially many, but when
// two paths give the same string, the branch that the later one took is a copy of the earlier
// one's, and the rest of it is skipped. A land that only looks symmetric from nearby gives many
// different strings instead, and is then arranged again with sharper fingerprints.
import ./arranging { Arranger, Choices }
import ./packing { Packer }
import ./position { Position }
import ./recent { Recent }

// A string that has come up, as a range of `strings`, and how many choices its path has in common
// with the current one.
data Seen { start: Size, end: Size, common_choices: Size }

// Up to this many strings, it's cheaper not to sharpen. A land has the same number of them however
// it's drawn.
const few_strings = 16

pub type Canonizer {
  arranger: Arranger,
  choices: Choices,
  packer: Packer,
  recent: Recent,
  drawn: List<u8> = [],
  strings: List<u8> = [],
  seen: List<Seen> = [],
}

pub fn Canonizer.new() -> Canonizer {
  Canonizer {
    arranger: Arranger.new(),
    choices: Choices.new(),
    packer: Packer.new(),
    recent: Recent.new(),
  }
}

// Appends the canonical string of a simplified land to `output`.
pub fn Canonizer.add_string(edit self, land: Position, edit output: List<u8>) {
  @packer.pack(land)
  if @recent.get(@packer.packed()) is some(canonical) { return output.extend(canonical) }

  @drawn.clear()
  @drawn.extend(@packer.packed())
  start = output.size
  @add_least_string(land, edit output)
  @recent.put(@drawn, output[start..])
}

fn Canonizer.add_least_string(edit self, land: Position, edit output: List<u8>) {
  @arranger.prepare(land)
  @try_paths(land, max_strings: few_strings)
  if @seen.size > few_strings {
    @arranger.sharpen(land)
    @try_paths(land, max_strings: none)
  }

  least = @seen.min_by(each => @strings[each.start..each.end]) else panic("there's always a path")
  output.extend(@strings[least.start..least.end])
}

// Fills `seen` with the strings of all the land's arrangements, but stops once it has too many.
fn Canonizer.try_paths(edit self, land: Position, max_strings: Size?) {
  @choices.restart()
  @strings.clear()
  @seen.clear()
  loop {
    @arranger.arrange(land, edit @choices)
    @packer.pack(@arranger.arranged)
    packed = @packer.packed()
    var depth = @choices.length()
    if @seen.first_where(each => @strings[each.start..each.end] == packed) is some(same) {
      depth = same.common_choices + 1
    } else {
      start = @strings.size
      @strings.extend(packed)
      @seen.push(Seen { start, end: @strings.size, common_choices: depth })
      if max_strings is some(most) and @seen.size > most { return }
    }

    common = @choices.advance(depth) else break
    for edit each in @seen { each.common_choices = min(each.common_choices, common) }
  }
}
