// Works out a land's canonical string, by settling the ties that its arrangement leaves open.
//
// A path is one way to choose at every tie, and gives one arrangement. Most lands have one or two.
// A symmetric one could have factorially many, but when two paths give the same string, the branch
// that the later one took is a copy of the earlier one's, and the rest of it is skipped.
//
// A land has the same number of paths and of strings however it's drawn. So limits on those choose
// the same way to order it for all its drawings.
import ./arranging { Arranger, Choices }
import ./packing { Packer }
import ./pieces
import ./position { Position }

// A string that has come up, as a range of `strings`, and how many choices its path has in common
// with the current one.
pub data Seen { start: Size, end: Size, common_choices: Size }

// Up to this many strings, it's cheaper not to sharpen.
const few_strings = 16

// `packer` has the string of the current path, and `seen` has those that were last compared.
pub type Settler {
  max_paths: Size,
  arranger: Arranger,
  choices: Choices,
  packer: Packer,
  strings: List<u8> = [],
  pub readonly seen: List<Seen> = [],
}

// Shows that a Settler has packed a land's first path. Whatever goes on from there takes it, and so
// can't be called too soon, or twice. `untried` counts the other candidates at that path's ties.
pub unique type FirstPath { pub readonly untried: Int }

pub fn Settler.new(max_paths: Size) -> Settler {
  Settler { max_paths, arranger: Arranger.new(), choices: Choices.new(), packer: Packer.new() }
}

// Starts on a simplified land.
pub fn Settler.begin(edit self, land: Position) -> FirstPath {
  @arranger.prepare(land)
  @pack_first_path(land)
}

pub fn Settler.string_at(self, _first: FirstPath) -> [u8] { @packer.packed() }

// Appends the canonical string of the land that was begun, by the first of three ways that works.
pub fn Settler.settle(edit self, land: Position, take first: FirstPath, edit output: List<u8>) {
  // Nearly every land gets the least of its paths' strings.
  if @try_paths(land, first, max_strings: few_strings) { return output.extend(@least_string()) }

  // One that only looks symmetric from nearby gives many strings. Sharper fingerprints leave fewer.
  @arranger.sharpen(land)
  sharper = @pack_first_path(land)
  if @try_paths(land, sharper, max_strings: none) { return output.extend(@least_string()) }

  // Copies of one drawing can still leave too many paths, since their ties multiply. Then the
  // string is that of the first path through the land's standard drawing.
  standard = @begin(pieces.standard_drawing(land, @arranger.prints))
  output.extend(@string_at(standard))
}

fn Settler.least_string(self) -> [u8] {
  least = @seen.min_by(each => @strings[each.start..each.end]) else panic("there's always a path")
  @strings[least.start..least.end]
}

fn Settler.pack_first_path(edit self, land: Position) -> FirstPath {
  @choices.restart()
  @pack_path(land)
  FirstPath { untried: @choices.untried() }
}

fn Settler.pack_path(edit self, land: Position) {
  @arranger.arrange(land, edit @choices)
  @packer.pack(@arranger.arranged)
}

// Fills `seen` with the strings of all the land's paths. Returns false as soon as it's clear that
// there are too many strings or paths.
fn Settler.try_paths(
  edit self,
  land: Position,
  take _first: FirstPath,
  max_strings: Size?,
) -> Bool {
  @strings.clear()
  @seen.clear()
  var begun = 1
  loop {
    packed = @packer.packed()
    var depth = @choices.length()
    if @seen.first_where(each => @strings[each.start..each.end] == packed) is some(same) {
      depth = same.common_choices + 1
    } else {
      start = @strings.size
      @strings.extend(packed)
      @seen.push(Seen { start, end: @strings.size, common_choices: depth })
      if max_strings is some(most) and @seen.size > most { return false }
    }

    common = @choices.advance(depth) else return true
    for edit each in @seen { each.common_choices = min(each.common_choices, common) }

    // None of the ties that are left is in a branch that could be skipped.
    begun += 1
    if begun + @choices.untried() > @max_paths { return false }
    @pack_path(land)
  }
}
