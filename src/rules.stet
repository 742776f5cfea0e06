// The starting rules: which dots are on the page, and what a dot that's added on a curve can hold.

// The most curve ends that a dot can have.
pub type Capacity = u32

// Whoever draws the last curve wins in normal play, and loses in misère play.
pub type Ending = normal | misere

// Some starting dots of one capacity.
pub data Group { count: u32, capacity: Capacity }

pub const max_starting_dots = 1_000_000

pub spec fn dot_count(groups: [Group]) -> Int { groups.sum(group => Int(group.count)) }

pub type Rules { pub readonly groups: List<Group>, pub readonly new_dot: Capacity }
  // A new dot has room for the two halves of its own curve, and gives back fewer free connections
  // than the two that the curve took.
  claim @new_dot >= 2 and @new_dot - 2 < 2

  // A board is made only from Rules, so none starts with enough dots to fill the memory.
  claim dot_count(@groups) <= max_starting_dots

pub table BadRules | message: Str {
  endless          | "play could go on forever, since a new dot of capacity 4 or more can be joined to itself"
  overfull         | "a new dot needs a capacity of at least 2, for the curve that it's on"
  too_many_dots    | "a game can start with at most 1,000,000 dots"
}

pub fn Rules.new(take groups: List<Group>, new_dot: Capacity) -> Rules fails BadRules {
  claim if new_dot >= 4 {
    fails :endless
  } else if new_dot < 2 {
    fails :overfull
  } else if dot_count(old groups) > max_starting_dots {
    fails :too_many_dots
  } else {
    succeeds
  }

  claim if succeeds { result.groups == old groups and result.new_dot == new_dot }

  if new_dot > 3 { fail :endless }
  if new_dot < 2 { fail :overfull }
  if groups.sum(group => i128(group.count)) > max_starting_dots { fail :too_many_dots }
  Rules { groups, new_dot }
}

// Reads "4" as one dot of capacity 4, and "5x3" as five dots of capacity 3.
pub fn Group.parse(text: Str) -> Group? {
  match text.cut('x') {
    (count, some(capacity)) => Group { count: try number(count), capacity: try number(capacity) }
    (capacity, none) => Group { count: 1, capacity: try number(capacity) }
  }
}

fn number(digits: Str) -> u32? { u32.of(try digits.parse_digits(10)) }
