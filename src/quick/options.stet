// The options of each node on the line of play that's being searched, as a stack.
//
// An option is the sum of lands and a Nim heap that a move leads to. Most never matter, so at first
// a land only gets a hash, and what the table says about that hash is a hint. The search makes an
// option *sure* before it relies on it, by giving each land its string.
part proofs/options

import /src/hashing { mix }
import /src/table { Costs }
import ./cells { Cell }
import ./coloring { Coloring }
import ./draft { Outcome }
import ./facts { Fact, rules_out, value_in }
import ./guesses { Guesser }
import ./hunches { key_for }
import ./lore { Lore, Notes }
import ./ordering { Orderer }
import ./strings

pub const infinite = 1 << 56
pub const won = Costs { win: 0, loss: infinite }
pub const lost = Costs { win: infinite, loss: 0 }

// A land, whose cells and string are ranges of the stack's. It's open if its value isn't known.
pub data Part {
  hash: u32,
  size: u8,
  is_open: Bool = true,
  string_size: u16 = 0,
  start: Size,
  string_start: Size = 0,
  cells: ProofOnly<List<Cell>> = proof_only([]),
  string: ProofOnly<List<u8>> = proof_only([]),
}

// How far an option's costs have got. A twin hashes like an earlier option, so it's taken to be won
// until nothing else is left.
pub type Stage = unjudged | guessed | searched | twin

// Its lands are a range of `parts`, with the smallest first. `open_count` of them are open, and
// `open_heap` has the others' values XORed into the heap. While a sure option has several lands,
// the first one's value is at least `trial`.
pub data Option {
  first: Size,
  limit: Size,
  heap: u32,
  open_heap: u32 = 0,
  trial: u32 = 0,
  open_count: u8 = 0,
  stage: Stage = :unjudged,
  is_sure: Bool = false,
  costs: Costs = Costs { win: 1, loss: 1 },
}

// The heap that a sure option's first land is searched beside.
pub inline fn Option.first_heap(self) -> u32 {
  if @limit - @first == 1 { @heap } else { @trial }
}

// The sizes of the stack's lists.
pub data Mark { options: Size = 0, parts: Size = 0, cells: Size = 0, strings: Size = 0 }

pub spec fn Mark.is_below(self, other: Mark) -> Bool {
  @options <= other.options
    and @parts <= other.parts
    and @cells <= other.cells
    and @strings <= other.strings
}

pub type Options {
  pub notes: Notes,
  pub readonly list: List<Option> = [],
  pub readonly parts: List<Part> = [],
  cells: List<Cell> = [],
  strings: List<u8> = [],
  coloring: Coloring,
  orderer: Orderer,
  guesser: Guesser,
  hash_mask: u32,
  signatures: List<u32> = [],
  cells_handled: Size = 0,
}
  // Each land of a sure option has its whole string.
  claim every option in @list {
    if option.is_sure { has_strings(option, @parts) }
  }
  claim every option in @list { is_plain(option.costs) }
  claim are_in_order(@list, @parts.size) and are_held(@parts, @cells, @strings)

// Costs that look like a proof are exactly `won` or `lost`.
pub spec fn is_plain(costs: Costs) -> Bool {
  0 < costs.loss < infinite or costs == won or costs == lost
}

pub fn Options.new(take guesser: Guesser, take notes: Notes, hash_mask: u32) -> Options {
  claim result.list.is_empty()

  Options { notes, coloring: Coloring.new(), orderer: Orderer.new(), guesser, hash_mask }
}

pub inline fn Options.land(self, part: Part) -> [Cell] {
  @cells[part.start..part.start + part.size]
}

pub inline fn Options.string(self, part: Part) -> [u8] {
  @strings[part.string_start..part.string_start + part.string_size]
}

// A measure of the time that's been spent, in which making an option counts about 30.
pub inline fn Options.effort(self) -> Int { @cells_handled + 80 * @guesser.network_runs() }

pub fn Options.mark(self) -> Mark {
  claim @can_drop_to(result) and result.options == @list.size

  Mark { options: @list.size, parts: @parts.size, cells: @cells.size, strings: @strings.size }
}

pub fn Options.drop_to(edit self, mark: Mark) {
  proved require @can_drop_to(mark)
  claim @can_drop_to(mark) and @list.size == mark.options
  claim every lower: Mark {
    if (old self).can_drop_to(lower) and lower.is_below(mark) { @is_same_below(old self, lower) }
  }

  @list.truncate(mark.options)
  @parts.truncate(mark.parts)
  @cells.truncate(mark.cells)
  @strings.truncate(mark.strings)
}

// Starts an option that has no lands yet.
pub inline fn Options.begin(edit self, heap: Size) {
  claim @list.size == old @list.size + 1
    and @is_being_made()
    and @keeps_below(old self, old @list.size)

  @list.push(Option { first: @parts.size, limit: @parts.size, heap: u32(heap) })
}

// These two add to the last option.
pub inline fn Options.add_outcome(edit self, outcome: Outcome) {
  proved require @is_being_made()
  claim @is_being_made() and @changes_only(old self, @list.size - 1)

  @list[@list.size - 1].heap ^= u32(outcome.heap)
  for index in 0..outcome.land_count {
    invariant @is_being_made() and @changes_only(old self, @list.size - 1)

    land = outcome.land(index)
    part = Part {
      hash: @coloring.hash(land) & @hash_mask,
      size: u8(land.size),
      start: @cells.size,
      cells: proof_only(land),
    }

    @cells.extend(land)
    @cells_handled += land.size + 8
    @add_part(part)
  }
}

pub inline fn Options.add_part(edit self, part: Part) {
  proved require @can_add(part)
  proved require @is_being_made()
  claim @is_being_made() and @changes_only(old self, @list.size - 1)

  @parts.push(part)
  first = @list[@list.size - 1].first
  var at = @parts.size - 1
  while at > first and (@parts[at - 1].size, @parts[at - 1].hash) > (part.size, part.hash) {
    invariant first <= at < @parts.size and @parts.size == old @parts.size + 1
    invariant are_held(@parts, @cells, @strings)
    invariant every i in 0..first { @parts[i] == (old @parts)[i] }

    @parts.swap(at - 1, at)
    at -= 1
  }

  // Two equal lands cancel out, since a value XORed with itself is 0.
  if at > first and @parts[at - 1].hash == part.hash {
    @give_string(at - 1)
    @give_string(at)
    if @string(@parts[at - 1]) == @string(@parts[at]) { @parts.remove_range(at - 1, at + 1) }
  }

  @list[@list.size - 1].limit = @parts.size
}

fn Options.give_string(edit self, index: Int) {
  claim 0 <= index < @parts.size and @parts[index].string_size > 0
  claim @list == old @list and @parts.size == old @parts.size
  claim every at, part in @parts { at == index or part == (old @parts)[at] }
  claim @cells.size == old @cells.size and @strings.size >= old @strings.size

  edit part = @parts[index]
  if part.string_size > 0 { return }
  edit land = @cells[part.start..part.start + part.size]
  @cells_handled += 2 * land.size + 8
  @orderer.put_in_order(edit land)
  part.string_start = @strings.size
  strings.pack(land, edit @strings)
  part.string_size = u16(@strings.size - part.string_start)
  part.cells = proof_only(land)
  part.string = proof_only(@strings[part.string_start..])
}

// Only an option of the last node can be made sure, since its strings go on top of the stack.
pub fn Options.make_sure(edit self, index: Int, lore: Lore) {
  claim @changes_only(old self, index) and 0 <= index < @list.size and @list[index].is_sure

  for part in @list[index].first..@list[index].limit {
    invariant @list == old @list and @keeps_below(old self, index)
    invariant every at in @list[index].first..part { @parts[at].string_size > 0 }

    @give_string(part)
  }

  edit option = @list[index]
  option.is_sure = true
  if option.stage == :twin or option.costs == won or option.costs == lost { option.forget_costs() }
  @look_up(index, lore)
}

inline fn Option.forget_costs(edit self) {
  (@stage, @costs) = (:unjudged, Costs { win: 1, loss: 1 })
}

// The guess for a sum rests on its first land's likeliest values, so it has to be made again.
inline fn Option.pass_trial(edit self) {
  @trial += 1
  if @open_count > 1 { @forget_costs() }
}

// Brings an unsolved option up to date with the table.
pub inline fn Options.look_up(edit self, index: Int, lore: Lore) {
  claim @changes_only(old self, index)
  claim 0 <= index < @list.size and @list[index].is_sure == (old @list)[index].is_sure

  edit option = @list[index]
  spec before = option
  var heap = option.heap, open_count: u8 = 0, open_fact: Fact = 0
  for at in option.first..option.limit {
    invariant @list == (old @list).with_item_at(index, option)
    invariant before.first <= option.first <= at and option.limit == before.limit
    invariant option.is_sure == before.is_sure and is_plain(option.costs)
    invariant @parts.size == old @parts.size and are_held(@parts, @cells, @strings)
    invariant every i, part in @parts {
      before.first <= i < before.limit or part == (old @parts)[i]
    }

    invariant if option.is_sure { has_strings(option, @parts) }

    part = @parts[at]
    fact = if option.is_sure {
      lore.find(@notes, part.hash, @strings[part.string_start..][..part.string_size])
    } else {
      lore.hint(@notes, part.hash)
    }

    @parts[at].is_open = value_in(fact) is none
    if value_in(fact) is some(value) {
      heap ^= u32(value)
      if option.is_sure { settle(edit option, edit @parts, at, value) }
    } else {
      if option.is_sure and at == option.first {
        while rules_out(fact, option.trial) { option.pass_trial() }
      }

      open_count = open_count.saturating_add(1)
      open_fact = fact
    }
  }

  if open_count != option.open_count or heap != option.open_heap { option.forget_costs() }
  (option.open_count, option.open_heap) = (open_count, heap)
  if open_count == 0 {
    option.costs = if heap == 0 { lost } else { won }
  } else if open_count == 1 and rules_out(open_fact, heap) {
    option.costs = won
  }
}

// Puts a land's value in its place.
inline fn settle(edit option: Option, edit parts: [Part], at: Int, value: Size) {
  if at == option.first { option.trial = 0 } else { parts[option.first..at + 1].rotate_right(1) }
  option.first += 1
  option.heap ^= u32(value)
}

pub fn Options.record(edit self, part: Part, fact: Fact, work: Size) {
  @notes.facts.record(part.hash, @strings[part.string_start..][..part.string_size], fact, work)
}

// Takes in the costs that a search of a sure option's first land ended with.
pub fn Options.learn(edit self, index: Int, costs: Costs, lore: Lore) {
  proved require is_plain(costs)
  proved require @list.get(index) is some(option) and option.is_sure and option.first < option.limit
  claim @changes_only(old self, index)

  edit option = @list[index]
  if option.limit - option.first == 1 {
    (option.costs, option.stage) = (costs, :searched)
    return
  }

  if costs == lost {
    settle(edit option, edit @parts, option.first, option.trial)
  } else if costs == won {
    option.pass_trial()
  }

  @look_up(index, lore)
}

// The key of the node that a search of this option would start with, or near enough.
pub inline fn Options.key_of(self, option: Option) -> u32 {
  if option.open_count == 0 { return 0 }
  open = @parts[option.first..option.limit].first_where(part => part.is_open)
    else panic("a part is open")
  key_for(open.hash, if option.open_count == 1 { option.open_heap } else { option.trial })
}

// Marks the twins among the options from `first` on that are unsolved and not yet sure.
pub fn Options.find_twins(edit self, first: Size) {
  // Hashing alike never makes an option sure, or changes one that is.
  claim @list.size == old @list.size and every i, option in @list {
    if option.is_sure { option == (old @list)[i] }
  }

  claim @keeps_below(old self, first)

  bits = u64(2 * (@list.size - first)).bit_width()
  @signatures.clear()
  @signatures.grow_by(1 << bits, 0)
  for edit option in @list[first..] {
    if option.costs.win == 0 or option.is_sure { continue }
    var total = u64(option.open_heap)
    for part in @parts[option.first..option.limit] {
      total +%= if part.is_open { mix(u64(part.hash)) } else { 0 }
    }

    signature = u32.wrap(mix(total)) | 1
    var at = Int(signature >> 1) % (1 << bits)
    while @signatures[at] != 0 and @signatures[at] != signature { at = (at + 1) % (1 << bits) }
    if replace(edit @signatures[at], signature) != 0 { (option.stage, option.costs) = (:twin, won) }
  }
}

// Gives costs to an unsolved option, or raises them to what a search has found since.
pub inline fn Options.judge(edit self, index: Int, lore: Lore) {
  claim @changes_only(old self, index)
  claim 0 <= index < @list.size and @list[index].is_sure == (old @list)[index].is_sure

  edit option = @list[index]
  if option.costs.win == 0 or option.costs.loss == 0 { return }
  parts = @parts[option.first..option.limit]
  if option.open_count == 1 {
    open = parts.first_where(part => part.is_open) else panic("one part is open")
    if lore.hunch(@notes, key_for(open.hash, option.open_heap)) is some(costs) {
      // If a hunch could lower a cost that this node has raised, it might go round in circles.
      if option.stage != :searched or costs.loss > option.costs.loss {
        (option.costs, option.stage) = (costs, :searched)
      }
    }
  }

  if option.stage == :unjudged {
    (option.costs, option.stage) = (@guesser.guess(option, parts, @cells), :guessed)
  }
}
