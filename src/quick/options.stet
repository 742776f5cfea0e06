// The options of each node on the line of play that's being searched, as a stack.
//
// An option is the sum of lands and a Nim heap that a move leads to. Most never matter, so at first
// a land only gets a hash, and what the table says about that hash is a hint. The search makes an
// option *sure* before it relies on it, by giving each land its string.
part proofs/options

import /src/costs { Costs, is_borne_out, is_plain, lost, won }
import /src/hashing { mix }
import /src/values { Values, xor_in_any_order, xor_into_heap, xor_of, xor_without }
import ./cells { Cell }
import ./coloring { Coloring }
import ./draft { Outcome }
import ./facts { Fact, rules_out, value_in }
import ./guesses { Guesser }
import ./hunches { key_for }
import ./lore { Lore, Notes }
import ./ordering { Orderer }
import ./premises { Premise, Sum }
import ./strings

// A land, whose cells and string are ranges of the stack's. It's open if its value isn't known.
pub data Part {
  hash: u32,
  size: u8,
  is_open: Bool = true,
  string_size: u16 = 0,
  start: Size,
  string_start: Size = 0,
  cells: ProofOnly<List<Cell>> = proof_only([]),
  string: ProofOnly<List<u8>> = proof_only([]),
}

// How far an option's costs have got. A twin hashes like an earlier option, so it's taken to be won
// until nothing else is left.
pub type Stage = unjudged | guessed | searched | twin

// Its lands are a range of `parts`, with the smallest first. `open_count` of them are open, and
// `open_heap` has the others' values XORed into the heap. While a sure option has several lands,
// the first one's value is at least `trial`.
pub data Option {
  first: Size,
  limit: Size,
  heap: u32,
  open_heap: u32 = 0,
  trial: u32 = 0,
  open_count: u8 = 0,
  stage: Stage = :unjudged,
  is_sure: Bool = false,
  costs: Costs = Costs { win: 1, loss: 1 },
}

// The heap that a sure option's first land is searched beside.
pub inline fn Option.first_heap(self) -> u32 {
  if @limit - @first == 1 { @heap } else { @trial }
}

// The sizes of the stack's lists.
pub data Mark { options: Size = 0, parts: Size = 0, cells: Size = 0, strings: Size = 0 }

pub spec fn Mark.is_below(self, other: Mark) -> Bool {
  @options <= other.options
    and @parts <= other.parts
    and @cells <= other.cells
    and @strings <= other.strings
}

// `sums` has what each option was when it was made.
pub type Options {
  pub notes: Notes,
  pub readonly list: List<Option> = [],
  pub readonly parts: List<Part> = [],
  cells: List<Cell> = [],
  strings: List<u8> = [],
  coloring: Coloring,
  orderer: Orderer,
  guesser: Guesser,
  hash_mask: u32,
  signatures: List<u32> = [],
  cells_handled: Size = 0,
  pub readonly sums: ProofOnly<List<Sum>> = proof_only([]),
  premises: ProofOnly<List<Premise>> = proof_only([]),
}
  // Each land of a sure option has its whole string.
  claim every option in @list {
    if option.is_sure { has_strings(option, @parts) }
  }
  claim every option in @list { is_plain(option.costs) }
  claim are_in_order(@list, @parts.size) and are_held(@parts, @cells, @strings)
  claim @sums.size == @list.size

pub spec fn Options.accepts(self, values: Values) -> Bool { all_hold(@premises, values) }

spec fn all_hold(premises: [Premise], values: Values) -> Bool {
  opaque
  every premise in premises { premise.holds(values) }
}

// Each option still has the value that it was made with, and a sure one is won or lost only if its
// value says so. Nothing is asked of a hash, or of an option that isn't sure.
pub spec fn Options.is_right(self, values: Values) -> Bool {
  @notes.facts.agrees_with(values)
    and (every part in @parts { part.is_well_named(values) })
    and every i, option in @list {
      option.value(@parts, values) == @sums[i].value(values)
        and if option.is_sure { is_borne_out(option.costs, @sums[i].value(values) == 0) }
    }
}

// Whether a step has kept all that was right, for any values that meet the premises.
pub spec fn Options.follows(self, before: Options) -> Bool {
  every values: Values {
    if @accepts(values) {
      before.accepts(values) and if before.is_right(values) { @is_right(values) }
    }
  }
}

// The same, for a step that also relies on the lore.
pub spec fn Options.follows_with(self, before: Options, lore: Lore) -> Bool {
  every values: Values {
    if @accepts(values) {
      before.accepts(values)
        and if before.is_right(values) and lore.facts.agrees_with(values) { @is_right(values) }
    }
  }
}

// Whether a step has only added options, and kept all that was right.
pub spec fn Options.extends(self, before: Options, lore: Lore) -> Bool {
  before.sums.is_prefix_of(@sums)
    and @keeps_below(before, before.list.size)
    and @follows_with(before, lore)
}

pub fn Options.new(take guesser: Guesser, take notes: Notes, hash_mask: u32) -> Options {
  claim result.list.is_empty()
  claim every values: Values {
    if notes.facts.agrees_with(values) { result.is_right(values) }
  }

  Options { notes, coloring: Coloring.new(), orderer: Orderer.new(), guesser, hash_mask }
}

// This does nothing as the program runs.
pub inline fn Options.suppose(edit self, premise: ProofOnly<Premise>) {
  claim every values: Values {
    @accepts(values) == ((old self).accepts(values) and premise.holds(values))
  }

  @premises = proof_only(@premises + [premise])
}

pub inline fn Options.land(self, part: Part) -> [Cell] {
  @cells[part.start..part.start + part.size]
}

pub inline fn Options.string(self, part: Part) -> [u8] {
  @strings[part.string_start..part.string_start + part.string_size]
}

// A measure of the time that's been spent, in which making an option counts about 30.
pub inline fn Options.effort(self) -> Int { @cells_handled + 80 * @guesser.network_runs() }

pub fn Options.mark(self) -> Mark {
  claim @can_drop_to(result) and result.options == @list.size

  Mark { options: @list.size, parts: @parts.size, cells: @cells.size, strings: @strings.size }
}

pub fn Options.drop_to(edit self, mark: Mark) {
  proved require @can_drop_to(mark)
  claim @can_drop_to(mark) and @list.size == mark.options
  claim every lower: Mark {
    if (old self).can_drop_to(lower) and lower.is_below(mark) { @is_same_below(old self, lower) }
  }

  claim @sums == (old @sums)[..mark.options] and @follows(old self)

  @sums = proof_only(@sums[..mark.options])
  @list.truncate(mark.options)
  @parts.truncate(mark.parts)
  @cells.truncate(mark.cells)
  @strings.truncate(mark.strings)
}

// Starts an option that has no lands yet.
pub inline fn Options.begin(edit self, heap: Size) {
  claim @list.size == old @list.size + 1
    and @is_being_made()
    and @keeps_below(old self, old @list.size)
  claim (old @sums).is_prefix_of(@sums) and @follows(old self)
  claim every values: Values { @sums[@sums.size - 1].value(values) == heap }

  @sums = proof_only(@sums + [Sum { lands: [], heap: u64(heap) }])
  @list.push(Option { first: @parts.size, limit: @parts.size, heap: u32(heap) })
}

// These two add to the last option.
pub inline fn Options.add_outcome(edit self, outcome: Outcome) {
  proved require @is_being_made()
  claim @is_being_made() and @changes_only(old self, @list.size - 1)
  claim every values: Values { @has_added(old self, outcome.value(values), values) }
  claim @follows(old self)

  @list[@list.size - 1].heap ^= u32(outcome.heap)
  spec last = @list.size - 1
  @sums = proof_only(@sums.with_item_at(last, @sums[last].with_heap(u64(outcome.heap))))
  prove every values: Values {
    @list[last].value(@parts, values) == (old @list)[last].value(@parts, values) ^ u64(outcome.heap)
  }

  for index in 0..outcome.land_count {
    invariant every values: Values {
      @has_added(old self, outcome.value_of_first(index, values), values)
    }

    land = outcome.land(index)
    part = Part {
      hash: @coloring.hash(land) & @hash_mask,
      size: u8(land.size),
      start: @cells.size,
      cells: proof_only(land),
    }

    @cells.extend(land)
    @cells_handled += land.size + 8
    @add_part(part)
    prove every values: Values {
      @has_added(old self, outcome.value_of_first(index + 1, values), values)
    } by {
      xor_in_any_order(
        (old @sums)[last].value(values),
        outcome.value_of_first(index, values),
        part.value(values),
      )
    }
  }
}

pub inline fn Options.add_part(edit self, part: Part) {
  proved require @can_add(part)
  proved require @is_being_made()
  claim @is_being_made() and @changes_only(old self, @list.size - 1)
  claim every values: Values { @has_added(old self, part.value(values), values) }
  claim every values: Values {
    if @accepts(values) {
      (old self).accepts(values)
        and if (old self).is_right(values) and part.is_well_named(values) { @is_right(values) }
    }
  }

  @parts.push(part)
  first = @list[@list.size - 1].first
  var at = @parts.size - 1
  while at > first and (@parts[at - 1].size, @parts[at - 1].hash) > (part.size, part.hash) {
    invariant first <= at < @parts.size and @parts.size == old @parts.size + 1
    invariant are_held(@parts, @cells, @strings)
    invariant every i, each in @parts {
      each == if i == at { part } else { (old @parts)[i - Int(i > at)] }
    }

    @parts.swap(at - 1, at)
    at -= 1
  }

  // Two equal lands cancel out, since a value XORed with itself is 0.
  if at > first and @parts[at - 1].hash == part.hash {
    @give_string(at - 1)
    @give_string(at)
    prove @string(@parts[at - 1]) == @parts[at - 1].string
      and @string(@parts[at]) == @parts[at].string
    if @string(@parts[at - 1]) == @string(@parts[at]) { @parts.remove_range(at - 1, at + 1) }
  }

  @list[@list.size - 1].limit = @parts.size
  spec last = @list.size - 1
  @sums = proof_only(@sums.with_item_at(last, @sums[last].with_land(part.cells)))
  prove every values: Values {
    if @accepts(values) and part.is_well_named(values) and (old self).is_right(values) {
      @list[last].value(@parts, values)
        == (old @list)[last].value(old @parts, values) ^ part.value(values)
    }
  } by {
    had = xor_of(values_of(old @parts, values), first, old @parts.size)
    if @parts.size > old @parts.size {
      xor_without(
        values_of(@parts, values),
        first,
        @parts.size,
        at,
        values_of(old @parts, values),
        first,
      )
    } else {
      prove (old @parts)[at - 1].value(values) == part.value(values)
      xor_without(
        values_of(old @parts, values),
        first,
        old @parts.size,
        at - 1,
        values_of(@parts, values),
        first,
      )
      xor_in_any_order(xor_of(values_of(@parts, values), first, @parts.size), part.value(values), 0)
    }

    xor_in_any_order(@list[last].heap, had, part.value(values))
  }
}

fn Options.give_string(edit self, index: Int) {
  claim 0 <= index < @parts.size and @parts[index].string_size > 0
  claim @list == old @list and @parts.size == old @parts.size
  claim every at, part in @parts { at == index or part == (old @parts)[at] }
  claim @cells.size == old @cells.size and @strings.size >= old @strings.size
  claim every values: Values {
    if @accepts(values) {
      (old self).accepts(values)
        and @parts[index].value(values) == (old @parts)[index].value(values)
        and if (old @parts)[index].is_well_named(values) { @parts[index].is_well_named(values) }
    }
  }

  edit part = @parts[index]
  if part.string_size > 0 { return }
  edit land = @cells[part.start..part.start + part.size]
  @cells_handled += 2 * land.size + 8
  @orderer.put_in_order(edit land)
  part.string_start = @strings.size
  strings.pack(land, edit @strings)
  part.string_size = u16(@strings.size - part.string_start)
  part.cells = proof_only(land)
  part.string = proof_only(@strings[part.string_start..])
  @suppose(proof_only(:is_ordered_as((old @parts)[index].cells, @parts[index].cells)))
  @suppose(proof_only(:has_string(@parts[index].cells, @parts[index].string)))
}

// Only an option of the last node can be made sure, since its strings go on top of the stack.
pub fn Options.make_sure(edit self, index: Int, lore: Lore) {
  claim @changes_only(old self, index) and 0 <= index < @list.size and @list[index].is_sure
  claim @follows_with(old self, lore)

  for part in @list[index].first..@list[index].limit {
    invariant @list == old @list and @keeps_below(old self, index) and @follows(old self)
    invariant every at in @list[index].first..part { @parts[at].string_size > 0 }

    @give_string(part)
  }

  edit option = @list[index]
  option.is_sure = true
  if option.stage == :twin or option.costs == won or option.costs == lost { option.forget_costs() }
  @look_up(index, lore)
}

inline fn Option.forget_costs(edit self) {
  (@stage, @costs) = (:unjudged, Costs { win: 1, loss: 1 })
}

// The guess for a sum rests on its first land's likeliest values, so it has to be made again.
inline fn Option.pass_trial(edit self) {
  @trial += 1
  if @open_count > 1 { @forget_costs() }
}

// Brings an unsolved option up to date with the table.
pub inline fn Options.look_up(edit self, index: Int, lore: Lore) {
  claim @changes_only(old self, index)
  claim 0 <= index < @list.size and @list[index].is_sure == (old @list)[index].is_sure
  claim @follows_with(old self, lore)

  edit option = @list[index]
  spec before = option
  var heap = option.heap, open_count: u8 = 0, open_fact: Fact = 0
  for at in option.first..option.limit {
    invariant @list == (old @list).with_item_at(index, option)
    invariant before.first <= option.first <= at and option.limit == before.limit
    invariant option.is_sure == before.is_sure and is_plain(option.costs)
    invariant @parts.size == old @parts.size and are_held(@parts, @cells, @strings)
    invariant every i, part in @parts {
      before.first <= i < before.limit or part == (old @parts)[i]
    }

    invariant if option.is_sure {
      has_strings(option, @parts)
    } else {
      option.first == before.first
    }

    invariant if option.is_sure {
      heap == option.heap and open_count == min(at - option.first, 255)
    }

    invariant open_count == 0 or value_in(open_fact) is none
    invariant every values: Values {
      if (old self).is_right(values) and lore.facts.agrees_with(values) {
        (every part in @parts { part.is_well_named(values) })
          and option.value(@parts, values) == @sums[index].value(values)
          and if option.is_sure {
            is_borne_out(option.costs, @sums[index].value(values) == 0)
              and (open_count == 0 or facts.is_true(open_fact, @parts[at - 1].value(values)))
          }
      }
    }

    part = @parts[at]
    fact = if option.is_sure {
      prove @strings[part.string_start..][..part.string_size] == part.string
      lore.find(@notes, part.hash, @strings[part.string_start..][..part.string_size])
    } else {
      lore.hint(@notes, part.hash)
    }

    @parts[at].is_open = value_in(fact) is none
    if value_in(fact) is some(value) {
      heap ^= u32(value)
      if option.is_sure { settle(edit option, edit @parts, at, value) }
    } else {
      if option.is_sure and at == option.first {
        while rules_out(fact, option.trial) { option.pass_trial() }
      }

      open_count = open_count.saturating_add(1)
      open_fact = fact
    }
  }

  if open_count != option.open_count or heap != option.open_heap { option.forget_costs() }
  (option.open_count, option.open_heap) = (open_count, heap)
  if open_count == 0 {
    option.costs = if heap == 0 { lost } else { won }
  } else if open_count == 1 and rules_out(open_fact, heap) {
    option.costs = won
  }
}

// Puts a land's value in its place.
inline fn settle(edit option: Option, edit parts: [Part], at: Int, value: Size) {
  proved require option.first <= at < option.limit <= parts.size
  claim every values: Values {
    if (old parts)[at].value(values) == value {
      option.value(parts, values) == (old option).value(old parts, values)
    }
  } by {
    xor_into_heap(
      old option.heap,
      values_of(old parts, values),
      old option.first,
      option.limit,
      at,
      values_of(parts, values),
    )
  }

  if at == option.first { option.trial = 0 } else { parts[option.first..at + 1].rotate_right(1) }
  option.first += 1
  option.heap ^= u32(value)
}

pub fn Options.record(edit self, part: Part, fact: Fact, work: Size) {
  proved require @parts.has(part) and part.string_size > 0
  claim every values: Values {
    if (old self).is_right(values) and facts.is_true(fact, part.value(values)) { @is_right(values) }
  }

  @notes.facts.record(part.hash, @strings[part.string_start..][..part.string_size], fact, work)
}

// Takes in the costs that a search of a sure option's first land ended with.
pub fn Options.learn(edit self, index: Int, costs: Costs, lore: Lore) {
  proved require is_plain(costs)
  proved require @list.get(index) is some(option) and option.is_sure and option.first < option.limit
  claim @changes_only(old self, index)
  claim every values: Values {
    option = (old @list)[index]
    is_lost = (old @parts)[option.first].value(values) == option.first_heap()
    if @accepts(values)
        and (old self).is_right(values)
        and lore.facts.agrees_with(values)
        and is_borne_out(costs, is_lost) {
      @is_right(values)
    }
  }

  edit option = @list[index]
  if option.limit - option.first == 1 {
    (option.costs, option.stage) = (costs, :searched)
    return
  }

  if costs == lost {
    settle(edit option, edit @parts, option.first, option.trial)
  } else if costs == won {
    option.pass_trial()
  }

  @look_up(index, lore)
}

// The key of the node that a search of this option would start with, or near enough.
pub inline fn Options.key_of(self, option: Option) -> u32 {
  if option.open_count == 0 { return 0 }
  open = @parts[option.first..option.limit].first_where(part => part.is_open)
    else panic("a part is open")
  key_for(open.hash, if option.open_count == 1 { option.open_heap } else { option.trial })
}

// Marks the twins among the options from `first` on that are unsolved and not yet sure.
pub fn Options.find_twins(edit self, first: Size) {
  // Hashing alike never makes an option sure, or changes one that is.
  claim @list.size == old @list.size and every i, option in @list {
    if option.is_sure { option == (old @list)[i] }
  }

  claim @keeps_below(old self, first) and @follows(old self)

  bits = u64(2 * (@list.size - first)).bit_width()
  @signatures.clear()
  @signatures.grow_by(1 << bits, 0)
  for edit option in @list[first..] {
    if option.costs.win == 0 or option.is_sure { continue }
    var total = u64(option.open_heap)
    for part in @parts[option.first..option.limit] {
      total +%= if part.is_open { mix(u64(part.hash)) } else { 0 }
    }

    signature = u32.wrap(mix(total)) | 1
    var at = Int(signature >> 1) % (1 << bits)
    while @signatures[at] != 0 and @signatures[at] != signature { at = (at + 1) % (1 << bits) }
    if replace(edit @signatures[at], signature) != 0 { (option.stage, option.costs) = (:twin, won) }
  }
}

// Gives costs to an unsolved option, or raises them to what a search has found since.
pub inline fn Options.judge(edit self, index: Int, lore: Lore) {
  claim @changes_only(old self, index)
  claim 0 <= index < @list.size and @list[index].is_sure == (old @list)[index].is_sure
  claim @follows(old self)

  edit option = @list[index]
  if option.costs.win == 0 or option.costs.loss == 0 { return }
  parts = @parts[option.first..option.limit]
  if option.open_count == 1 {
    open = parts.first_where(part => part.is_open) else panic("one part is open")
    if lore.hunch(@notes, key_for(open.hash, option.open_heap)) is some(costs) {
      // If a hunch could lower a cost that this node has raised, it might go round in circles.
      if option.stage != :searched or costs.loss > option.costs.loss {
        (option.costs, option.stage) = (costs, :searched)
      }
    }
  }

  if option.stage == :unjudged {
    (option.costs, option.stage) = (@guesser.guess(option, parts, @cells), :guessed)
  }
}
