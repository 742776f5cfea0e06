// The quick search: depth-first proof-number search, as in ../search.stet.
//
// A node is a land beside a Nim heap. It's won if one of its options is lost, and lost if they're
// all won, and for either the options have to be sure. A node keeps its options' costs itself, so
// it gets there however much the table forgets.
part proofs/worker

import /src/costs { Costs, dearest, infinite, is_borne_out, lost, no_limits, won }
import /src/rules { Capacity }
import /src/table { Limit }
import /src/values { Values, xor_in_any_order }
import ./cells { Cell, TooLarge }
import ./draft { Outcome }
import ./facts
import ./guesses { Guesser, Guide }
import ./hunches { key_for }
import ./lore { Lore, Notes }
import ./options { Mark, Options, Part }
import ./premises { Premise, Sum, value_of_lands }
import ./splicing { Splicer }

// A node on the path, which is searched until it's solved or one of its costs reaches its limit.
// Its options are those above `mark`. The first node has only options, and no land. A node is
// shared if another worker may be in it too.
data Node {
  part: Part = Part { hash: 0, size: 0, start: 0 },
  heap: Size = 0,
  limits: Costs = no_limits,
  mark: Mark = Mark {},
  chosen: Size = 0,
  entered_at: Size = 0,
  is_shared: Bool = true,
}

// A position for the search to start from: some lands, which needn't be fully simplified, and a Nim
// heap.
pub data Start { lands: List<List<Cell>>, heap: Size }

// The player to move loses just if the lands' values XOR to the heap.
pub spec fn Start.is_lost(self, values: Values) -> Bool { value_of_lands(@lands, values) == @heap }

// Ends a node's list of moves early.
data FoundWin {}

// `lost_start` is the index of a start that the player to move loses, or none if they're all won.
pub data Answer { lost_start: Size? }

pub spec fn is_answer(lost_start: Size?, starts: [Start], values: Values) -> Bool {
  match lost_start {
    some(index) => index < starts.size and starts[index].is_lost(values)
    none => every start in starts { not start.is_lost(values) }
  }
}

pub type Worker {
  pub readonly visits: Size = 0,
  pub readonly answer: Answer? = none,
  pub readonly has_given_up: Bool = false,
  number: Number,
  guide: Guide,
  options: Options,
  splicer: Splicer,
  path: List<Node> = [],
  land: List<Cell> = [],
  pub readonly starts: ProofOnly<List<Start>> = proof_only([]),
}
  claim is_line_of_play(@path, @options)

pub spec fn Worker.accepts(self, values: Values) -> Bool { @options.accepts(values) }

pub spec fn Worker.is_right(self, values: Values) -> Bool {
  @options.is_right(values)
    and @has_right_options(values)
    and if @answer is some(answer) { is_answer(answer.lost_start, @starts, values) }
}

// Whether a step has kept all that was right, for any values that meet the premises.
pub spec fn Worker.follows(self, before: Worker, lore: Lore) -> Bool {
  every values: Values {
    if @accepts(values) {
      before.accepts(values)
        and if before.is_right(values) and lore.facts.agrees_with(values) { @is_right(values) }
    }
  }
}

// Only sure options can decide the last node: it's won by one that's lost, and lost if they're all
// won. Any other costs are estimates.
spec fn Worker.has_shown(self, costs: Costs) -> Bool {
  node = @path.last() else return false
  if costs == won {
    node.mark.options <= node.chosen
      and @options.list.get(node.chosen) is some(option)
      and option.is_sure
      and option.costs == lost
  } else if costs == lost {
    every option in @options.list[node.mark.options..] { option.is_sure and option.costs == won }
  } else {
    @path.size > 1 and costs.win < infinite and costs.loss < infinite
  }
}

pub const team_size = 4
pub type Number = Int where 0 <= it < team_size

pub fn Worker.new(
  number: Number,
  new_dot: Capacity,
  guide: Guide,
  table_limit: Limit,
  hash_mask: u32,
) -> Worker {
  claim every values: Values { result.is_right(values) }

  options = Options.new(Guesser.new(guide), Notes.new(table_limit), hash_mask)
  Worker { number, guide, options, splicer: Splicer.new(new_dot) }
}

// It gives up at a land that's too large. A proof can't follow a parallel loop that fails.
pub fn Worker.take_turn(edit self, starts: [Start], has_begun: Bool, lore: Lore, effort: Size) {
  claim @has_given_up or @follows(old self, lore)
  claim @has_given_up or @starts == if has_begun { old @starts } else { starts }

  {
    if not has_begun { @begin(starts, lore) }
    @work(lore, effort)
  } catch TooLarge(_) {
    @has_given_up = true
  }
}

fn Worker.begin(edit self, starts: [Start], lore: Lore) {
  claim if succeeds {
    not @path.is_empty() and @starts == starts and @follows(old self, lore)
  }

  @options.drop_to(Mark {})
  (@path, @answer, @starts) = ([Node {}], none, proof_only(starts))
  for done, start in starts {
    invariant @options.list.size == done and @options.follows(old @options)
    invariant every values: Values {
      if @options.accepts(values) { are_starts(@options.sums, starts[..done], values) }
    }

    add_start(edit @options, edit @splicer, start)
  }

  @consult(0, lore)
}

fn add_start(edit options: Options, edit splicer: Splicer, start: Start) {
  spec last = old options.sums.size
  claim (old options.sums).is_prefix_of(options.sums) and options.sums.size == last + 1
  claim options.follows(old options)
  claim every values: Values {
    if succeeds and options.accepts(values) {
      (options.sums[last].value(values) == 0) == start.is_lost(values)
    }
  }

  options.begin(start.heap)
  for done, land in start.lands {
    invariant options.is_being_made() and options.follows(old options)
    invariant (old options.sums).is_prefix_of(options.sums) and options.sums.size == last + 1
    invariant every values: Values {
      if options.accepts(values) {
        options.sums[last].value(values)
          == u64(start.heap) ^ value_of_lands(start.lands[..done], values)
      }
    }

    outcome = splicer.simplified(land)
    options.suppose(proof_only(:simplifies_to(land, outcome)))
    options.add_outcome(outcome)
    prove every values: Values {
      if options.accepts(values) {
        options.sums[last].value(values)
          == u64(start.heap) ^ value_of_lands(start.lands[..done + 1], values)
      }
    } by {
      xor_in_any_order(
        u64(start.heap),
        value_of_lands(start.lands[..done], values),
        values.of_cells(land),
      )
    }
  }
}

// Searches for one round, until it has made this much effort.
fn Worker.work(edit self, lore: Lore, effort: Size) {
  require not @path.is_empty()
  claim if succeeds { @starts == old @starts and @follows(old self, lore) }

  @catch_up(lore)
  end = @effort() + effort
  while @effort() < end {
    invariant not @path.is_empty() and @follows(old self, lore)

    costs = @advance(lore) else continue
    if @path.size == 1 {
      @answer = Answer { lost_start: if costs == won { @path[0].chosen } else { none } }
      return
    }

    @leave(costs, lore)
  }
}

inline fn Worker.effort(self) -> Int { @options.effort() + 30 * @visits }

// Hands over its notes, and says which nodes it's working on.
pub fn Worker.report(edit self, edit lore: Lore) {
  claim @answer == old @answer and @starts == old @starts
  claim every values: Values {
    @accepts(values) == (old self).accepts(values)
      and if (old self).is_right(values) and (old lore).facts.agrees_with(values) {
        @is_right(values) and lore.facts.agrees_with(values)
      }
  }

  lore.absorb(edit @options.notes)
  for node in @path[1..] { lore.claimants(node.key()) |= 1 << @number }
}

fn Node.key(self) -> u32 { key_for(@part.hash, @heap) }

inline fn Worker.is_claimed(self, key: u32, lore: Lore) -> Bool {
  lore.claimants(key) & ~(1 << @number) != 0
}

// Backs out of the first node that another worker has solved, or has found to be too dear.
fn Worker.catch_up(edit self, lore: Lore) {
  claim @path.is_empty() == (old @path).is_empty() and @follows(old self, lore)

  for depth in 1..@path.size {
    invariant @path.size == old @path.size and is_line_of_play(@path, @options)

    node = @path[depth]
    @path[depth].is_shared = @is_claimed(node.key(), lore)
    fact = lore.facts.find(node.part.hash, @options.string(node.part))
    is_dear = lore.hunches.get(node.key()) is some(costs) and costs.loss >= node.limits.loss
    if is_dear or facts.value_in(fact) is not none or facts.rules_out(fact, node.heap) {
      @back_out(depth)
      return @consult(@path[depth - 1].mark.options, lore)
    }
  }
}

// Drops the node at this depth, and all that come after it.
inline fn Worker.back_out(edit self, depth: Size) {
  proved require 0 < depth < @path.size
  claim @path == (old @path)[..depth]
    and @options.is_same_below(old @options, (old @path)[depth].mark)
  claim every values: Values {
    @accepts(values) == (old self).accepts(values)
      and if @accepts(values) and (old self).is_right(values) { @is_right(values) }
  }

  @options.drop_to(@path[depth].mark)
  @path.truncate(depth)
}

// An option that may well be lost could settle its node, so every worker goes there. Any other is a
// chore, and those are shared out. Only the network can tell them apart.
inline fn Worker.is_chore(self, costs: Costs) -> Bool {
  @guide == :network and costs.win < costs.loss / 25
}

// Returns a chore, and the next lowest cost among those that are as suitable. A worker takes first
// what's unclaimed and falls to its number, since two may choose in the same round.
fn Worker.choose_chore(self, first: Size, lore: Lore) -> (Size, Size) {
  claim result.0 == first or first <= result.0 < @options.list.size

  var chosen = first, best = (3, infinite), second = infinite
  for index in first..@options.list.size {
    option = @options.list[index]
    if option.costs.win == 0 { continue }
    key = @options.key_of(option)
    rank = if @is_claimed(key, lore) { 2 } else { Int(Int(key >> 16) % team_size != @number) }
    if (rank, option.costs.loss) < best {
      second = if rank == best.0 { best.1 } else { infinite }
      (chosen, best) = (index, (rank, option.costs.loss))
    } else if rank == best.0 {
      second = min(second, option.costs.loss)
    }
  }

  (chosen, second)
}

// Works on the last node. Returns its costs if it's finished, and otherwise enters an option.
fn Worker.advance(edit self, lore: Lore) -> Costs? {
  claim not @path.is_empty()
  claim if succeeds and result is some(costs) { @has_shown(costs) }
  claim if succeeds { @follows(old self, lore) }

  node = @path[@path.size - 1]
  loop {
    invariant is_line_of_play(@path, @options) and @is_at(node.mark.options)
    invariant @path[@path.size - 1].limits == node.limits
    invariant @follows(old self, lore)

    var chosen = 0, best = infinite, second = infinite, total = 0
    for index in node.mark.options..@options.list.size {
      invariant best == infinite
        or (node.mark.options <= chosen < index and @options.list[chosen].costs.loss == best)
      invariant every at in node.mark.options..index { @options.list[at].costs.loss >= best }
      invariant total <= dearest

      costs = @options.list[index].costs
      second = min(second, max(best, costs.loss))
      chosen = if costs.loss < best { index } else { chosen }
      best = min(best, costs.loss)
      total = min(total + costs.win, dearest)
    }

    if best == infinite {
      if @are_all_won(node.mark.options, lore) { return lost }
      continue
    }

    if best > 0 and (best >= node.limits.win or total >= node.limits.loss) {
      return Costs { win: best, loss: total }
    }

    is_sharing_out = node.is_shared and best > 0 and @is_chore(@options.list[chosen].costs)
    if is_sharing_out { (chosen, second) = @choose_chore(node.mark.options, lore) }
    @path[@path.size - 1].chosen = chosen
    option = @options.list[chosen]
    if not option.is_sure {
      @make_sure(chosen, lore)
      if @options.list[chosen].costs != option.costs { continue }
    }

    if best == 0 { return won }

    // Letting it get dearer than the next best stops the search from dithering between them. A
    // chore will probably have to be done anyway, so it gets more slack.
    slack = if @is_chore(option.costs) { second + second / 2 } else { second / 4 }
    limits = Costs {
      win: min(node.limits.loss - total + option.costs.win, infinite),
      loss: min(second + slack + 1, if is_sharing_out { infinite } else { node.limits.win }),
    }

    @enter(chosen, limits, node.is_shared and not is_sharing_out, lore)
    return none
  }
}

inline fn Worker.make_sure(edit self, index: Int, lore: Lore) {
  proved require @path.last() is some(node) and node.mark.options <= index
  claim @has_same_nodes(old self) and @options.changes_only(old @options, index)
  claim 0 <= index < @options.list.size and @options.list[index].is_sure
  claim @options.follows_with(old @options, lore)

  @options.make_sure(index, lore)
  @options.judge(index, lore)
}

// Checks the options that are only thought to be won, until one isn't.
fn Worker.are_all_won(edit self, first: Size, lore: Lore) -> Bool {
  proved require @is_at(first)
  proved require every option in @options.list[first..] { option.costs == won }
  claim @has_same_nodes(old self) and if result { @has_shown(lost) }
  claim @options.follows_with(old @options, lore)

  for index in first..@options.list.size {
    invariant every at in first..@options.list.size {
      @options.list[at].costs == won and (at >= index or @options.list[at].is_sure)
    }

    if @options.list[index].is_sure { continue }
    @make_sure(index, lore)
    if @options.list[index].costs != won { return false }
  }

  true
}

// An option with several lands is first cut down to its largest, by finding the others' values. A
// land's value is the first heap beside which it's lost.
fn Worker.enter(edit self, index: Int, limits: Costs, is_followed: Bool, lore: Lore) {
  require @options.list[index].first < @options.list[index].limit
  proved require @path.last() is some(node) and node.mark.options <= node.chosen == index
  proved require @options.list[index].is_sure
  claim not @path.is_empty() and if succeeds { @follows(old self, lore) }

  option = @options.list[index]
  is_alone = option.limit - option.first == 1
  node = Node {
    part: @options.parts[option.first],
    heap: option.first_heap(),
    limits: if is_alone { limits } else { no_limits },
    mark: @options.mark(),
    entered_at: @visits,
    is_shared: is_followed or @is_claimed(@options.key_of(option), lore),
  }

  @path.push(node)
  @visits += 1
  @land.clear()
  @land.extend(@options.land(node.part))
  add_options(edit @options, edit @splicer, @land, node, lore)
}

// Adds an option for each move in a node's land or heap, but stops at one that's sure to be lost.
fn add_options(edit options: Options, edit splicer: Splicer, land: [Cell], node: Node, lore: Lore) {
  proved require node.mark == options.mark() and node.part.string_size > 0
  proved require options.parts.has(node.part) and land == node.part.cells
  claim options.extends(old options, lore)

  // The node is won just if one of these options is lost.
  claim every values: Values {
    if succeeds
        and options.accepts(values)
        and (old options).is_right(values)
        and lore.facts.agrees_with(values) {
      (node.part.value(values) != node.heap)
        == has_lost(options.sums, node.mark.options, options.sums.size, values)
    }
  }

  spec before = options
  var outcomes: ProofOnly<List<Outcome>> = proof_only([])
  splicer.each_outcome(land, outcome => {
    invariant options.extends(before, lore)
      and options.list.size == node.mark.options + outcomes.size
    invariant are_moves(options, node, outcomes, 0)

    add_move(edit options, edit outcomes, node, outcome, lore)
    if options.list[options.list.size - 1].costs.loss == 0 { fail FoundWin {} }
  }) catch FoundWin(_) {
    proof lost_move_decides(options, node, outcomes)
    return
  }

  options.suppose(proof_only(:moves_only_to(land, outcomes)))
  spec moved = options
  for smaller in 0..node.heap {
    invariant options.extends(before, lore) and options.extends(moved, lore)

    prove options.is_same_below(before, node.mark)
    add_heap_move(edit options, outcomes, node, smaller, lore)
  }

  proof moves_decide(options, node, outcomes)
  options.find_twins(node.mark.options)
  for at in node.mark.options..options.list.size { options.judge(at, lore) }
}

// An option that looks lost is made sure at once, since it would spare the rest of the moves.
simd fn add_move(
  edit options: Options,
  edit outcomes: ProofOnly<List<Outcome>>,
  node: Node,
  outcome: Outcome,
  lore: Lore,
) {
  proved require are_moves(options, node, outcomes, 0)
  claim options.extends(old options, lore) and options.list.size == old options.list.size + 1
  claim outcomes == old outcomes + [outcome] and are_moves(options, node, outcomes, 0)
  claim options.list.last() is some(option) and (option.is_sure or option.costs != lost)

  outcomes = proof_only(outcomes + [outcome])
  last = options.list.size
  options.suppose(proof_only(:moves_to(node.part.cells, outcome)))
  options.begin(node.heap)
  options.add_outcome(outcome)
  options.look_up(last, lore)
  if options.list[last].costs.loss == 0 { options.make_sure(last, lore) }
}

fn add_heap_move(
  edit options: Options,
  outcomes: ProofOnly<List<Outcome>>,
  node: Node,
  heap: Size,
  lore: Lore,
) {
  proved require options.parts.has(node.part) and node.part.string_size > 0
  proved require are_moves(options, node, outcomes, heap)
  claim options.extends(old options, lore) and are_moves(options, node, outcomes, heap + 1)

  options.begin(heap)
  options.add_part(node.part)
  options.look_up(options.list.size - 1, lore)
}

fn Worker.leave(edit self, costs: Costs, lore: Lore) {
  proved require @path.size > 1 and @has_shown(costs)
  claim not @path.is_empty() and @follows(old self, lore)

  spec last = @path[@path.size - 1]
  prove every values: Values {
    if @is_right(values) { is_borne_out(costs, last.part.value(values) == last.heap) }
  } by {
    shown_is_true(self, costs, values)
  }

  node = @path.pop() else panic("only the first node is never left")
  if costs == won or costs == lost {
    fact = if costs == lost { facts.value_is(node.heap) } else { facts.value_is_not(node.heap) }
    @options.record(node.part, fact, @visits - node.entered_at)
  } else {
    @options.notes.hunches.put(node.key(), costs)
  }

  @options.drop_to(node.mark)
  parent = @path[@path.size - 1]
  @options.learn(parent.chosen, costs, lore)

  // The search may have reached other options too.
  if @options.list[parent.chosen].costs != lost { @consult(parent.mark.options, lore) }
}

fn Worker.consult(edit self, first: Size, lore: Lore) {
  proved require @is_at(first)
  claim @has_same_nodes(old self) and @options.follows_with(old @options, lore)

  for index in first..@options.list.size {
    invariant @has_same_nodes(old self) and is_line_of_play(@path, @options)

    if @options.list[index].costs.win == 0 { continue }
    @options.look_up(index, lore)
    @options.judge(index, lore)
  }
}
