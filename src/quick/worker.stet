// The quick search: depth-first proof-number search, as in ../search.stet.
//
// A node is a land beside a Nim heap. It's won if one of its options is lost, and lost if they're
// all won, and for either the options have to be sure. A node keeps its options' costs itself, so
// it gets there however much the table forgets.
import /src/rules { Capacity }
import /src/table { Costs, Limit }
import ./cells { Cell }
import ./facts { Facts }
import ./hunches { Hunches, key_for }
import ./options { Mark, Options, Part, infinite, lost, won }
import ./splicing { Splicer }

const no_limits = Costs { win: infinite, loss: infinite }

// A cost is only an estimate, so it can be capped to keep it from looking like a proof.
const dearest = infinite / 4

// A node on the path, which is searched until it's solved or one of its costs reaches its limit.
// Its options are those above `mark`. The first node has only options, and no land.
data Node {
  part: Part = Part { hash: 0, size: 0, start: 0 },
  heap: Size = 0,
  limits: Costs = no_limits,
  mark: Mark = Mark {},
  chosen: Size = 0,
  entered_at: Size = 0,
}

// A position for the search to start from: some lands, which needn't be fully simplified, and a Nim
// heap.
pub data Start { lands: List<List<Cell>>, heap: Size }

// Ends a node's list of moves early.
data FoundWin {}

pub type Worker {
  pub readonly facts: Facts,
  pub readonly visits: Size = 0,
  hunches: Hunches,
  options: Options,
  splicer: Splicer,
  path: List<Node> = [],
  land: List<Cell> = [],
}

pub fn Worker.new(new_dot: Capacity, table_limit: Limit) -> Worker {
  Worker {
    facts: Facts.new(table_limit),
    hunches: Hunches.new(),
    options: Options.new(new_dot),
    splicer: Splicer.new(new_dot),
  }
}

// Returns the index of a position that the player to move loses, or none if they're all won.
pub fn Worker.find_lost(edit self, starts: [Start]) -> Size? {
  @options.drop_to(Mark {})
  @path = [Node {}]
  for start in starts {
    @options.begin(start.heap)
    for land in start.lands { @options.add_outcome(@splicer.simplified(land)) }
  }

  @consult(0)
  loop {
    costs = @advance() else continue
    if @path.size == 1 {
      return if costs == won { @path[0].chosen } else { none }
    }

    @leave(costs)
  }
}

// Works on the last node. Returns its costs if it's finished, and otherwise enters an option.
fn Worker.advance(edit self) -> Costs? {
  node = @path[@path.size - 1]
  loop {
    var chosen = 0, best = infinite, second = infinite, total = 0
    for index in node.mark.options..@options.list.size {
      costs = @options.list[index].costs
      second = min(second, max(best, costs.loss))
      chosen = if costs.loss < best { index } else { chosen }
      best = min(best, costs.loss)
      total = min(total + costs.win, dearest)
    }

    if best == infinite {
      if @are_all_won(node.mark.options) { return lost }
      continue
    }

    if best > 0 and (best >= node.limits.win or total >= node.limits.loss) {
      return Costs { win: best, loss: total }
    }

    @path[@path.size - 1].chosen = chosen
    option = @options.list[chosen]
    if not option.is_sure {
      @make_sure(chosen)
      if @options.list[chosen].costs != option.costs { continue }
    }

    if best == 0 { return won }

    // Letting it get a quarter dearer than the next best stops the search from dithering between
    // them.
    @enter(chosen, Costs {
      win: min(node.limits.loss - total + option.costs.win, infinite),
      loss: min(node.limits.win, second + second / 4 + 1),
    })

    return none
  }
}

inline fn Worker.make_sure(edit self, index: Int) {
  @options.make_sure(index, @facts)
  @options.judge(index, @hunches)
}

// Checks the options that are only thought to be won, until one isn't.
fn Worker.are_all_won(edit self, first: Size) -> Bool {
  for index in first..@options.list.size {
    if @options.list[index].is_sure { continue }
    @make_sure(index)
    if @options.list[index].costs != won { return false }
  }

  true
}

// An option with several lands is first cut down to its largest, by finding the others' values. A
// land's value is the first heap beside which it's lost.
fn Worker.enter(edit self, index: Int, limits: Costs) {
  option = @options.list[index]
  is_alone = option.limit - option.first == 1
  node = Node {
    part: @options.parts[option.first],
    heap: if is_alone { option.heap } else { option.trial },
    limits: if is_alone { limits } else { no_limits },
    mark: @options.mark(),
    entered_at: @visits,
  }

  @path.push(node)
  @visits += 1
  @land.clear()
  @land.extend(@options.land(node.part))
  @splicer.each_outcome(@land, outcome => {
    last = @options.list.size
    @options.begin(node.heap)
    @options.add_outcome(outcome)
    @options.look_up(last, @facts)
    if @options.list[last].costs.loss == 0 {
      @options.make_sure(last, @facts)
      if @options.list[last].costs.loss == 0 { fail FoundWin {} }
    }
  }) catch FoundWin(_) {
    return
  }

  for smaller in 0..node.heap {
    @options.begin(smaller)
    @options.add_part(node.part)
    @options.look_up(@options.list.size - 1, @facts)
  }

  @options.find_twins(node.mark.options)
  for at in node.mark.options..@options.list.size { @options.judge(at, @hunches) }
}

fn Worker.leave(edit self, costs: Costs) {
  node = @path.pop() else panic("only the first node is never left")
  if costs == won or costs == lost {
    fact = if costs == lost { facts.value_is(node.heap) } else { facts.value_is_not(node.heap) }
    @facts.record(node.part.hash, @options.string(node.part), fact, @visits - node.entered_at)
  } else {
    @hunches.put(key_for(node.part.hash, node.heap), costs)
  }

  @options.drop_to(node.mark)
  parent = @path[@path.size - 1]
  @options.learn(parent.chosen, costs, @facts)

  // The search may have reached other options too.
  if @options.list[parent.chosen].costs != lost { @consult(parent.mark.options) }
}

fn Worker.consult(edit self, first: Size) {
  for index in first..@options.list.size {
    if @options.list[index].costs.win == 0 { continue }
    @options.look_up(index, @facts)
    @options.judge(index, @hunches)
  }
}
