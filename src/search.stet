// Finds who wins, by depth-first proof-number search.
//
// The search always works on the option that looks cheapest to prove lost, and backs out when
// another comes to look cheaper. The path is kept in a list, so a long game can't overflow the
// stack.
import ./moves { Mover }
import ./node { Node }
import ./packing
import ./position { Position }
import ./rules { Capacity }
import ./sums { Collector, Sums }
import ./table { Limit, Table }

// A node on the path, and how many visits there had been when it was entered.
data Step { node: Node, entered_at: Size = 0 }

pub type Solver {
  pub readonly table: Table,
  pub readonly visits: Size = 0,
  mover: Mover,
  collector: Collector,
  path: List<Step>,
}

pub fn Solver.new(new_dot: Capacity, table_limit: Limit) -> Solver {
  Solver {
    table: Table.new(table_limit),
    mover: Mover.new(new_dot),
    collector: Collector.new(),
    path: [Step { node: Node.new() }],
  }
}

// Whether the player to move loses a position that has a Nim heap beside it.
pub fn Solver.is_lost(edit self, position: Position, heap: Size = 0) -> Bool {
  var sums = Sums {}
  @collector.start(edit sums)
  @collector.add(edit sums, position, heap)
  @find_lost(sums) is not none
}

// Returns a position's Sprague-Grundy value.
pub fn Solver.value(edit self, position: Position) -> Size {
  var heap = 0
  while not @is_lost(position, heap) { heap += 1 }
  heap
}

// Returns the index of a sum that the player to move loses, or none if they're all won.
pub fn Solver.find_lost(edit self, take sums: Sums) -> Size? {
  @path[0].node.options = sums
  @path[0].node.begin(@table)
  var depth = 0
  loop {
    step = @path[depth]
    if step.node.should_go_on() {
      depth += 1
      @enter(depth)
    } else if depth == 0 {
      return step.node.lost_option()
    } else {
      costs = step.node.costs()
      @table.record(step.node.land, step.node.heap, costs, work: @visits - step.entered_at)
      depth -= 1
      @path[depth].node.learn(costs, @table)
    }
  }
}

fn Solver.enter(edit self, depth: Size) {
  if depth == @path.size { @path.push(Step { node: Node.new() }) }
  @path[depth].entered_at = @visits
  @visits += 1
  @path[depth - 1].node.choose(edit @path[depth].node)

  edit node = @path[depth].node
  land = packing.unpack(node.land)
  heap = node.heap
  @collector.start(edit node.options)
  @mover.each_successor(land, next => { @collector.add(edit node.options, next, heap) })
  for smaller in 0..heap { @collector.add(edit node.options, land, smaller) }
  node.begin(@table)
}
