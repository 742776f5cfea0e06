// The plain search, which finds who wins by depth-first proof-number search. The program reaches it
// through solver.stet.
//
// The search always works on the option that looks cheapest to prove lost, and backs out when
// another comes to look cheaper. The path is kept in a list, so a long game can't overflow the
// stack. In misère play, each land here is a whole position (misere.stet).
import ./costs { no_limits }
import ./misere
import ./moves { Mover }
import ./node { Node, is_answer }
import ./packing
import ./position { Position }
import ./rules { Capacity, Ending }
import ./sums { Collector, Sums }
import ./table { Limit, Table }
import ./values { Values }

// A node on the path, and how many visits there had been when it was entered.
data Step { node: Node, entered_at: Size = 0 }

// All that the proof takes on trust: that a land beside a heap is won just if one of the options
// that were listed for it is lost. That the true values meet these premises is only tested.
spec data Premise { land: List<u8>, heap: Size, options: Sums }

spec fn Premise.holds(self, values: Values) -> Bool {
  @options.is_in_order() and (values.of(@land) != @heap) == @options.has_lost(values)
}

pub type PlainSearch {
  pub readonly table: Table,
  pub readonly visits: Size = 0,
  new_dot: Capacity,
  ending: Ending,
  mover: Mover,
  collector: Collector,
  path: List<Step>,
  premises: ProofOnly<List<Premise>> = proof_only([]),
}
  claim @path.first()?.node.limits == no_limits

  // No misère answer rests on the XOR of two lands' values.
  claim if @ending == :misere {
    every premise in @premises { misere.are_joined(premise.options) }
  }

pub spec fn PlainSearch.accepts(self, values: Values) -> Bool {
  every premise in @premises { premise.holds(values) }
}

// Whether the first node's options have the values of these sums, and each later one down to this
// depth is at work on an option of the one before.
spec fn PlainSearch.is_on_course(self, sums: Sums, depth: Int, values: Values) -> Bool {
  0 <= depth < @path.size
    and @table.agrees_with(values)
    and @path[0].node.is_right(values)
    and has_same_values(@path[0].node.options, sums, values)
    and every at in 1..=depth {
      node = @path[at].node
      node.is_right(values)
        and @path[at - 1].node.has_chosen(node)
        and (values.of(node.land) != node.heap) == node.options.has_lost(values)
    }
}

spec fn has_same_values(a: Sums, b: Sums, values: Values) -> Bool {
  a.list.size == b.list.size
    and every i in 0..a.list.size { a.value(i, values) == b.value(i, values) }
}

pub fn PlainSearch.new(new_dot: Capacity, table_limit: Limit, ending: Ending) -> PlainSearch {
  claim every values: Values { result.table.agrees_with(values) }

  PlainSearch {
    table: Table.new(table_limit),
    new_dot,
    ending,
    mover: Mover.new(new_dot),
    collector: Collector.new(ending, :search),
    path: [Step { node: Node.new() }],
  }
}

// Returns the index of a sum that the player to move loses, or none if they're all won.
pub fn PlainSearch.find_lost(edit self, take sums: Sums) -> Size? {
  spec asked = if old @ending == :misere { misere.joined(old sums, old @new_dot) } else { old sums }

  // The answer is right, whatever the table forgot.
  claim every values: Values {
    if @accepts(values) {
      (old self).accepts(values)
        and if (old self).table.agrees_with(values) and asked.is_in_order() {
          @table.agrees_with(values) and is_answer(result, asked, values)
        }
    }
  }

  if @ending == :misere { sums = misere.joined(sums, @new_dot) }
  spec start = sums
  @path[0].node.options = sums
  @path[0].node.begin(@table)
  var depth = 0
  loop {
    invariant every values: Values {
      if @accepts(values) {
        (old self).accepts(values)
          and if (old self).table.agrees_with(values) and start.is_in_order() {
            @is_on_course(start, depth, values)
          }
      }
    }

    step = @path[depth]
    if step.node.should_go_on() {
      depth += 1
      @enter(depth)
    } else if depth == 0 {
      return step.node.lost_option()
    } else {
      @leave(depth)
      depth -= 1
    }
  }
}

fn PlainSearch.leave(edit self, depth: Size) {
  require depth > 0
  claim @path.size >= old @path.size and depth < @path.size
  claim every values: Values {
    if @accepts(values) {
      (old self).accepts(values) and every sums: Sums {
        if (old self).is_on_course(sums, depth, values) { @is_on_course(sums, depth - 1, values) }
      }
    }
  }

  step = @path[depth]
  costs = step.node.costs()
  @table.record(step.node.land, step.node.heap, costs, work: @visits - step.entered_at)
  @path[depth - 1].node.learn(proof_only(step.node), costs, @table)
}

fn PlainSearch.enter(edit self, depth: Size) {
  require depth > 0
  claim @path.size >= old @path.size and depth < @path.size
  claim every values: Values {
    if @accepts(values) {
      (old self).accepts(values) and every sums: Sums {
        if (old self).is_on_course(sums, depth - 1, values) { @is_on_course(sums, depth, values) }
      }
    }
  }

  if depth == @path.size { @path.push(Step { node: Node.new() }) }
  @path[depth].entered_at = @visits
  @visits += 1
  @path[depth - 1].node.choose(edit @path[depth].node)

  edit node = @path[depth].node
  list_options(
    edit node.options,
    edit @mover,
    edit @collector,
    packing.unpack(node.land),
    node.heap,
  )
  if @ending == :misere { node.options = misere.joined(node.options, @new_dot) }
  @premises =
    proof_only(@premises + [Premise { land: node.land, heap: node.heap, options: node.options }])
  node.begin(@table)
}

fn list_options(
  edit options: Sums,
  edit mover: Mover,
  edit collector: Collector,
  land: Position,
  heap: Size,
) {
  collector.start(edit options)
  mover.each_successor(land, next => { collector.add(edit options, next, heap) })
  for smaller in 0..heap { collector.add(edit options, land, smaller) }
}
