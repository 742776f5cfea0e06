// How the nodes on the path stand to the options on the stack.
part of worker

// A node is the first land of a sure option of its parent.
spec fn is_child(node: Node, parent: Node, options: Options) -> Bool {
  parent.mark.options <= parent.chosen < node.mark.options
    and options.list.get(parent.chosen) is some(option)
    and option.is_sure
    and option.first < option.limit
    and options.parts.get(option.first) == node.part
    and node.heap == option.first_heap()
}

spec fn is_line_of_play(path: [Node], options: Options) -> Bool {
  (path.is_empty() or (path[0].mark == Mark {} and path[0].limits == no_limits))
    and (every node in path { options.can_drop_to(node.mark) })
    and (every j in 0..path.size {
      every i in 0..j { path[i].mark.is_below(path[j].mark) }
    })
    and every depth in 1..path.size { is_child(path[depth], path[depth - 1], options) }
}

// Whether the last node's options start at this index.
spec fn Worker.is_at(self, first: Int) -> Bool {
  @path.last() is some(node) and node.mark.options == first
}

spec fn Worker.has_same_nodes(self, before: Worker) -> Bool {
  @path == before.path
    and @answer == before.answer
    and @starts == before.starts
    and @options.sums == before.options.sums
    and @options.list.size == before.options.list.size
}

// ## Values

spec fn has_lost(sums: [Sum], from: Int, to: Int, values: Values) -> Bool {
  opaque
  any i in from..to { 0 <= i < sums.size and sums[i].value(values) == 0 }
}

proof fn same_sums(a: [Sum], b: [Sum], from: Int, to: Int, values: Values) {
  about has_lost(a, from, to, values), has_lost(b, from, to, values)
  claim if to <= a.size and to <= b.size and (every i in 0..to { a[i] == b[i] }) {
    has_lost(a, from, to, values) == has_lost(b, from, to, values)
  }
}

// Where a node's options end.
spec fn Worker.end_of(self, depth: Int) -> Int {
  if @path.get(depth + 1) is some(child) { child.mark.options } else { @options.list.size }
}

// The first node's options are the starts. Any other node is won just if one of its options is
// lost.
spec fn Worker.has_right_options(self, values: Values) -> Bool {
  (@path.is_empty() or (@end_of(0) == @starts.size and are_starts(@options.sums, @starts, values)))
    and every depth in 1..@path.size {
      node = @path[depth]
      (node.part.value(values) != node.heap)
        == has_lost(@options.sums, node.mark.options, @end_of(depth), values)
    }
}

spec fn are_starts(sums: [Sum], starts: [Start], values: Values) -> Bool {
  every i, start in starts {
    i < sums.size and (sums[i].value(values) == 0) == start.is_lost(values)
  }
}

// What the last node's options show is true of its land.
proof fn shown_is_true(worker: Worker, costs: Costs, values: Values) {
  require worker.path.size > 1, worker.has_shown(costs)

  spec node = worker.path[worker.path.size - 1]
  claim if worker.is_right(values) { is_borne_out(costs, node.part.value(values) == node.heap) }

  unfold has_lost(worker.options.sums, node.mark.options, worker.options.list.size, values)
}

// Whether the options after a node's mark are these moves in its land, and then its first few
// smaller heaps.
spec fn are_moves(options: Options, node: Node, outcomes: [Outcome], heaps: Int) -> Bool {
  first = node.mark.options
  options.sums.size == first + outcomes.size + heaps and heaps >= 0 and every values: Values {
    every i in first..options.sums.size {
      if i - first < outcomes.size {
        options.sums[i].value(values) == u64(node.heap) ^ outcomes[i - first].value(values)
          and if options.accepts(values) {
            outcomes[i - first].value(values) != node.part.value(values)
          }
      } else {
        (options.sums[i].value(values) == 0)
          == (node.part.value(values) == i - first - outcomes.size)
      }
    }
  }
}

// Sprague and Grundy's argument: a land with a higher value has a move to the heap's, and if it has
// a lower one, the heap can be cut down to that.
proof fn moves_decide(options: Options, node: Node, outcomes: [Outcome]) {
  require are_moves(options, node, outcomes, node.heap)
  claim every values: Values {
    if options.accepts(values) and Premise.moves_only_to(node.part.cells, outcomes).holds(values) {
      (node.part.value(values) != node.heap)
        == has_lost(options.sums, node.mark.options, options.sums.size, values)
    }
  } by {
    value = node.part.value(values)
    if value < node.heap {
      prove options.sums[node.mark.options + outcomes.size + Int(value)].value(values) == 0
    } else if outcomes.find_where(outcome => outcome.value(values) == u64(node.heap))
        is some(index) {
      prove options.sums[node.mark.options + index].value(values) == 0
    }
  }
}

// One move that leaves the other player lost is enough, whatever the other moves are.
proof fn lost_move_decides(options: Options, node: Node, outcomes: [Outcome]) {
  require are_moves(options, node, outcomes, 0), outcomes.size > 0
  require options.list.last() is some(option) and option.is_sure and option.costs == lost
  claim every values: Values {
    if options.accepts(values) and options.is_right(values) {
      node.part.value(values) != node.heap
        and has_lost(options.sums, node.mark.options, options.sums.size, values)
    }
  } by {
    unfold has_lost(options.sums, node.mark.options, options.sums.size, values)
    prove options.sums[options.sums.size - 1].value(values) == 0
  }
}
