// How the nodes on the path stand to the options on the stack.
part of worker

// A node is the first land of a sure option of its parent.
spec fn is_child(node: Node, parent: Node, options: Options) -> Bool {
  parent.mark.options <= parent.chosen < node.mark.options
    and options.list.get(parent.chosen) is some(option)
    and option.is_sure
    and option.first < option.limit
    and options.parts.get(option.first) == node.part
    and node.heap == option.first_heap()
}

spec fn is_line_of_play(path: [Node], options: Options) -> Bool {
  (path.is_empty() or (path[0].mark == Mark {} and path[0].limits == no_limits))
    and (every node in path { options.can_drop_to(node.mark) })
    and (every j in 0..path.size {
      every i in 0..j { path[i].mark.is_below(path[j].mark) }
    })
    and every depth in 1..path.size { is_child(path[depth], path[depth - 1], options) }
}

// Whether the last node's options start at this index.
spec fn Worker.is_at(self, first: Int) -> Bool {
  @path.last() is some(node) and node.mark.options == first
}

spec fn Worker.has_same_nodes(self, before: Worker) -> Bool {
  @path == before.path
    and @answer == before.answer
    and @options.list.size == before.options.list.size
}
