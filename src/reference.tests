// Gets values from the plain search alone, so that tests can check it, and check the quick search
// against it. It doesn't go through Solver, where one slip would change the answers of both.
import ./position { Position }
import ./rules { Capacity }
import ./search { PlainSearch }
import ./sums { Collector, Sums }
import ./table { Limit }

pub type Reference { search: PlainSearch, collector: Collector }

pub fn Reference.new(new_dot: Capacity, table_limit: Limit) -> Reference {
  Reference {
    search: PlainSearch.new(new_dot, table_limit, :normal),
    collector: Collector.new(:normal, :search),
  }
}

// Returns the Sprague-Grundy value, which is the Nim heap that the position is lost beside.
pub fn Reference.value(edit self, position: Position) -> Size {
  var heap = 0
  loop {
    var sums = Sums {}
    @collector.start(edit sums)
    @collector.add(edit sums, position, heap)
    if @search.find_lost(sums) is not none { return heap }
    heap += 1
  }
}
