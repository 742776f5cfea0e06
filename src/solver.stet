// Finds who wins a position. The quick search does that unless it meets a land that's too large for
// it. Then the plain search, which has no limits, starts again and takes all later questions. It
// also takes all of misère play, since the quick search XORs lands' values.
import ./packing
import ./position { Position }
import ./quick/cells { TooLarge }
import ./quick/team { Team }
import ./quick/worker { Start }
import ./rules { Capacity, Ending }
import ./search { PlainSearch }
import ./sums { Collector, Sums }
import ./table { Limit }

type Engine = quick(Team) | plain(Box<PlainSearch>)

pub type Solver {
  pub readonly ending: Ending,
  new_dot: Capacity,
  table_limit: Limit,
  engine: Engine,
  collector: Collector,
}
  claim if @engine is :quick(team) { team.is_sound() and @ending == :normal }

pub data Stats { visits: Size, records: Size, bytes: Size }

pub fn Solver.new(new_dot: Capacity, table_limit: Limit, ending: Ending) -> Solver {
  engine: Engine = match ending {
    :normal => :quick(Team.new(new_dot, table_limit))
    :misere => :plain(Box.of(PlainSearch.new(new_dot, table_limit, ending)))
  }

  Solver { ending, new_dot, table_limit, engine, collector: Collector.new(ending, :search) }
}

// Whether the player to move loses a position that has a Nim heap beside it.
pub fn Solver.is_lost(edit self, position: Position, heap: Size = 0) -> Bool {
  var sums = Sums {}
  @collector.start(edit sums)
  @collector.add(edit sums, position, heap)
  @find_lost(sums) is not none
}

// Returns a position's Sprague-Grundy value, or its misère value.
pub fn Solver.value(edit self, position: Position) -> Size {
  var heap = 0
  while not @is_lost(position, heap) { heap += 1 }
  heap
}

// Returns the index of a sum that the player to move loses, or none if they're all won.
pub fn Solver.find_lost(edit self, take sums: Sums) -> Size? {
  match edit @engine {
    :plain(plain) => plain.find_lost(sums)
    :quick(quick) => quick.find_lost(starts_for(sums)) catch TooLarge(_) {
      @engine = :plain(Box.of(PlainSearch.new(@new_dot, @table_limit, @ending)))
      @find_lost(sums)
    }
  }
}

fn starts_for(sums: Sums) -> List<Start> {
  List.filled_by(sums.list.size, index => Start {
    lands: sums.lands(index).map(land => cells.of_land(packing.unpack(land))),
    heap: sums.list[index].heap,
  })
}

pub fn Solver.stats(self) -> Stats {
  match @engine {
    :quick(quick) => Stats {
      visits: quick.visits(),
      records: quick.lore.facts.count,
      bytes: quick.lore.facts.bytes_used(),
    }
    :plain(plain) => Stats {
      visits: plain.visits,
      records: plain.table.count,
      bytes: plain.table.bytes_used(),
    }
  }
}
