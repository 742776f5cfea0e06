// One node of the search: a land beside a Nim heap, and what's known of its options.
//
// An option is the sum that a move in the land or the heap leads to. The node is won if one option
// is lost, and lost if they're all won. An option with several lands is first cut down to its
// broadest, by finding the others' values and XORing them into its heap.
import ./costs { Costs, dearest, infinite, is_borne_out, is_plain, lost, no_limits, won }
import ./sums { Sums }
import ./table { Table }
import ./values { Values }

// What's known of an option. While it has several lands, the first one's value is at least `trial`.
data Progress { costs: Costs, is_guess: Bool = true, trial: Size = 0 }

// A node is searched until it's solved, or one of its costs reaches its limit. It keeps its
// options' costs itself, so it gets there however much the table forgets.
pub type Node {
  pub readonly land: List<u8> = [],
  pub readonly heap: Size = 0,
  pub options: Sums = Sums {},
  pub readonly limits: Costs = no_limits,
  progress: List<Progress> = [],
  chosen: Size = 0,
}

// Whether each option is won or lost only if its value says so.
pub spec fn Node.is_right(self, values: Values) -> Bool {
  @options.is_in_order() and @progress.size == @options.list.size and every i, option in @progress {
    is_plain(option.costs) and is_borne_out(option.costs, @options.value(i, values) == 0)
  }
}

// Whether a step has kept each option's value, and all that was right.
pub spec fn Node.follows(self, before: Node, values: Values) -> Bool {
  @is_right(values)
    and @options.list.size == before.options.list.size
    and every i in 0..@options.list.size {
      @options.value(i, values) == before.options.value(i, values)
    }
}

// Whether `child` is at work on this node's chosen option.
pub spec fn Node.has_chosen(self, child: Node) -> Bool {
  @options.list.get(@chosen) is some(sum)
    and @progress.get(@chosen) is some(option)
    and sum.first < sum.limit
    and child.land == @options.land(sum.first)
    and child.heap == if sum.limit - sum.first > 1 { option.trial } else { sum.heap }
}

pub fn Node.new() -> Node { Node {} }

// Call this once the options are filled in.
pub fn Node.begin(edit self, table: Table) {
  claim every values: Values {
    if (old @options).is_in_order() and table.agrees_with(values) { @follows(old self, values) }
  }

  @progress.clear()
  for index in 0..@options.list.size {
    invariant @progress.size == index
      and every i, option in @progress { is_fair(option.costs, @options, i) }

    @progress.push(Progress { costs: guess(@options, index) })
  }

  @consult(table)
}

pub fn Node.costs(self) -> Costs {
  claim every values: Values {
    if @is_right(values) {
      is_plain(result) and is_borne_out(result, not @options.has_lost(values))
    }
  }

  claim (result == won) == @progress.any(option => option.costs == lost)
    or not @progress.all(option => is_plain(option.costs))

  var win = infinite, loss = 0
  for done, option in @progress {
    invariant if every each in @progress { is_plain(each.costs) } {
      if every each in @progress[..done] { each.costs == won } {
        win == infinite and loss == 0
      } else {
        0 < win < infinite and loss > 0
      }
    }

    if option.costs == lost { return won }
    win = min(win, option.costs.loss)
    loss = min(loss + option.costs.win, dearest)
  }

  Costs { win, loss }
}

// A solved node has an infinite cost, so it's past any limit.
pub fn Node.should_go_on(self) -> Bool {
  costs = @costs()
  costs.win < @limits.win and costs.loss < @limits.loss
}

pub fn Node.lost_option(self) -> Size? {
  claim every values: Values {
    if @is_right(values) and @limits == no_limits and not @should_go_on() {
      is_answer(result, @options, values)
    }
  }

  @progress.find_where(option => option.costs == lost)
}

pub spec fn is_answer(lost_sum: Size?, sums: Sums, values: Values) -> Bool {
  match lost_sum {
    some(index) => index < sums.list.size and sums.value(index, values) == 0
    none => not sums.has_lost(values)
  }
}

// Sets `child` to work on the option that looks cheapest to prove lost.
pub fn Node.choose(edit self, edit child: Node) {
  claim @has_chosen(child)

  var best = infinite, second = infinite
  for index, option in @progress {
    if option.costs.loss < best {
      (@chosen, best, second) = (index, option.costs.loss, best)
    } else {
      second = min(second, option.costs.loss)
    }
  }

  sum = @options.list[@chosen]
  if sum.land_count() < 1 { panic("a sum with no lands is solved") }
  child.land.clear()
  child.land.extend(@options.string(@options.parts[sum.first]))
  if sum.land_count() > 1 {
    // A land's value is the first heap beside which it's lost.
    child.heap = @progress[@chosen].trial
    child.limits = no_limits
  } else {
    // Letting it get a quarter dearer than the next best stops the search from dithering between
    // them.
    child.heap = sum.heap
    child.limits = Costs {
      win: @limits.loss - @costs().loss + @progress[@chosen].costs.win,
      loss: min(@limits.win, second + second / 4 + 1),
    }
  }
}

// Takes in the costs that the child ended with.
pub fn Node.learn(edit self, child: ProofOnly<Node>, costs: Costs, table: Table) {
  claim every values: Values {
    if (old self).is_right(values)
        and (old self).has_chosen(child)
        and table.agrees_with(values)
        and is_plain(costs)
        and is_borne_out(costs, values.of(child.land) == child.heap) {
      @follows(old self, values)
    }
  }

  sum = @options.list[@chosen]
  if sum.land_count() == 1 {
    @progress[@chosen] = Progress { costs, is_guess: false }
  } else if costs == lost {
    @settle(@chosen, sum.first, @progress[@chosen].trial)
  } else {
    @progress[@chosen].trial += 1
  }

  // The child's search may have reached other options too.
  if @should_go_on() { @consult(table) }
}

fn Node.consult(edit self, table: Table) {
  claim every values: Values {
    if (old self).is_right(values) and table.agrees_with(values) { @follows(old self, values) }
  }

  for index in 0..@progress.size {
    if @progress[index].costs != won { @look_up(index, table) }
    if @progress[index].costs == lost { return }
  }
}

fn Node.look_up(edit self, index: Int, table: Table) {
  claim every values: Values {
    if (old self).is_right(values) and table.agrees_with(values) { @follows(old self, values) }
  }

  var part = @options.list[index].first
  while part < @options.list[index].limit {
    invariant @options.list.get(index) is some(now) and now.first <= part
    invariant every values: Values {
      if (old self).is_right(values) and table.agrees_with(values) { @follows(old self, values) }
    }

    sum = @options.list[index]
    option = @progress[index]
    is_alone = sum.land_count() == 1
    heap = if is_alone { sum.heap } else { option.trial }
    match table.find(@options.string(@options.parts[part]), heap) {
      :value(value) => {
        @settle(index, part, value)
        part = @options.list[index].first
      }
      :costs(costs) if is_alone => {
        // If the table could lower a cost that this node has raised, it might go round in circles.
        if costs.win == 0 {
          @progress[index].costs = won
        } else if option.is_guess or costs.loss > option.costs.loss {
          @progress[index] = Progress { costs, is_guess: false }
        }

        return
      }
      :costs(costs) if costs.win == 0 and part == sum.first => @progress[index].trial += 1
      else => part += 1
    }
  }
}

// Puts a land's value in its place.
fn Node.settle(edit self, index: Int, part: Int, value: Size) {
  claim every values: Values {
    if (old self).is_right(values)
        and (old @options).list.get(index) is some(sum)
        and sum.first <= part < sum.limit
        and values.of((old @options).land(part)) == value {
      @follows(old self, values)
    }
  }

  trial = if part == @options.list[index].first { 0 } else { @progress[index].trial }
  @options.replace_with_value(index, part, value)
  @progress[index] = Progress { costs: guess(@options, index), trial }
}

// A sum with no lands is a Nim heap, which is lost only if it's empty. For any other, this is the
// simplest formula that did well on a range of starting dots. It only steers the search, so its
// factors can be capped.
fn guess(sums: Sums, index: Int) -> Costs {
  claim is_fair(result, sums, index)

  sum = sums.list[index]
  if sum.land_count() == 0 {
    return if sum.heap == 0 { lost } else { won }
  }

  parts = sums.parts[sum.first..sum.limit]
  breadth = parts.sum(part => part.breadth).clamp(1, 1 << 16)
  length = (parts.sum(part => part.free) * (4 + sum.heap) / 2).clamp(1, 1 << 16)
  Costs { win: breadth, loss: breadth * length }
}

// Whether these costs claim no more than is true of a sum, whatever its lands' values are.
spec fn is_fair(costs: Costs, sums: Sums, index: Int) -> Bool {
  is_plain(costs) and every values: Values { is_borne_out(costs, sums.value(index, values) == 0) }
}
