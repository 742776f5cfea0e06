// How the options lie on the stack.
part of options

spec fn Part.end(self) -> Int { @start + @size }
spec fn Part.string_end(self) -> Int { @string_start + @string_size }

// The stack's lists have this land's cells, and its string if it has one yet.
spec fn is_held(part: Part, cells: [Cell], strings: [u8]) -> Bool {
  part.size > 0
    and part.cells.size == part.size
    and part.string.size == part.string_size
    and part.end() <= cells.size
    and (every i in 0..part.size { cells[part.start + i] == part.cells[i] })
    and appears_at(strings, part.string, part.string_start)
}

// Cells are put in order where they lie, so two parts can share theirs only after that.
spec fn are_apart(a: Part, b: Part) -> Bool {
  (a.string_size > 0 and b.string_size > 0) or a.end() <= b.start or b.end() <= a.start
}

spec fn are_held(parts: [Part], cells: [Cell], strings: [u8]) -> Bool {
  (every part in parts { is_held(part, cells, strings) }) and every j in 0..parts.size {
    every i in 0..parts.size { i == j or are_apart(parts[i], parts[j]) }
  }
}

// Each option has its own range of the parts, after those of the options before it.
spec fn are_in_order(list: [Option], part_count: Int) -> Bool {
  (every option in list { option.first <= option.limit <= part_count })
    and every j in 0..list.size {
      every i in 0..j { list[i].limit <= list[j].first }
    }
}

spec fn has_strings(option: Option, parts: [Part]) -> Bool {
  every at in option.first..option.limit { at < parts.size and parts[at].string_size > 0 }
}

// Whether all that's below a mark would be whole if the rest were dropped.
pub spec fn Options.can_drop_to(self, mark: Mark) -> Bool {
  mark.options <= @list.size
    and mark.parts <= @parts.size
    and mark.cells <= @cells.size
    and mark.strings <= @strings.size
    and (every i, option in @list {
      if i < mark.options { option.limit <= mark.parts } else { option.first >= mark.parts }
    })
    and every at in 0..mark.parts {
      @parts[at].end() <= mark.cells and @parts[at].string_end() <= mark.strings
    }
}

pub spec fn Options.is_same_below(self, before: Options, mark: Mark) -> Bool {
  @can_drop_to(mark)
    and before.can_drop_to(mark)
    and (every i in 0..mark.options { @list[i] == before.list[i] })
    and every at in 0..mark.parts { @parts[at] == before.parts[at] }
}

// Whether the nodes whose options all come before this index are as they were.
pub spec fn Options.keeps_below(self, before: Options, index: Int) -> Bool {
  every mark: Mark {
    if before.can_drop_to(mark) and mark.options <= index { @is_same_below(before, mark) }
  }
}

// Whether every option but this one is as it was.
pub spec fn Options.changes_only(self, before: Options, index: Int) -> Bool {
  @list.size == before.list.size
    and (every i, option in @list {
      i == index or (option == before.list[i] and @sums[i] == before.sums[i])
    })
    and @keeps_below(before, index)
}

// Whether lands can still be added to the last option.
pub spec fn Options.is_being_made(self) -> Bool {
  @list.last() is some(option) and not option.is_sure and option.limit == @parts.size
}

pub spec fn Options.can_add(self, part: Part) -> Bool {
  is_held(part, @cells, @strings) and every other in @parts { are_apart(part, other) }
}

// ## Values

pub spec fn Part.value(self, values: Values) -> u64 { values.of_cells(@cells) }

pub spec fn Part.is_well_named(self, values: Values) -> Bool {
  @string_size == 0 or values.of(@string) == @value(values)
}

spec fn values_of(parts: [Part], values: Values) -> List<u64> {
  parts.map(part => part.value(values))
}

spec fn Option.value(self, parts: [Part], values: Values) -> u64 {
  u64(@heap) ^ xor_of(values_of(parts, values), @first, @limit)
}

// Whether the last option's sum has gained this value.
pub spec fn Options.has_added(self, before: Options, value: u64, values: Values) -> Bool {
  last = @sums.size - 1
  @sums.size == before.sums.size
    and last >= 0
    and @sums[last].value(values) == before.sums[last].value(values) ^ value
}
