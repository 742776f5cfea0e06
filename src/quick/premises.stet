// All that the proof of the quick search takes on trust.
//
// Whenever the search orders a land, simplifies it or makes its moves, it notes a premise, which
// only proofs can see. Its answer is proved right for any values that meet all of its premises.
// That the true values do is only tested.
import /src/values { Values, xor_in_any_order }
import ./cells { Cell }
import ./draft { Outcome }

pub spec type Premise =
  | is_ordered_as(List<Cell>, List<Cell>)
  | has_string(List<Cell>, List<u8>)
  | simplifies_to(List<Cell>, Outcome)
  | moves_to(List<Cell>, Outcome)
  | moves_only_to(List<Cell>, List<Outcome>)

// The last two are Sprague and Grundy's rule: a value is the least that no move leads to.
pub spec fn Premise.holds(self, values: Values) -> Bool {
  match self {
    :is_ordered_as(land, ordered) => values.of_cells(ordered) == values.of_cells(land)
    :has_string(land, string) => values.of(string) == values.of_cells(land)
    :simplifies_to(land, outcome) => outcome.value(values) == values.of_cells(land)
    :moves_to(land, outcome) => outcome.value(values) != values.of_cells(land)
    :moves_only_to(land, outcomes) => every lower: u64 {
      if lower < values.of_cells(land) {
        any outcome in outcomes { outcome.value(values) == lower }
      }
    }
  }
}

// Some lands beside a Nim heap. The player to move loses if its value is 0.
pub spec data Sum { lands: List<List<Cell>>, heap: u64 }

pub spec fn Sum.value(self, values: Values) -> u64 {
  opaque
  @heap ^ value_of_lands(@lands, values)
}

pub spec fn value_of_lands(lands: [List<Cell>], values: Values) -> u64 {
  last = lands.last() else return 0
  value_of_lands(lands[..lands.size - 1], values) ^ values.of_cells(last)
}

pub spec fn Sum.with_heap(self, heap: u64) -> Sum {
  claim every values: Values { result.value(values) == @value(values) ^ heap } by {
    xor_in_any_order(@heap, heap, value_of_lands(@lands, values))
  }

  Sum { lands: @lands, heap: @heap ^ heap }
}

pub spec fn Sum.with_land(self, land: [Cell]) -> Sum {
  claim every values: Values {
    result.value(values) == @value(values) ^ values.of_cells(land)
  } by {
    prove result.lands[..@lands.size] == @lands
    xor_in_any_order(@heap, value_of_lands(@lands, values), values.of_cells(land))
  }

  Sum { lands: @lands + [land], heap: @heap }
}
