// Puts the positions of misère play into a form that the plain search can solve.
//
// When the last curve loses, lands' values don't combine by XOR. But a position beside a Nim heap
// is still lost exactly when the heap is its misère value. So all its lands are joined into one
// string, and the search takes that for a single land.
//
// Two heaps of 1 change no winner, whatever lies beside them, so a heap of 1 can still be XORed
// into another. That does away with the smallest lands, which would multiply the positions.
import ./packing { Packer }
import ./position { Position }
import ./rules { Capacity }
import ./sums { Part, Sum, Sums }
import ./values { Values }

// Whether no sum has two lands, whose values the search would XOR.
pub spec fn are_joined(sums: Sums) -> Bool {
  every sum in sums.list { sum.limit - sum.first <= 1 }
}

// Returns a sum for each of these, whose value is 0 just if the player to move loses in misère
// play. No lands may have been canceled.
pub fn joined(sums: Sums, new_dot: Capacity) -> Sums {
  claim result.list.size == sums.list.size and result.is_in_order() and are_joined(result)

  // A player with no move has won, and one who can only take the last of a heap has lost.
  claim every i, sum in sums.list {
    if sum.first == sum.limit {
      every values: Values { (result.value(i, values) == 0) == (sum.heap == 1) }
    }
  }

  var wholes = Sums {}, whole = Position {}, packer = Packer.new()
  for done, sum in sums.list {
    invariant wholes.list.size == done and every i, made in wholes.list {
      if sums.list[i].first == sums.list[i].limit {
        made.first == made.limit and made.heap == sums.list[i].heap ^ 1
      }
    }

    whole.reset([])
    var heap = sum.heap, breadth = 0, free = 0
    for at, part in sums.parts[sum.first..sum.limit] {
      invariant at > 0 or (heap == sum.heap and free == 0)

      land = packing.unpack(sums.string(part))
      if as_heap(land, new_dot) is some(size) {
        heap ^= size
      } else {
        add_land(edit whole, land)
        (breadth, free) = (breadth + part.breadth, free + part.free)
      }
    }

    first = wholes.parts.size
    if free == 0 {
      // With no move left, the misère value is 1.
      heap ^= 1
    } else {
      packer.pack(whole)
      start = wholes.strings.size
      wholes.strings.extend(packer.packed())
      wholes.parts.push(Part { start, end: wholes.strings.size, breadth, free })
    }

    wholes.list.push(Sum { first, limit: wholes.parts.size, heap })
  }

  wholes
}

// Returns 1 for a small land that lasts one move however it's played, and 0 for one that lasts two.
fn as_heap(land: Position, new_dot: Capacity) -> Size? {
  // In misère play, no larger heap can be XORed into another.
  claim if result is some(size) { size <= 1 }

  match land.free.sum() {
    2 => 1
    3 if new_dot == 2 => 1
    3 if land.region_count() == 1 => 0
    else => none
  }
}

fn add_land(edit whole: Position, take land: Position) {
  for edit dot in land.places { dot += whole.free.size }
  whole.free.extend(land.free)
  for region in 0..land.region_count() { whole.add_region(land, region) }
}
