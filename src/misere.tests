import ./convert
import ./samples
import ./sums { Collector }

fn joined_alone(position: Position, new_dot: Int) -> Sums {
  var sums = Sums {}, collector = Collector.new(:misere, :search)
  collector.add(edit sums, position, 0)
  joined(sums, Capacity(new_dot))
}

// Gives the joined lands, if any are left, and the heap.
fn joined_text(shape: Str, free: Str, new_dot: Int) -> Text {
  sums = joined_alone(convert.parse(shape, free), new_dot)
  lands = sums.lands(0).map(land => convert.shape(packing.unpack(land)))
  (lands + ["*{sums.list[0].heap}"]).join(" + ")
}

test joined_text {
  // Lands are joined with the narrowest first, and equal ones don't cancel.
  "a.b|c", "224", 3   => "a|b.c + *0"
  "a|b", "44", 3      => "a|b + *0"

  // A land that lasts one move is a heap of 1, and one that lasts two is nothing.
  "a|bc", "411", 3    => "a + *1"
  "a|bc|d", "4112", 3 => "a + *0"
  "a|b", "43", 3      => "a + *0"
  "a|b", "43", 2      => "a + *1"

  // This one lasts one move or two.
  "abc|ab", "111", 3  => "ab|abc + *0"

  // With no land left, the heap is the misère value.
  "a", "1", 3         => "*1"
  "a", "2", 3         => "*0"
  "a", "3", 3         => "*1"
}

test "joining keeps the model's misère value, in every position of these games" {
  set_time_limit(120s)
  (dots, new_dot) = each(("333", 3), ("1234", 3), ("2334", 2))
  start = samples.game_of_digits(dots, new_dot)
  var known = start.all_values(is_misere: true)
  for game, value in copy known {
    sums = joined_alone(convert.of_game(game), new_dot)
    var total = Int(sums.list[0].heap)
    for land in sums.lands(0) {
      whole = packing.unpack(land)
      expect whole.is_tidy()
      total ^= convert.to_game(whole, new_dot).live_value(edit known, is_misere: true)
    }

    expect total == value
  }
}
