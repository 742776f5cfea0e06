// Runs the quick search on several cores. Every worker searches from the start, and they keep out
// of each other's way.
import /src/rules { Capacity }
import /src/table { Limit }
import /src/values { Values }
import ./cells
import ./guesses { Guide }
import ./lore { Lore }
import ./worker { Start, Worker, is_answer, team_size }

// `effort` is the length of the first rounds, which get longer as the search grows. Shorter rounds
// lose more time in waiting for the last worker, and longer ones in doing what another has done.
// `hash_mask` has the bits of a land's hash that are kept. Tests keep few, so that lands collide.
pub type Team {
  pub readonly lore: Box<Lore>,
  new_dot: Capacity,
  effort: Size,
  hash_mask: u32,
  guide: Guide = :size,
  workers: List<Worker> = [],
}

// Whether these values meet every premise that the search has relied on so far.
pub spec fn Team.accepts(self, values: Values) -> Bool {
  every worker in @workers { worker.accepts(values) }
}

// A team that has failed may not be sound, and can't be asked again.
pub spec fn Team.is_sound(self) -> Bool {
  every values: Values {
    if @accepts(values) {
      @lore.facts.agrees_with(values) and every worker in @workers { worker.is_right(values) }
    }
  }
}

pub fn Team.new(
  new_dot: Capacity,
  table_limit: Limit,
  effort: Size = 5000,
  hash_mask: u32 = 0xffff_ffff,
) -> Team {
  require effort > 0
  claim result.is_sound()

  Team { lore: Box.of(Lore.new(table_limit)), new_dot, effort, hash_mask }
}

pub fn Team.visits(self) -> Size { @workers.sum(worker => worker.visits) }

// Returns the index of a position that the player to move loses, or none if they're all won.
pub fn Team.find_lost(edit self, starts: [Start]) -> Size? {
  proved require @is_sound()
  claim if succeeds { @is_sound() }

  // The answer is right, whatever the hashes and guesses were and whatever the table forgot.
  claim every values: Values {
    if succeeds and @accepts(values) { is_answer(result, starts, values) }
  }

  // The later questions are about the same game.
  if @workers.is_empty() { @guide = guesses.guide_for(@new_dot, most_free(starts)) }

  // One worker has the first round to itself, since that's enough for a small game. Without the
  // network it has them all, since the others would mostly waste their time.
  var busy = 0
  loop {
    invariant @is_sound() and 0 <= busy <= @workers.size

    begun = replace(edit busy, if busy == 0 or @guide == :size { 1 } else { team_size })
    while @workers.size < busy {
      invariant @is_sound() and begun <= @workers.size

      @workers.push(Worker.new(@workers.size, @new_dot, @guide, @lore.facts.limit, @hash_mask))
    }

    effort = min(@effort + 2 * @visits(), 8 * @effort)
    work_side_by_side(edit @workers[..busy], begun, starts, @lore, effort)
    @lore.claims.fill(0)
    for number in 0..busy {
      invariant @is_sound() and busy <= @workers.size

      @workers[number].report(edit @lore)
    }

    for worker in @workers[..busy] {
      if worker.answer is some(answer) { return answer.lost_start }
    }
  }
}

// The first few workers have begun on these starts already.
fn work_side_by_side(
  edit workers: [Worker],
  begun: Int,
  starts: [Start],
  lore: Lore,
  effort: Size,
) {
  proved require every number, worker in workers { number >= begun or worker.starts == starts }
  claim if succeeds {
    every number, worker in workers {
      worker.starts == starts and worker.follows((old workers)[number], lore)
    }
  }

  workers.parallel_each((number, edit worker) => {
    worker.take_turn(starts, number < begun, lore, effort)
  })

  if workers.any(worker => worker.has_given_up) { fail cells.TooLarge {} }
}

fn most_free(starts: [Start]) -> u8 {
  var most: u8 = 0
  for start in starts {
    for cell in start.lands.flatten() { most = max(most, cells.free_of(cell)) }
  }

  most
}
