// Runs the quick search on several cores. Every worker searches from the start, and they keep out
// of each other's way.
import /src/rules { Capacity }
import /src/table { Limit }
import ./cells
import ./guesses { Guide }
import ./lore { Lore }
import ./worker { Start, Worker, team_size }

// `effort` is the length of the first rounds, which get longer as the search grows. Shorter rounds
// lose more time in waiting for the last worker, and longer ones in doing what another has done.
// `hash_mask` has the bits of a land's hash that are kept. Tests keep few, so that lands collide.
pub type Team {
  pub readonly lore: Box<Lore>,
  new_dot: Capacity,
  effort: Size,
  hash_mask: u32,
  guide: Guide = :size,
  workers: List<Worker> = [],
}

pub fn Team.new(
  new_dot: Capacity,
  table_limit: Limit,
  effort: Size = 5000,
  hash_mask: u32 = 0xffff_ffff,
) -> Team {
  require effort > 0

  Team { lore: Box.of(Lore.new(table_limit)), new_dot, effort, hash_mask }
}

pub fn Team.visits(self) -> Size { @workers.sum(worker => worker.visits) }

// Returns the index of a position that the player to move loses, or none if they're all won.
pub fn Team.find_lost(edit self, starts: [Start]) -> Size? {
  // The later questions are about the same game.
  if @workers.is_empty() { @guide = guesses.guide_for(@new_dot, most_free(starts)) }

  // One worker has the first round to itself, since that's enough for a small game. Without the
  // network it has them all, since the others would mostly waste their time.
  var busy = 0
  loop {
    begun = replace(edit busy, if busy == 0 or @guide == :size { 1 } else { team_size })
    while @workers.size < busy {
      @workers.push(Worker.new(@workers.size, @new_dot, @guide, @lore.facts.limit, @hash_mask))
    }

    (lore, effort) = (@lore, min(@effort + 2 * @visits(), 8 * @effort))
    @workers[..busy].parallel_each((number, edit worker) => {
      if number >= begun { worker.begin(starts, lore) }
      worker.work(lore, effort)
    })

    @lore.claims.fill(0)
    for edit worker in @workers[..busy] { worker.report(edit @lore) }
    for worker in @workers[..busy] {
      if worker.answer is some(answer) { return answer.lost_start }
    }
  }
}

fn most_free(starts: [Start]) -> u8 {
  var most: u8 = 0
  for start in starts {
    for cell in start.lands.flatten() { most = max(most, cells.free_of(cell)) }
  }

  most
}
