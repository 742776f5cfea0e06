// Makes training examples by self-play. Nothing is solved: a land's lesson is what follows from the
// network's own opinions of its options, so what's true of the smallest lands spreads upward.
import random
import /src/hashing { mix }
import /src/quick/cells { Cell, TooLarge }
import /src/quick/coloring { Coloring }
import /src/quick/features { Describer, Features }
import /src/quick/network
import /src/quick/opinions { Judge, Opinion }
import /src/quick/ordering { Orderer }
import /src/quick/splicing { Splicer }

// What the network's outputs should be: chances for the values, and logarithms for the costs. A
// cost counts as much as its item of `importance`.
pub data Lesson { features: Features, targets: [F32; 10], importance: [F32; 10] }

// An option, with its heap as part of the opinion. Its lands are a range of the teacher's.
data Choice { opinion: Opinion, heap: Size, first: Size, limit: Size }

data Land { start: Size, end: Size, hash: u32, opinion: Opinion = opinions.of_nothing }

// A game is given up at a land with more moves than this, since no search would get through it.
const max_moves = 1500

// It's often given up at a land whose proof looks dearer than this, for the same reason.
const hopeless_cost = 1e8

// The game that's being played is `land` beside `heap`. There's none if the land is empty.
pub type Teacher {
  rng: random.Rng,
  land: List<Cell> = [],
  heap: Size = 0,
  moves_played: Size = 0,
  splicer: Splicer,
  coloring: Coloring,
  orderer: Orderer,
  describer: Describer,
  judge: Judge,
  choices: List<Choice> = [],
  lands: List<Land> = [],
  cells: List<Cell> = [],
  seen: Set<u64> = Set(),
}

pub fn Teacher.new(seed: u64) -> Teacher {
  Teacher {
    rng: random.new(seed),
    splicer: Splicer.new(3),
    coloring: Coloring.new(),
    orderer: Orderer.new(),
    describer: Describer.new(),
    judge: Judge.new(),
  }
}

// Plays on until about `effort` options have been judged. Games start with at most `max_free` free
// connections.
pub fn Teacher.teach(edit self, weights: [u8], max_free: Int, effort: Int) -> List<Lesson> {
  @judge.forget()
  var lessons = List<Lesson>(), spent = 0
  while spent < effort {
    if @land.is_empty() { @start_game(max_free) }
    @list_choices(weights) catch TooLarge(_) { @choices.clear() }
    spent += @choices.size + 1
    if @choices.is_empty() {
      @land.clear()
      continue
    }

    // There are few different starts, and they'd crowd out the rest.
    truth = backed_up(@choices)
    if @moves_played > 1 or @rng.chance(0.25) {
      @describer.describe(@land)
      lessons.push(lesson_for(@describer.features, truth))
    }

    @play(is_lost: @rng.chance(F64(truth.chance_of(@heap))))
    if truth.loss_cost > hopeless_cost and @rng.chance(0.5) { @land.clear() }
  }

  lessons
}

// About half of the games are Sprouts. The rest have other capacities, which get hard sooner.
fn Teacher.start_game(edit self, max_free: Int) {
  (low, high, share_of_threes, scale) = match @rng.below(20) {
    0..=8 => (3, 3, 1.0, 1.0)
    9 | 10 => (2, 2, 0.0, 0.7)
    11 => (4, 4, 0.25, 0.55)
    12 | 13 => (2, 4, 0.0, 0.6)
    14 | 15 => (1, 7, 0.0, 0.5)
    16 | 17 => (1, 5, 0.6, 0.7)
    18 => (1, 3, 0.0, 0.6)
    else => (1, @rng.between(1, 14), 0.0, 0.35)
  }

  var free = F64(max_free) * scale * (0.35 + 0.65 * @rng.float()) + 2.0
  while free > 0.0 and @land.size < cells.max_dots {
    capacity = if @rng.chance(share_of_threes) { 3 } else { @rng.between(low, high) }
    @land.push(u16(@land.size | (capacity << 8)) | cells.ends_boundary)
    free -= F64(capacity)
  }

  @land[@land.size - 1] |= cells.ends_region
  (@heap, @moves_played) = (Int(@rng.chance(0.25)), 0)
}

fn Teacher.list_choices(edit self, weights: [u8]) {
  @orderer.put_in_order(edit @land)
  @choices.clear()
  @lands.clear()
  @cells.clear()
  @seen.clear()
  @splicer.each_outcome(@land, outcome => {
    if @choices.size == max_moves { fail TooLarge {} }
    first = @lands.size
    var signature = u64(outcome.heap)
    for index in 0..outcome.land_count {
      hash = @coloring.hash(outcome.land(index))
      signature +%= mix(u64(hash))
      if @lands[first..].find_where(land => land.hash == hash) is some(equal) {
        @lands.remove(first + equal)
        continue
      }

      start = @cells.size
      @cells.extend(outcome.land(index))
      @lands.push(Land { start, end: @cells.size, hash })
    }

    if not @seen.add(signature) { return @lands.truncate(first) }
    if @lands.size > first + 1 { @lands[first..].sort_by(land => land.end - land.start) }
    var sum = opinions.of_nothing
    for edit land in @lands[first..] {
      land.opinion = @judge.opinion(weights, @cells[land.start..land.end], land.hash)
      sum = sum.plus(land.opinion)
    }

    @choices.push(Choice { opinion: sum, heap: outcome.heap, first, limit: @lands.size })
  })
}

// What a winner would expect to pay for this option. A doubtful one may have to be given up.
fn Choice.risky_cost(self, heap: Size) -> F32 {
  chance = @opinion.chance_of(heap ^ @heap) + 0.0001
  (@opinion.loss_cost + if chance < 0.001 { 1.0 } else { 0.0 }) / (chance * chance)
}

// A value is the least that no option has.
fn backed_up(choices: [Choice]) -> Opinion {
  visit = F32(8 + choices.size) / 28.0
  var truth = opinions.of_nothing, has_all_below = F32(1)
  for value in 0..4 {
    var is_reached = F32(0), cheapest = F32(1e18)
    for choice in choices {
      is_reached = max(is_reached, choice.opinion.chance_of(value ^ choice.heap))
      cheapest = min(cheapest, choice.risky_cost(value))
    }

    truth.chances[value] = min(has_all_below, max(1.0 - is_reached, 0.0))
    truth.win_costs[value] = visit + cheapest
    has_all_below = min(has_all_below, is_reached)
  }

  // Without this sharpening, doubt would grow with every move from the end.
  truth.chances[4] = has_all_below
  for edit chance in truth.chances { chance = three_halves(chance) }
  total = truth.chances.sum()
  for edit chance in truth.chances { chance /= total }

  // The options' proofs overlap, so they cost less than their sum.
  var log_cost = F32(0)
  for value, chance in truth.chances {
    if chance < 0.001 { continue }
    var sum = choices.sum(choice => three_halves(choice.opinion.win_cost(value ^ choice.heap)))
    for smaller in 0..value { sum += three_halves(min(truth.win_costs[smaller], 1e12)) }
    log_cost += chance * (visit + sum.pow(2.0 / 3.0)).ln()
  }

  // Beside a heap that's above the value, one way to win is to lower the heap.
  truth.loss_cost = log_cost.exp()
  for value in 0..4 {
    factor: F32 = if truth.chances[..value].sum() > 0.5 { 1.0 } else { 8.0 }
    truth.win_costs[value] = min(truth.win_costs[value], visit + factor * truth.loss_cost)
  }

  truth
}

fn three_halves(x: F32) -> F32 { x * x.sqrt() }

fn lesson_for(features: Features, truth: Opinion) -> Lesson {
  var lesson = Lesson { features, targets: [0.0; 10], importance: [1.0; 10] }
  lesson.targets[4] = truth.chances[4]
  lesson.targets[network.loss_output] = truth.loss_cost.ln()
  for value in 0..4 {
    class = value ^ Int(features.parity)
    lesson.targets[class] = truth.chances[value]
    lesson.targets[network.win_outputs + class] = truth.win_costs[value].ln()
    lesson.importance[network.win_outputs + class] = (1.0 - truth.chances[value])
      * if value < 2 { 0.5 } else { 0.25 }
  }

  lesson
}

// Moves as a proof would: the winner picks a cheap win, and the loser tries anything, with a lean
// toward what's dear to refute. One move in five is at random.
fn Teacher.play(edit self, is_lost: Bool) {
  is_random = @rng.chance(0.2)
  var weights = List<F64>()
  for choice in @choices {
    weights.push(
      if is_random {
        1.0
      } else if is_lost {
        F64(choice.opinion.win_cost(@heap ^ choice.heap) + 0.01).sqrt()
      } else {
        F64(choice.risky_cost(@heap) + 1.0).powi(-2)
      }
    )
  }

  choice = @choices[@rng.weighted(weights) else panic("every weight is above 0")]
  lands = @lands[choice.first..choice.limit]
  @land.clear()
  if lands.is_empty() { return }

  // The game usually goes on in the largest land, and the others become their likeliest values.
  kept = if @rng.chance(0.75) { lands.size - 1 } else { @rng.below(lands.size) }
  @heap ^= choice.heap
  for index, land in lands {
    if index != kept {
      @heap ^= land.opinion.chances.find_max_by(chance => chance) else 0
    }
  }

  @heap %= 4
  @moves_played += 1

  // Small lands are soon learned, so many games stop before the end.
  if lands[kept].end - lands[kept].start >= 12 or @rng.chance(0.6) {
    @land.extend(@cells[lands[kept].start..lands[kept].end])
  }
}
