// Trains the network that steers the search. This doesn't reproduce the supplied weights, so read
// the warning in SEARCHES.md before you replace them.
import cli
import io
import parallel
import random
import /src/quick/network
import ./learning { Moments, Row, Student }
import ./lessons { Lesson, Teacher }

// Trains the search's network by self-play, and saves its weights as FILE.
data CommandLine {
  file: cli.File,
  from: cli.File?,      // carry on from these weights
  steps: Steps = 1000,  // the number of steps of descent
  rate: F64 = 0.002,    // the learning rate, which falls to 0 over the second half
  max_free: u8 = 80,    // the most free connections that a game starts with
  seed: u32 = 1,
}

type Steps = Int where it >= 1

CommandLine is cli.Cli { file as "FILE" }

// In each step, each class plays until it has judged `effort` options, and then studies a batch of
// its latest lessons. The result doesn't depend on the number of cores.
const class_count = 4
const effort = 3000
const batch_size = 512
const lessons_kept = 200_000
const steps_per_report = 5000

// `agreed` counts the new lessons whose likeliest value the network already gave.
data Class {
  teacher: Teacher,
  student: Student,
  rng: random.Rng,
  lessons: List<Lesson> = [],
  taught: Size = 0,
  agreed: Size = 0,
}

fn Class.meet(edit self, rows: [Row], weights: [u8], max_free: Int) {
  for lesson in take @teacher.teach(weights, max_free, effort) {
    outputs = @student.outputs(rows, lesson)
    @agreed += Int(likeliest(outputs) == likeliest(lesson.targets))
    if @lessons.size < lessons_kept {
      @lessons.push(lesson)
    } else {
      @lessons[@taught % lessons_kept] = lesson
    }

    @taught += 1
  }

  @student.gradient.fill([0.0; network.width])
  for _ in 0..min(batch_size, @lessons.size) {
    @student.study(rows, @lessons[@rng.below(@lessons.size)])
  }
}

fn likeliest(scores: [F32]) -> Int? { scores[..network.value_classes].find_max_by(score => score) }

fn main() -> u8 {
  given = cli.read<CommandLine>("train") catch e { return cli.report(e) }
  var rows = learning.random_rows(given.seed)
  var moments = List.filled(network.row_count, Moments {})
  if given.from is some(from) {
    saved = io.read(from.path())
    if saved.size != network.row_count * network.width {
      return io.report(2, "train: those weights are for a network of another size")
    }

    rows = learning.from_bytes(saved)
  }

  var classes = List.filled_by(class_count, index => {
    seed = u64(given.seed) * class_count + u64(index)
    Class { teacher: Teacher.new(seed), student: Student.new(), rng: random.new(~seed) }
  })

  // The rows jitter with each step, so it's their running average that teaches and is saved.
  var averages = copy rows
  var weights = learning.to_bytes(rows), reported = (0, 0)
  for step in 1..=given.steps {
    // A new network starts on small games, since it learns from the end backward.
    max_free = min(Int(given.max_free), if given.from is none { 12 + step / 150 } else { 255 })
    classes.parallel_each((_, edit class) => class.meet(rows, weights, max_free))

    left = F64(given.steps - step) / F64(given.steps)
    rate = F32(given.rate * min(F64(step) / 300.0, 1.0) * min(2.0 * left, 1.0))
    parallel.each_index(network.row_count, index => {
      var gradient: Row = [0.0; network.width]
      for class in classes {
        learning.add_row(edit gradient, class.student.gradient[index])
      }

      learning.descend(edit rows[index], edit moments[index], gradient, rate)
      learning.follow(edit averages[index], rows[index])
    })

    if step % 20 == 0 or step == given.steps { weights = learning.to_bytes(averages) }
    if step % steps_per_report == 0 or step == given.steps {
      totals = (classes.sum(class => class.taught), classes.sum(class => class.agreed))
      share = 100.0 * F64(totals.1 - reported.1) / F64(totals.0 - reported.0)
      Log.line("step {step}: {totals.0} lessons, and {share.to_fixed(2)}% of the latest were known")
      io.save(given.file.path(), weights)
      reported = totals
    }
  }

  0
}
