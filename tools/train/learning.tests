import /src/quick/features { Features }
import /src/quick/network { Network }

fn example() -> Lesson {
  Lesson {
    features: Features {
      rows: [1, 20, 30, 2, 40, 50, 3, 60, 70],
      ends: [3, 5, 7],
      links: [(0, 1), (1, 2)],
    },
    targets: [0.0, 1.0, 0.0, 0.0, 0.0, 3.0, 1.0, 0.0, 2.0, 2.0],
    importance: [1.0; 10],
  }
}

test "the search's network computes what this one does" {
  // A new network's outputs are too faint to compare, so its weights are doubled.
  var rows = random_rows(1)
  for edit row in rows {
    for edit weight in row { weight *= 2.0 }
  }

  bytes = to_bytes(rows)
  expect to_bytes(from_bytes(bytes)) == bytes

  var student = Student.new(), quick = Network.new()
  rough = quick.run(bytes, example().features)
  outputs = student.outputs(from_bytes(bytes), example())
  expect outputs.any(output => output.abs() > 1.0)
  for k, output in outputs { expect (rough[k] - output).abs() < 0.1 }
}

test "a lesson is learned" {
  var rows = random_rows(1), student = Student.new(), moments = List.filled(row_count, Moments {})
  for _ in 0..60 {
    student.gradient = zeros()
    student.study(rows, example())
    for index, edit row in rows {
      descend(edit row, edit moments[index], student.gradient[index], 0.001)
    }
  }

  expect errors_in(student.outputs(rows, example()), example()).all(error => error.abs() < 0.05)
}
