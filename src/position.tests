import ./board { Move }
import ./rules { Group, Rules }
import ./samples

test "a position has its board's regions and free connections" {
  var board = Board.new(Rules.new([Group { count: 3, capacity: 4 }], 3))
  board.play(Move { from: 0, to: 0, left: [2] })
  expect Position.of_board(board) == samples.parse("ad.b|c.da", "2441")
}

test "the last regions can be taken off" {
  var position = samples.parse("ad.b|c.da|c", "2441")
  position.keep_regions(1)
  expect position == samples.parse("ad.b", "2441")
}

test "a position is tidy if it has no empty part and no dead dot" {
  expect samples.parse("ab.c|a", "123").is_tidy()
  expect not each(Position {}, samples.parse("ab..c", "123"), samples.parse("ab", "10")).is_tidy()
}
