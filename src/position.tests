import ./board { Move }
import ./convert
import ./samples { board_of }

test "a position has its board's regions and free connections" {
  var board = board_of([4, 4, 4])
  board.play(Move { from: 0, to: 0, left: [2] })
  expect Position.of_board(board) == convert.parse("ad.b|c.da", "2441")
}

test "the last regions can be taken off" {
  var position = convert.parse("ad.b|c.da|c", "2441")
  position.keep_regions(1)
  expect position == convert.parse("ad.b", "2441")
}

test "a position is tidy if it has no empty part and no dead dot" {
  expect convert.parse("ab.c|a", "123").is_tidy()
  expect not each(Position {}, convert.parse("ab..c", "123"), convert.parse("ab", "10")).is_tidy()
}
