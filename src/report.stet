// Words each line of the answer.
import codec
import ./advice { Advice }
import ./rules { Ending }
import ./solver { Stats }

pub fn packed_line(lands: [List<u8>]) -> Text {
  if lands.is_empty() { return "Packed: nothing" }
  "Packed: {lands.map(land => codec.hex(land)).join(" + ")}"
}

pub const misere_line = "The last curve loses."

// Player 1 makes the first move of the game.
pub fn winner_line(moves_played: Size, is_lost: Bool) -> Text {
  mover = moves_played % 2 + 1
  if is_lost {
    "Player {mover} is to move, and player {3 - mover} wins."
  } else {
    "Player {mover} is to move, and wins."
  }
}

pub fn moves_line(advised: Advice) -> Text {
  match advised {
    :no_move_left => "No move is left."
    :one(move) => "Winning move: {move}"
    :all(moves) => "Winning moves: {moves.join(" ")}"
  }
}

pub fn value_line(value: Size, ending: Ending) -> Text {
  match ending {
    :normal => "Sprague-Grundy value: {value}"
    :misere => "Misere value: {value}"
  }
}

pub fn stats_line(stats: Stats) -> Text {
  table = "{stats.records.with_commas()} in {stats.bytes.with_commas()} bytes"
  "Positions searched: {stats.visits.with_commas()}. Table: {table}."
}
