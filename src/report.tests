test moves_line {
  :no_move_left              => "No move is left."
  :one("1-2")                => "Winning move: 1-2"
  :all(["1-2"])              => "Winning moves: 1-2"
  :all(["1-2", "3.1-3.2/4"]) => "Winning moves: 1-2 3.1-3.2/4"
}

test packed_line {
  []                     => "Packed: nothing"
  [[0x37], [0xb5, 0x06]] => "Packed: 37 + b506"
}
