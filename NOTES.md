# Notes

## Rules that must always hold
1. No dot ever has more curve ends than its capacity.
2. Every move joins two places on the boundary of one region, so curves never cross.
3. Simplifying a position never changes who wins, with or without `--misere`.
4. Rules that could let play go on forever are refused, and every game that's accepted ends.
5. The winner that's reported does win, and so does each move that's reported as winning, as `--play` reads it. With `--misere`, that's when the last curve loses, and no simplifying, splitting or forgetting changes it.
6. `Packed` gives a position the same short string however it was drawn, but for the collision below. Under the same `--new-dot`, different games never share a string, there or in the table.
7. The position table never grows past its limit. All that a misère search remembers about solved positions is in that table, and so counts toward `--table` and `--stats`.
8. Hashes and the network's guesses only steer the search. An answer rests on whole strings alone.
9. The same command gives the same output, on any number of cores.
10. Misère play costs other games nothing: without `--misere`, it changes no output and slows no search.
11. A bare dot in `--play` is never refused when some choice of its places makes the move legal.

## Other rules
- New dots have a capacity of 3, or of 2 if `--new-dot` says so. More is always refused, even if the starting dots allow no first move.
- The last curve wins, unless `--misere` is given. Then it loses, and a player whose turn comes with no move left has won.
- The table has 64 MiB by default. A full table forgets positions, which costs time and never changes who wins.
- A game of more than 1,000,000 starting dots is refused at once, with the reason `a game can start with at most 1,000,000 dots`. Dots that can't be read and a bad `--new-dot` are reported first, and a bad move after.
- Nothing but the table has a memory limit. Dots of capacities 1 to 18 take 150 MB for the moves along the line of play, and the board takes about 140 bytes for each dot.
- A hash collision may give a huge position a second `Packed` string, and that's accepted. One boundary of 6,144 places whose capacities follow the Thue-Morse sequence gets a string that depends on where it starts. No winner changes.
- For a board that's made of 30 copies of a small drawing, the `Packed` line comes within a second, however long the winner then takes.
- Any one winning move may be named, so the table's size or tuning the search can change it. The list from `--all` doesn't depend on the search.
- A capacity or a count is a whole number below 2^32. Zero is allowed: a dot of capacity 0 is dead, and a game with no move is lost by the player to move, or with `--misere` won.
- The page is treated as a sphere, which gives the same game, so no region is marked as the outside.
- A place keeps its number as the game goes on. When a curve divides it, the half that a walk reaches first keeps the number.
- If a bare dot has several places to choose from and none is legal, the reason is `no choice of places makes that move legal`. A move with nothing to choose is refused for its own reason. An unknown dot or place, or text that can't be read, is reported first, wherever it is in the move.
- `--short` writes a winning move by its dots alone whenever `--play` would read that as a move to the same `Packed` line, even by other places. Otherwise both ends are written as they are without `--short`, even if the bare move would happen to win too. No other line changes, not even that of `--stats`.
- Dead boundaries are left on a winning move's right.
- `--stats` adds up what all the workers searched. If the plain search took over, it counts only that.
- `Packed` doesn't say what `--new-dot` is, so `3` has the same string under either rule, though its winner differs.
- Two equal lands cancel out, so `Packed` leaves both out. It says `nothing` if no land is left. With `--misere` they don't cancel, so it lists a land as often as it occurs, and says `nothing` only when no move is left.
- With `--misere`, `The last curve loses.` comes before the winner. `--all` gives one winning move for each different `Packed` line that one leads to. If no move is left, `No move is left.` takes the place of the moves.
- With `--misere`, `--value` gives `Misere value: N`, of the whole position. N is 1 if no move is left, and otherwise the least whole number that isn't the misère value of a position one move away.
- With `--misere`, each start from `1x3` to `9x3` takes under ten seconds on four cores.
- `64`, `65`, `70`, `64 1 --all`, `50 --misere` and `1000 --new-dot 2` each take under ten seconds on four cores.
- `--table` takes from 1 to 4096 MiB, since the table's offsets have 32 bits.
