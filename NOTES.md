# Notes

## Rules that must always hold
1. No dot ever has more curve ends than its capacity.
2. Every move joins two places on the boundary of one region, so curves never cross.
3. Rules that could let play go on forever are refused, and every game that's accepted ends.
4. Simplifying a position, splitting it into lands or forgetting what's in the table never changes who wins, with or without `--misere`.
5. The winner that's reported does win, and so does each move that's reported as winning, as `--play` reads it.
6. `Packed` gives a position the same short string however it was drawn, except that a hash collision could give it a second. Under the same `--new-dot`, different games never share a string, there or in the table.
7. The position table never grows past its limit. All that a misère search remembers about solved positions is in that table, and so counts toward `--table` and `--stats`.
8. Hashes and the network's guesses only steer the search. An answer rests on whole strings alone.
9. The same command gives the same output, on any number of cores.
10. A bare dot in `--play` is never refused when some choice of its places makes the move legal.

## Other rules
- A `--new-dot` above 3 is refused even if the starting dots allow no first move.
- Dots that can't be read and a bad `--new-dot` are reported first. Next comes `a game can start with at most 1,000,000 dots`, which is said at once, and last a bad move.
- If a bare dot has several places to choose from and none is legal, the reason is `no choice of places makes that move legal`. A move with nothing to choose is refused for its own reason. An unknown dot or place, or text that can't be read, is reported first, wherever it is in the move.
- The page is treated as a sphere, which gives the same game, so no region is marked as the outside.
- A place keeps its number as the game goes on. When a curve divides it, the half that a walk reaches first keeps the number.
- `Packed` doesn't say what `--new-dot` is, so `3` has the same string under either rule, though its winner differs.
- Any one winning move may be named, so the table's size or tuning the search can change it. The list from `--all` doesn't depend on the search.
- Dead boundaries are left on a winning move's right.
- `--short` goes by the `Packed` line alone. It writes a move bare if that leads to the same line, even by other places, and otherwise writes both ends in full, even if the bare move would win too. It changes no other line, not even that of `--stats`.
- `--stats` adds up what all the workers searched. If the plain search took over, it counts only that.
- On four cores, each of these takes under ten seconds: `1x3` to `9x3` with `--misere`, `64`, `65`, `70`, `64 1 --all`, `50 --misere` and `1000 --new-dot 2`.
- For a board that's made of 30 copies of a small drawing, the `Packed` line comes within a second, however long the winner then takes.
