# Notes

## Open questions about the spec
- **What's the capacity of the dot that's added on a curve?** The spec doesn't say. It's 3, as in Sprouts, unless `--new-dot` says otherwise. It's the only starting rule that can make play endless.
- **Who wins?** The player who draws the last curve. Sprague-Grundy values don't add up by XOR under the opposite rule.
- **Are endless rules refused when the chosen dots allow no first move?** Yes. New dots of capacity 4 or more are refused whatever the starting dots are.
- **How small is a small table?** 64 MiB at most, unless `--table` says otherwise. A full table forgets positions, which costs time and never changes who wins.
- **Should anything but the table have a memory limit?** Nothing else has one. The search also holds every move of each position on its line of play, and those double with each boundary of a region that's unlike the rest: dots of capacities 1 to 18 take 150 MB, and a few more would fill most machines. The board takes about 140 bytes for each dot, so a count in the hundreds of millions would too. The alternative is to stop with a message at some limit, which would refuse games that a large machine could solve.
- **Does `Packed` have to be the same for every drawing, even of a huge position?** Rule 6 fails where two of its hashes collide, and that can be arranged: one boundary of 6,144 places whose capacities follow the Thue-Morse sequence gets a string that depends on where it starts. No winner changes. A stronger hash would stop that, but would change most positions' strings.
- **Which move is reported when several win?** Whichever the search proves first. So tuning the search can change it, as it did for `14x3 -p 1-2`. The list from `--all` doesn't depend on the search.

## Rules that must always hold
1. No dot ever has more curve ends than its capacity.
2. Every move joins two places on the boundary of one region, so curves never cross.
3. Simplifying a position never changes who wins.
4. Rules that could let play go on forever are refused, and every game that's accepted ends.
5. The winner that's reported does win, and so does each move that's reported as winning.
6. `Packed` gives a position the same short string however it was drawn, but for the collisions above. Under the same `--new-dot`, different games never share a string, there or in the table.
7. The position table never grows past its limit.
8. Hashes and the network's guesses only steer the search. An answer rests on whole strings alone.
9. The same command gives the same output, on any number of cores.

## Other rules
- A capacity or a count is a whole number below 2^32. Zero is allowed: a dot of capacity 0 is dead, and a game with no move is lost by the player to move.
- The page is treated as a sphere, which gives the same game, so no region is marked as the outside.
- A place keeps its number as the game goes on. When a curve divides it, the half that a walk reaches first keeps the number.
- A dot with several places has to be named with the place's number, even if only one would make the move legal.
- Which winning move is reported can depend on the table's size. Dead boundaries are left on its right.
- `--stats` adds up what all the workers searched. If the plain search took over, it counts only that.
- `Packed` doesn't say what `--new-dot` is, so `3` has the same string under either rule, though its winner differs.
- Two equal lands cancel out, so `Packed` leaves both out. It says `nothing` if no land is left.
- `--table` takes from 1 to 4096 MiB, since the table's offsets have 32 bits.
