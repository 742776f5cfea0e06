# The searches

This page is for whoever works on the searches. README.md explains the game and its words, and says what's proved and what's only tested.

## How they work
Dead dots and regions are dropped, and the rest splits into independent *lands*, whose values combine by XOR. A proof-number search finds who wins, and keeps what it proves in a table, which forgets the cheapest half when it's full. Where a region has many boundaries that are alike, it only matters how many of them a curve encloses (src/branches.stet). There are two versions of the search, and src/solver.stet chooses between them.

**The quick search** (src/quick) holds a land as a 16-bit cell for each place.
- It simplifies further, by folding dead ends into the dots that lead to them (draft.stet).
- An option is first looked up by a hash (coloring.stet). Before the search relies on it, its lands are put in a canonical order (ordering.stet), packed into about five bits a place (strings.stet) and looked up by the whole string. A record takes about 27 bytes (facts.stet).
- A small neural network guesses each land's value and the work to prove it (network.stet). That only chooses what to try first. Where new dots have a capacity of 2, or a dot has more than 9 free connections, the search goes by a land's size instead, on one core.
- Four workers search in rounds, and merge their notes in between (team.stet), so the output is the same on any number of cores. Apart from the table, each holds about 0.2 MB of caches and notes, and the options along its line of play.

**The plain search** (src/search.stet) has no limits. It's about ten times slower for each position, and more than that with large capacities (see below). It takes over if the quick one meets a land with more than 63 dots or regions, more than 250 places, or a dot with more than 63 free connections.

**Canonical strings.** The plain search's simplifying and its strings (src/simplify.stet, src/canonical.stet and src/packing.stet) also make the `Packed` line, and decide which moves `--all` counts as different. A land's string is the least of those that its possible orders give (src/ties.stet). Copies of a drawing can leave too many orders to try, and then the land is put in order one piece at a time (src/pieces.stet). That took under 0.1 s for 30 copies of each drawing that was tried, but 28 s with a million more dots in their region. The `Packed` line tries more orders than the searches do before it turns to pieces, so their strings can't be compared (`Purpose` in src/canonical.stet).

## Timings
The time grows exponentially and unevenly, and there's no time limit. `--table` doesn't limit the options along the line of play, whose memory doubles with each boundary of a region that's unlike the rest. On four cores with AVX-512:

| Dots | Winner | Time | Table | All memory |
|-|-|-|-|-|
| 12x3 | second player | 0.02 s | 0.07 MB | 3 MB |
| 14x3 | second player | 0.1 s | 0.3 MB | 4 MB |
| 15x3 | first player | 0.2 s | 0.7 MB | 5 MB |
| 20x3 | second player | 0.4 s | 1.5 MB | 5 MB |
| 23x3 | first player | 0.1 s | 0.3 MB | 4 MB |
| 25x3 | second player | 1.4 s | 4.7 MB | 10 MB |
| 16x2 | second player | 0.08 s | 0.3 MB | 4 MB |
| 6x4 | first player | 0.03 s | 0.1 MB | 3 MB |

21x3, 24x3, 26x3 and 20x2 each take more than half a minute.

## Large capacities
A large dot fills the board with loops, and each loop adds both moves to try and work to each move. So the time for each position grows with the capacity, from 0.3 ms at 64 to nearly 2 ms at 160, and there are more positions too. Past 63, and with `--misere` at any capacity, it's all the plain search's work:

| Dots | Positions searched | Time |
|-|-|-|
| `63` | 2,800 | 0.1 s |
| `64` | 2,100 | 0.6 s |
| `70` | 3,200 | 1 s |
| `100` | 5,800 | 4 s |
| `160` | 38,000 | 67 s |
| `64 1 --all` | 5,400 | 1.2 s |
| `63 3` | 111,000 | 2.2 s |
| `64 3` | 265,000 | 4.5 minutes |
| `50 --misere` | 1,400 | 0.3 s |
| `100 --misere` | 10,000 | 6 s |
| `1000 --new-dot 2` | 500 | 0.1 s |
| `4000 --new-dot 2` | 2,000 | 7 s |

With `--new-dot 2`, doubling a lone dot's capacity takes eight times as long. Two large dots are far harder than one, in either search: `63 63` had no answer after 100 s.

## The misère search
In misère play, lands' values don't combine. So a position's lands are joined into one string (src/misere.stet), and the plain search solves that as if it were one land, on one core. Only the smallest lands are taken out: one that lasts exactly one move becomes a Nim heap of 1, and one that lasts exactly two is dropped. All that's remembered about solved positions is in the one table. With `--misere`, on the same four cores:

| Dots | Winner | Time | Table |
|-|-|-|-|
| 1x3 | first player | under 0.01 s | under 0.01 MB |
| 2x3, 3x3, 4x3 | second player | under 0.01 s | under 0.01 MB |
| 5x3 | first player | 0.01 s | 0.01 MB |
| 6x3 | first player | 0.02 s | 0.01 MB |
| 7x3 | second player | 0.07 s | 0.06 MB |
| 8x3 | second player | 0.3 s | 0.2 MB |
| 9x3 | second player | 1.1 s | 0.8 MB |
| 10x3 | first player | 7 s | 4.4 MB |
| 11x3 | first player | 22 s | 10 MB |
| 12x3 | first player | 12 minutes | full, at 67 MB |

`--all` and `--value` can take far longer where the player to move wins. With both, `9x3 -p 1-2` takes 100 s, and without them 1.5 s.

## Training the network
src/quick/weights.bin holds the network's weights, and no positions or answers. tools/train makes new ones by self-play from random starts, in about eight minutes:

    stet build tools/train/main.stet -o tmp/train
    tmp/train tmp/weights.bin --steps 40000

**That command doesn't reproduce the supplied weights, and with new ones some games can become hundreds of times slower.** With its weights, `15x3` went from 0.17 s to 1.8 s, and `25x3` from about 1 s to no answer in 400 s. No winner or value changes. So keep the supplied weights, unless src/quick/features.stet or the network's shape changes, when they have to be made again. Training five times as long didn't shorten the searches.

The weights are built into the program. To try new ones, put them in place and build a second program:

    cp tmp/weights.bin src/quick/weights.bin
    stet build -o tmp/curves-retrained

To go back, restore the supplied weights, which the next build then uses:

    git restore src/quick/weights.bin

Compare tmp/curves-retrained with tmp/curves on many games, such as those in the table under "Timings", before you keep any new weights.
