# Reviews

## 2027-01-09, at 6087972
One bug, which costs time. No wrong winner, value, move or board was found.

### Bug: one dot of capacity 64 takes over two minutes
- **Input:** `curves 64`
- **Right answer:** `Player 1 is to move, and wins.` and `Winning move: 1-1`, in a second or two. `1-1` is the only first move, and `curves 64 -p 1-1` solves the rest of the game in 0.15 s. `curves 63` takes 0.14 s. README.md says that past capacity 63 the search is "about ten times slower for each position".
- **What it did:** it gave that answer after 135 s, on an idle machine. `--stats` counts 2,033 positions, against 2,502 after `-p 1-1`, so each took about 1,000 times as long.
- Other games of one large dot are slow in the same way. These were timed beside other runs:

| Input | Time | Positions searched |
|-|-|-|
| `65` | 133 s | 1,628 |
| `70` | 319 s | 2,623 |
| `50 --misere` | 32 s | 1,369 |
| `1000 --new-dot 2`, which always lasts 500 moves | 96 s | 500 |

### Known gaps, for the owner to decide
- **A large game can use up the machine's memory, with no warning.** NOTES.md allows that. Dots of capacities 1 to 25 with `--table 1` reached 3 GB in 19 s, and `100000000x3` in 4 s, and both were stopped there by hand. `4294967295x3` ends at once with a stack trace and exit code 102, which README.md doesn't list. Should such games be refused?
- **`--short` sometimes keeps place numbers,** which is the open question in NOTES.md. Its example holds: after `3 4 -p 2-2/1`, `2.2-2.2` wins and `2-2` loses. So doing just what the ticket says would give losing advice.

### What was tried
- **A separate solver and board,** written for this review, agreed on 3,400 random positions of up to 18 free connections. They had capacities from 0 to 12, either `--new-dot` and either ending. That covered the printed board, the winner, `--value`, each move from `--all` and `--short`, and choosing or refusing bare dots. On 1,900 of them, `--all` was also checked for a missing or repeated win.
- **1,400 larger boards,** from up to 25 random dots or up to nine copies of one drawing. Values were compared with those one move on, and with the dots renumbered and `--table 1`. Advised moves were played. The separate solver could check 876, and 185 were left unfinished after 3 s.
- **`Packed`,** on 114,000 positions with `--misere`, against a separate test of whether two simplified positions are the same. The 8,946 different ones had one string each, and none shared. Two tries at NOTES.md's Thue-Morse boundary didn't give a second string.
- **Edges:** bad and huge numbers, malformed moves, no dots, a million dead dots, 62 to 65 dots, `--table` at and past its limits, a full or closed output, and one to four cores. Refusing a bare move took 0.4 s with 300 places, and 18 s with 1,000 on a busy machine.
- README.md's four examples and the 16 given cases run as shown.

## 2027-01-09, at ed3f1a0
A second review of the same code, so the bug above is still open. One more bug, which also costs time. No wrong winner, value or move was found.

### Bug: copies of one three-dot drawing take minutes to pack, before any search
The drawing is four moves of ordinary Sprouts: `2-3`, `1-2`, `1-3`, and then dot 1 to the first new dot. This writes the moves for K copies, in a game that starts with N dots:

    copies() {  # K N
      for j in $(seq 0 $(($1 - 1))); do
        a=$((3*j + 1)) b=$((3*j + 2)) c=$((3*j + 3))
        echo "-p $b-$c -p $a-$b -p $a-$c -p $a-$(($2 + 4*j + 1))"
      done
    }

- **Input:** `curves 51x3 $(copies 17 51)`
- **Right answer:** the `Packed` line at once, however long the winner then takes. It's the short canonical string that SPEC.md asks for, and it needs no search of the game. If each copy's last move is `$a-$b` instead, the line comes in under 0.1 s.
- **What it did:** it printed the board, and had no `Packed` line after 560 s, when it was stopped. The line took 0.05 s for 10 copies, 0.7 s for 12, 2.5 s for 14, and about 35 s for 15 or 16.
- **It also holds up a game that needs no search.** `curves 96x3 2 2x1 $(copies 32 99) -p 97-97/$(seq -s, 1 3 46),98 -p 228-98 --stats` has two equal lands of 16 copies, which cancel. It rightly said `Packed: nothing`, that player 2 wins and `Positions searched: 0`, but took 546 s. With `$a-$b` as above, the same answer takes 0.02 s.

These boards are large and made on purpose. On the random games below, `Packed` never took over 0.06 s.

### For the owner to decide
- **Retraining can cost far more than README.md says,** which is that "any one game's time can double or halve with new weights". Its command, `tmp/train FILE --steps 40000`, took 7 minutes. In a copy built with those weights, `25x3` was stopped after 400 s, against 1.2 s with the committed ones, and `15x3` took 2.9 s against 0.14 s. The other six games of README.md's table had the same winners, and took up to about three times as long as it lists. That command writes over src/quick/weights.bin, and doesn't give the committed weights back. Should README.md warn of that?

### What was tried
- **The quick search against the plain one,** on 718 random positions played down to at most 19 to 27 free connections, with `--all --value`, either `--new-dot`, and `--table` of 1 or 64. A large walled-off land of known value forced the plain search. The values agreed, up to 9, and so did the number of winning moves where new dots have a capacity of 3. Another 182 were left unfinished after 6 s.
- **183 whole random games** of 15 to 90 dots, a third of them with `--misere`, solved with `--short` from the end backward until a position took over 4 s. In 3,400 positions there was no panic or refused move, and no quick winner whose winning move took over 2 s.
- **Symmetric boards:** 3, 6 and 9 copies of the drawing above each kept one `Packed` line over 100 numberings and orders of play. One more try at NOTES.md's Thue-Morse boundary, as a star of 6,144 spokes in four rotations, gave no second string.
- **A full table:** with `--table 1`, `20x3`, `25x3` and misère `10x3` kept their winners, and took at most five times as long as README.md lists.
- **The trainer:** a missing or cut-short `--from`, the same file in and out, a link, a missing folder, extreme `--rate` and `--max-free`, and one core against four. Nothing went wrong.
- **The command line:** repeated options, options before and among the dots, `--play=MOVE`, and a dot or a boundary named twice after `/`.
