# Reviews

## 2027-01-09, at 6087972
One bug, which costs time. No wrong winner, value, move or board was found.

### Bug: one dot of capacity 64 takes over two minutes
- **Input:** `curves 64`
- **Right answer:** `Player 1 is to move, and wins.` and `Winning move: 1-1`, in a second or two. `1-1` is the only first move, and `curves 64 -p 1-1` solves the rest of the game in 0.15 s. `curves 63` takes 0.14 s. README.md says that past capacity 63 the search is "about ten times slower for each position".
- **What it did:** it gave that answer after 135 s, on an idle machine. `--stats` counts 2,033 positions, against 2,502 after `-p 1-1`, so each took about 1,000 times as long.
- Other games of one large dot are slow in the same way. These were timed beside other runs:

| Input | Time | Positions searched |
|-|-|-|
| `65` | 133 s | 1,628 |
| `70` | 319 s | 2,623 |
| `50 --misere` | 32 s | 1,369 |
| `1000 --new-dot 2`, which always lasts 500 moves | 96 s | 500 |

### Known gaps, for the owner to decide
- **A large game can use up the machine's memory, with no warning.** NOTES.md allows that. Dots of capacities 1 to 25 with `--table 1` reached 3 GB in 19 s, and `100000000x3` in 4 s, and both were stopped there by hand. `4294967295x3` ends at once with a stack trace and exit code 102, which README.md doesn't list. Should such games be refused?
- **`--short` sometimes keeps place numbers,** which is the open question in NOTES.md. Its example holds: after `3 4 -p 2-2/1`, `2.2-2.2` wins and `2-2` loses. So doing just what the ticket says would give losing advice.

### What was tried
- **A separate solver and board,** written for this review, agreed on 3,400 random positions of up to 18 free connections. They had capacities from 0 to 12, either `--new-dot` and either ending. That covered the printed board, the winner, `--value`, each move from `--all` and `--short`, and choosing or refusing bare dots. On 1,900 of them, `--all` was also checked for a missing or repeated win.
- **1,400 larger boards,** from up to 25 random dots or up to nine copies of one drawing. Values were compared with those one move on, and with the dots renumbered and `--table 1`. Advised moves were played. The separate solver could check 876, and 185 were left unfinished after 3 s.
- **`Packed`,** on 114,000 positions with `--misere`, against a separate test of whether two simplified positions are the same. The 8,946 different ones had one string each, and none shared. Two tries at NOTES.md's Thue-Morse boundary didn't give a second string.
- **Edges:** bad and huge numbers, malformed moves, no dots, a million dead dots, 62 to 65 dots, `--table` at and past its limits, a full or closed output, and one to four cores. Refusing a bare move took 0.4 s with 300 places, and 18 s with 1,000 on a busy machine.
- README.md's four examples and the 16 given cases run as shown.
