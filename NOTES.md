# Notes

## Open questions about the spec
- **What's the capacity of the dot that's added on a curve?** The spec doesn't say. It's 3, as in Sprouts, unless `--new-dot` says otherwise. It's the only starting rule that can make play endless.
- **Who wins?** The player who draws the last curve. Sprague-Grundy values don't add up by XOR under the opposite rule.
- **Are endless rules refused when the chosen dots allow no first move?** Yes. New dots of capacity 4 or more are refused whatever the starting dots are.
- **How small is a small table?** 64 MiB at most, unless `--table` says otherwise. A full table forgets positions, which costs time and never changes who wins.

## Rules that must always hold
1. No dot ever has more curve ends than its capacity.
2. Every move joins two places on the boundary of one region, so curves never cross.
3. Simplifying a position never changes who wins.
4. Rules that could let play go on forever are refused, and every game that's accepted ends.
5. The winner that's reported does win, and so does each move that's reported as winning.
6. A position packs into the same short string however it was drawn, and different games never share a string.
7. The position table never grows past its limit.
