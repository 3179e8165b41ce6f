# Notes

## Rules that must always hold
A station's *time* is its seconds divided by its workers. Faster, slower and on time all go by that exact time.

1. The line that's charted is the one in my files. Every row's operation appears exactly once in each arrangement, with all that it depends on, and total seconds are unchanged.
2. No operation is put ahead of one that it depends on, or at a station without its machine.
3. Whenever I get a chart, each placed operation is at the station that I named in its proposed line.
4. The proposed line is never slower than the present one, and no one move or swap of operations that I haven't placed would make it faster.
5. Workers are added only as allowed and needed. No more are added than `--extra-workers` allows, no station loses one, and allowing more never turns an on-time proposal late or makes it hire more. Without any one added worker, the proposed line would turn late, or be slower than the present one, or be slower if it's late already.
6. A line of up to ten operations and ten stations gets the best proposal there is, and its placements are refused only if there's none.
7. The same input gives the same proposal, and the order of the rows never changes its slowest time, or how many workers and moves it has.
8. I'm never told that an order is on time when its slowest station needs more seconds than there are before shipping. A verdict, its finish date and its shortfall belong to the same arrangement, and never contradict each other.
9. The listed additions and moves, made on the present line, give exactly the proposed one.
10. I'm never told that no arrangement can keep the pace when one can, wherever the extra workers go.
11. I can read every block's label: a thin block is labeled at the side, and no label covers another.

## Other rules
- Machines stay where they are, and an operation is never split. An added worker brings no new kind of machine to a station.
- Added workers may take a station past 99. An idle station's workers count among the present ones.
- On a long line, if a small allowance is on time only by the search's luck, that proposal is passed over for a late one, since a larger allowance would then hire more.
- A swap is listed as two moves. The moves are meant to be made together.
- An operation may share a station with one that it depends on, and is then stacked above it.
- A time exactly at the pace is on time. If several stations are equally slow, the first is named.
- The workers that a late line still needs are counted in full, even if that's more than `--extra-workers` could allow.
- An added worker's machines are sorted without regard to accents, and with ı as i and ß as ss.
- A bar's total goes above the pace line if the line would cross it.
- A pace more than twice the tallest stack is drawn at the top of the plot, and marked as above the scale.
- A label also goes to the side when its name is too long for its block. A total or an axis number that's too long for its place is drawn smaller.
- Unseen signs in a name that would set the direction of a whole row of text are left out, and the figures after a right-to-left name read from left to right.
- Column headings ignore case, and ids don't.
- A file is refused for a column that's used and is there twice, a row with too few or too many cells, a circle in the required order, an unknown or repeated id, a timing of zero, `workers` that aren't blank or a whole number from 1 to 99, or a present station that `--stations` omits or leaves without the operation's machine.
- The options are refused for dates with no working day between them, an efficiency that isn't a whole percentage from 1 to 100, any option but `--holiday` and `--place` given twice, or an `--out` that is one of the inputs.
