# Notes

## Open questions
None.

## Rules that must always hold
A station's *time* is its seconds divided by its workers. Faster, slower and on time all go by that exact time.

1. Every operation appears exactly once in each arrangement, and total seconds are unchanged.
2. No operation is put ahead of one that it depends on.
3. No operation is put at a station without its machine.
4. The proposed line is never slower than the present one.
5. I'm never told that an order is on time when its slowest station needs more seconds than there are before shipping.
6. I can read every block's label: a thin block is labeled at the side, and no label covers another.
7. The line that's charted is the one in my files: every row once, with all that it depends on.
8. The listed additions and moves, made on the present line, give exactly the proposed one.
9. A verdict, its finish date and its shortfall belong to the same arrangement, and never contradict each other.
10. I'm never told that no arrangement can keep the pace when one can, wherever the extra workers go.
11. No one move or swap of operations that I haven't placed would make the proposed line faster.
12. No added worker is needless: without any one of them, the proposed line would turn late, or be slower than the present one, or be slower if it's late already.
13. No more workers are added than `--extra-workers` allows, and no station loses one.
14. Whenever I get a chart, each placed operation is at the station that I named in its proposed line.
15. The order of the rows never changes a proposal's slowest time, or how many workers and moves it has.
16. A line of up to ten operations and ten stations gets the best proposal there is, and its placements are refused only if there's none.
17. Allowing more workers never turns an on-time proposal late, or makes it hire more.

## Other rules
- Machines stay where they are, and an operation is never split. An added worker brings no new kind of machine to a station.
- Added workers may take a station past 99. An idle station's workers count among the present ones.
- Only proposals that are no slower than the present line count. If one is on time, the search prefers the fewest added workers, then the fastest line, then the fewest moves. Otherwise it prefers the fastest line, then the fewest added workers, then the fewest moves. So a line that's already on time gets no workers unless a placement calls for them, but is still made faster by moves. The same input gives the same proposal.
- Every allowance that's enough gets the same on-time proposal. On a long line, if a smaller one is on time only by the search's luck, it's passed over for a late one, to keep rule 17.
- A placed operation takes along those that have to come before or after it. Placements that can't be kept together with the rules above are bad input, and the message quotes them.
- A swap is listed as two moves. The moves are meant to be made together.
- An operation may share a station with one that it depends on, and is then stacked above it.
- The pace and stations' times are shown rounded down to a hundredth of a second, but compared exactly, so a late station may show the same figure as the pace. A time exactly at the pace is on time.
- The workers that a late line still needs are counted in full, even if that's more than `--extra-workers` could allow.
- An added worker's machines are sorted without regard to accents, and with ı as i and ß as ss.
- A bar's total goes above the pace line if the line would cross it.
- A pace more than twice the tallest stack is drawn at the top of the plot, and marked as above the scale.
- A label also goes to the side when its name is too long for its block. A total or an axis number that's too long for its place is drawn smaller.
- Unseen signs in a name that would set the direction of a whole row of text are left out, and the figures after a right-to-left name read from left to right.
- If several stations are equally slow, the first is named.
- Machine names and column headings ignore case. Ids don't.
- These are refused: a column that's used and is there twice, a row with too few or too many cells, a circle in the required order, an unknown or repeated id, a timing of zero, `workers` that aren't blank or a whole number from 1 to 99, a present station that `--stations` omits or leaves without the operation's machine, dates with no working day between them, any option but `--holiday` and `--place` given twice, and an `--out` that is one of the inputs.
- Efficiency is a whole percentage from 1 to 100.
