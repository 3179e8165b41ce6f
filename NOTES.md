# Notes

## Open questions
- **Is the shipping date a sewing day?** It's taken to be one. If the goods leave in the morning, give the day before.
- **What if the present line already breaks the required order,** with bundles carried back to an earlier station? It's refused, and the message names the two operations, since it may as well be a typing mistake.
- **Should the time to fill the line count?** It doesn't. The pace is the usual one, working seconds divided by garments, which takes the line to be running already. An empty line needs up to one garment's total seconds more. So the example's 6,386 polo shirts are "On time" with 4 s to spare, but would be 6 minutes late from an empty line.
- **Which scripts are names written in?** Widths are measured for Latin, Greek, Cyrillic and emoji. Other letters get 0.8 em, or 1.25 in Chinese, Japanese and Korean, and wide ones, as in Tamil or at the end of an Arabic word, may run out of a label. Giving them all more would break more words in two.

## Rules that must always hold
1. Every operation appears exactly once in each arrangement, and total seconds are unchanged.
2. No operation is put ahead of one that it depends on.
3. No operation is put at a station without its machine.
4. The proposed line is never slower than the present one.
5. I'm never told that an order is on time when its slowest station needs more seconds than there are before shipping.
6. I can read every block's label: a thin block is labeled at the side, and no label covers another.
7. The line that's charted is the one in my files: every row once, with all that it depends on.
8. The listed moves, made on the present line, give exactly the proposed one.
9. A verdict, its finish date and its shortfall belong to the same arrangement, and never contradict each other.
10. I'm never told that no arrangement can keep the pace when one can.
11. No one move or swap would make the proposed line faster.

## Other rules
- Each station has one worker. Machines stay where they are, and an operation is never split.
- The search lowers the tallest stack as far as it can, even if the order is already on time, and prefers fewer moves only between equally fast lines. If it can't lower it, nothing moves. The same input gives the same proposal.
- A swap is listed as two moves. The moves are meant to be made together.
- An operation may share a station with one that it depends on, and is then stacked above it.
- The pace is rounded down to a hundredth of a second. A stack exactly at the pace is on time.
- A pace more than twice the tallest stack is drawn at the top of the plot, and marked as above the scale.
- A label also goes to the side when its name is too long for its block. A total or an axis number that's too long for its place is drawn smaller.
- Unseen signs in a name that would set the direction of a whole row of text are left out, and the figures after a right-to-left name read from left to right.
- If several stations are equally slow, the first is named.
- Machine names and column headings ignore case, and machines are shown in lower case. Ids don't ignore it.
- These are refused: a column that's used and is there twice, a row with too few or too many cells, a circle in the required order, an unknown or repeated id, a timing of zero, a present station that `--stations` omits or leaves without the operation's machine, dates with no working day between them, any option but `--holiday` given twice, and an `--out` that is one of the inputs.
- Efficiency is a whole percentage from 1 to 100.
