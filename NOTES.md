# Notes

## Open questions
- **Is the shipping date a sewing day?** It's taken to be one. If the goods leave in the morning, give the day before.
- **What if the present line already breaks the required order,** with bundles carried back to an earlier station? It's refused, and the message names the two operations, since it may as well be a typing mistake.
- **Should the time to fill the line count?** It doesn't. The pace is the usual one, working seconds divided by garments, which takes the line to be running already. An empty line needs up to one garment's total seconds more.

## Rules that must always hold
1. Every operation appears exactly once in each arrangement, and total seconds are unchanged.
2. No operation is put ahead of one that it depends on.
3. No operation is put at a station without its machine.
4. The proposed line is never slower than the present one.
5. I'm never told that an order is on time when its slowest station needs more seconds than there are before shipping.
6. I can read every block's label: a thin block is labeled at the side, and no label covers another.
