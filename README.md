# Sewing line balance chart

`linebalance` tells you whether a sewing line can finish an order by its shipping date. It stacks each station's work against the pace (the seconds available per garment), searches for moves and swaps that lower the tallest stack, and draws both arrangements in one SVG.

    stet build -o tmp/linebalance
    tmp/linebalance examples/polo.csv --stations examples/polo-stations.csv \
      --quantity 6000 --start 2027-01-11 --ship 2027-01-23 --efficiency 85 -o tmp/polo.svg

Without `-o`, the chart is printed. A summary goes to standard error:

    6,000 garments from 2027-01-11 to ship on 2027-01-23: 12 working days of 8 h at 85% efficiency allow 48.96 s each.
    Present line: Late. Station 10 is slowest at 61.5 s. The order is finished on 2027-01-28, 1,224 garments short at shipping.
    Proposed line: On time. Station 5 is slowest at 46 s. The order is finished on 2027-01-23.
    Move Box placket end (#5, 22 s) from station 2 to station 3.
    …

The calendar is set by `--hours` (8 a day), `--efficiency` (100%), `--days-off` (`sun`, or such as `fri,sat` or `none`) and `--holiday DATE`, which can be repeated. The exit code is 0 for a chart, even of a late order, 2 for bad input, and 3 if the chart couldn't be written.

## Input
The operations are a CSV file with these columns, in any order. Other columns are ignored.

| Column | Holds |
|-|-|
| `id` | one word, by which other rows name this operation |
| `operation` | its name |
| `seconds` | its time per garment, with up to two decimals |
| `machine` | the machine that it needs, or nothing for handwork |
| `after` | the ids that it depends on, separated by spaces |
| `station` | its present station's number. Garments pass from lower numbers to higher |

Each station is taken to have just the machines that it uses now. To add spare machines or idle stations, give `--stations` a CSV file that lists every `station` with all its `machines`, separated by semicolons.

## How sure it is
**Proved,** for every line once it has been read:
- The proposed line has the same operations as the present one, each at exactly one station, and the same total seconds.
- No operation is ahead of one that it depends on, or at a station without its machine.
- Each station's seconds are the sum of its operations', and the proposed line's tallest stack is no taller than the present one's.
- A line is forecast to be on time exactly when its slowest station's work on the order fits in the working days' sewing hours. Counting those days is only tested.
- The places given to a station's side labels don't overlap, and are within the plot's height. That the text fits its place is only tested, against an estimate of the font's widths.

**Only tested:**
- Reading the files, the finish date, the sentences, and that the picture shows each operation once, to scale and at its station.
- How good the proposal is. On 100 small lines it equals the best of all arrangements, in speed and in number of moves. On a longer line, a faster arrangement may exist.

A line of 100 operations takes about a second, and one of 1,000 about ten.
