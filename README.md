# Sewing line balance chart

`linebalance` tells a garment merchandiser whether a sewing line can finish an order by its shipping date. It stacks each station's work against the *pace*, which is the seconds available for each garment. It then looks for moves and swaps of operations that lower the tallest stack, adds workers if you allow it, and draws the present and the proposed line in one SVG chart.

## Charting a line
Build the command, and run it on the polo shirt in examples/:

    stet build -o tmp/linebalance
    tmp/linebalance examples/polo.csv --stations examples/polo-stations.csv \
      --quantity 6000 --start 2027-01-11 --ship 2027-01-23 --efficiency 85 -o tmp/polo.svg

That saves the chart as tmp/polo.svg. Without `-o`, the chart is printed. A summary goes to standard error, and begins like this:

    6,000 garments from 2027-01-11 to ship on 2027-01-23: 12 working days of 8 h at 85% efficiency allow 48.96 s each.
    Present line: Late. Station 10 is slowest at 61.5 s. The order is finished on 2027-01-28, 1,224 garments short at shipping.
    Proposed line: On time. Station 5 is slowest at 46 s. The order is finished on 2027-01-23.
    Move Box placket end (#5, 22 s) from station 2 to station 3.

The calendar is set by `--hours` (8 a day), `--efficiency` (100%), `--days-off` (`sun`, or such as `fri,sat` or `none`) and `--holiday DATE`, which can be repeated. The exit code is 0 for a chart, even of a late order, 2 for bad input, and 3 if the chart couldn't be written.

## The files
The operations are a CSV file with these columns, in any order. Other columns are ignored.

| Column | Holds |
|-|-|
| `id` | one word, by which other rows name this operation |
| `operation` | its name |
| `seconds` | its time per garment, with up to two decimals |
| `machine` | the machine that it needs, or nothing for handwork |
| `after` | the ids that it depends on, separated by spaces |
| `station` | its present station's number. Garments pass from lower numbers to higher |

Each station is taken to have one worker, and just the machines that it uses now. To add spare machines or idle stations, give `--stations` a CSV file that lists every `station` with all its `machines`, separated by semicolons. It may also have a `workers` column, from 1 to 99. Where that's blank or absent, a station has one worker.

A station's workers take garments in turn, each doing all its operations, so its *time* is its seconds divided by its workers. Its bar is that tall, while each label keeps the operation's full seconds. Times and the pace are shown rounded down to a hundredth, but compared exactly.

Machine names ignore case, and I, İ, ı and i count as one letter. A machine is shown as the operations file first spells it, or else the stations file, in lower case, with I and İ as i.

## Adding workers
`--extra-workers N` (0 to 99) lets the proposal add up to N workers to existing stations. If the order can be on time, it prefers the fewest added workers, then the fastest line, then the fewest moves. So a line that's already on time is still made faster by moves. If the order can't be on time, it prefers the fastest line, then the fewest added workers, then the fewest moves. Once N is enough for an on-time proposal, a larger N gets the same one.

    tmp/linebalance examples/shirt.csv --quantity 7000 --start 2027-01-11 --ship 2027-01-30 \
      --efficiency 75 --extra-workers 6 -o tmp/shirt.svg

The advice then begins:

    Add 1 worker to station 9, making 2. Machines for each: snls.
    Add 1 worker to station 22, making 2. Machines for each: snls.

Whenever the proposed line is late, the advice ends with the workers that each station still lacks.

## Placing an operation
`--place ID=STATION` puts the operation with that id at that station in the proposed line, which may be its present one. It can be repeated. If the id has an `=` in it, the last `=` is the separator.

    tmp/linebalance examples/shirt.csv --quantity 7000 --start 2027-01-11 --ship 2027-01-30 \
      --efficiency 75 --extra-workers 6 --place 20=14 -o tmp/shirt.svg

The other operations are balanced around the placed ones, and follow them where the required order calls for it. A placed operation that changes station is listed and highlighted like any other move.

A placement is bad input if it isn't in that form, names an unknown id or station, repeats an id, or names a station without the operation's machine. So are placements that no arrangement can keep in the required order, and those with which no proposal is found that's as fast as the present line, even if the order would be on time. The message quotes the values. `--extra-workers` may make up for a placement that slows the line, also at a station that would be on time without another worker.

## Limits
- A line of up to ten operations and ten stations gets the best proposal there is, with any placements and extra workers. So do many longer lines with few branches, such as the polo. Other lines may miss it: the search can overlook a faster line or one with fewer added workers, call its proposal "Late" when another would be on time, or refuse placements that could be kept.
- Workers are read only from the stations file's `workers` column. Under another heading, such as `worker`, or in the operations file, they're ignored without a warning, and each station has one.
- A misspelled machine counts as another machine, so `lock stitch` isn't `lockstitch`. A spare one that no operation needs gets no warning, and the proposal may be slower for it.
- The shipping date is a sewing day. If the goods leave in the morning, give the day before.
- A present line that breaks the required order is refused, and the message names the two operations.
- The time to fill the line isn't counted. An empty line needs up to one garment's total seconds more, so an order that's only just on time may be a few minutes late.
- The widths of text are measured for Latin, Greek, Cyrillic and emoji. In other scripts they're estimates, and wide letters may run out of a label.
- A line of 100 operations takes about a second, and one of 1,000 about ten. If workers have to be added, 100 operations take about five seconds, or up to twenty if each one's `after` lists most of the earlier ones, and 1,000 take a few minutes.

## How sure it is
**These are proved,** from the files' cells up to the figures and the layout:
- The line that's read has each row's operation once, with all that it depends on, and no others. Its stations have just the machines and workers that the stations file lists, or without that file, no machine that they don't use.
- The proposal has the same operations and total seconds, keeps to the required order, the machines and your placements, and is no slower than the present line. No one move or swap that keeps to those rules would make it faster. If you're told that the required order leaves no station for an operation, no arrangement keeps your placements.
- No more workers are added than you allow, no station loses one, and with the proposed moves, none that's added could be spared. Once an allowance gets an on-time proposal, a larger one gets the same.
- Each verdict, slowest station, finish date and shortfall is right for its own arrangement and your calendar.
- The listed additions and moves give exactly the proposed line. If you're told that no arrangement can keep the pace, none can, and the workers that a station is said to lack are the fewest that would do.
- Each bar is given one block for each of its operations, and just those that move are marked. Its side labels are given places that don't overlap.

Some of that holds because it's **checked on every run**, and the command would stop without a chart if a check failed. It checks that each operation is stacked above those that it depends on, and that steps which move many operations at once keep to the order, the machines, the placements and the allowance. It also checks that neither your placements nor the search of every arrangement has slowed the line.

**These are only tested:**
- Short lines get the best proposal there is, and their placements are refused only if there's none. The tests compare generated lines with all their arrangements, or for the largest, with a best that's known. The search for longer lines is tested on short lines and on long chains of operations.
- The order of the rows doesn't change the proposal, and no move or swap is wrongly ruled out.
- Valid files and options are accepted, split into the right cells and lists, and given their defaults, and bad ones are refused with their reasons. Machine names are matched, spelled and sorted as described.
- The sentences say what the figures do. The whole command is compared with a model that sews a day at a time.
- The SVG draws each operation once, to scale and at its station, and all its text can be read. The tests go by estimated widths, which are checked against Liberation Sans and emoji.
- The chart never replaces an input file.
