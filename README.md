# Sewing line balance chart

`linebalance` tells you whether a sewing line can finish an order by its shipping date. It stacks each station's work against the pace (the seconds available per garment), searches for moves and swaps that lower the tallest stack, adds workers if you allow it, and draws both arrangements in one SVG.

    stet build -o tmp/linebalance
    tmp/linebalance examples/polo.csv --stations examples/polo-stations.csv \
      --quantity 6000 --start 2027-01-11 --ship 2027-01-23 --efficiency 85 -o tmp/polo.svg

Without `-o`, the chart is printed. A summary goes to standard error:

    6,000 garments from 2027-01-11 to ship on 2027-01-23: 12 working days of 8 h at 85% efficiency allow 48.96 s each.
    Present line: Late. Station 10 is slowest at 61.5 s. The order is finished on 2027-01-28, 1,224 garments short at shipping.
    Proposed line: On time. Station 5 is slowest at 46 s. The order is finished on 2027-01-23.
    Move Box placket end (#5, 22 s) from station 2 to station 3.
    …

The calendar is set by `--hours` (8 a day), `--efficiency` (100%), `--days-off` (`sun`, or such as `fri,sat` or `none`) and `--holiday DATE`, which can be repeated. The exit code is 0 for a chart, even of a late order, 2 for bad input, and 3 if the chart couldn't be written.

## Extra workers
A station's workers take garments in turn, each doing all its operations, so its *time* is its seconds divided by its workers. Its bar is that tall, while each label keeps the operation's full seconds. Times and the pace are shown rounded down to a hundredth, but compared exactly.

`--extra-workers N` (0 to 99) lets the proposal add up to N workers to existing stations. If the order can be on time, it prefers the fewest added workers, then the fastest line, then the fewest moves. Otherwise speed comes first. Once N is enough for an on-time proposal, a larger N gets the same one.

    tmp/linebalance examples/shirt.csv --quantity 7000 --start 2027-01-11 --ship 2027-01-30 \
      --efficiency 75 --extra-workers 6 -o tmp/shirt.svg

The advice then begins:

    Add 1 worker to station 9, making 2. Machines for each: snls.
    Add 1 worker to station 22, making 2. Machines for each: snls.

Whenever the proposed line is late, the advice ends with the workers that each station still lacks.

## Placing an operation
`--place ID=STATION` puts the operation with that id at that station in the proposed line, which may be its present one. It can be repeated. If the id has an `=` in it, the last `=` is the separator.

    tmp/linebalance examples/shirt.csv --quantity 7000 --start 2027-01-11 --ship 2027-01-30 \
      --efficiency 75 --extra-workers 6 --place 20=14 -o tmp/shirt.svg

The other operations are balanced around the placed ones, and follow them where the required order calls for it. A placed operation that changes station is listed and highlighted like any other move.

These are bad input, and the message quotes the values:
- A value that isn't in that form, an unknown id or station, or an id that's placed twice.
- A station without the operation's machine, or placements that no arrangement can keep in the required order.
- Placements with which no proposal is found that's as fast as the present line, even if the order would be on time. `--extra-workers` may make up for them, also at a station that would be on time without one.

## Input
The operations are a CSV file with these columns, in any order. Other columns are ignored.

| Column | Holds |
|-|-|
| `id` | one word, by which other rows name this operation |
| `operation` | its name |
| `seconds` | its time per garment, with up to two decimals |
| `machine` | the machine that it needs, or nothing for handwork |
| `after` | the ids that it depends on, separated by spaces |
| `station` | its present station's number. Garments pass from lower numbers to higher |

Each station is taken to have just the machines that it uses now. To add spare machines or idle stations, give `--stations` a CSV file that lists every `station` with all its `machines`, separated by semicolons. It may also have a `workers` column, from 1 to 99. Where that's blank or absent, a station has one worker.

Machine names ignore case, and I, İ, ı and i count as one letter. A machine is shown as the operations file first spells it, or else the stations file, in lower case, with I and İ as i.

## Limits
- A line of up to ten operations and ten stations gets the best proposal there is, with any placements and extra workers. So do many longer lines with few branches, such as the polo. Other lines may miss it: the search can overlook a faster line or one with fewer added workers, call its proposal "Late" when another would be on time, or refuse placements that could be kept.
- The shipping date is a sewing day. If the goods leave in the morning, give the day before.
- A present line that breaks the required order is refused, and the message names the two operations.
- The time to fill the line isn't counted. An empty line needs up to one garment's total seconds more, so an order that's only just on time may be a few minutes late.
- The widths of text are measured for Latin, Greek, Cyrillic and emoji. In other scripts they're estimates, and wide letters may run out of a label.

## How sure it is
The proofs say that a proposal keeps the rules and that its figures are right. They don't say that it's the best one, which is only tested.

**Proved,** from the files' rows and cells to the figures and the layout, before those are put into sentences and drawn:
- *Reading.* Each row is one operation, with its own id, name, seconds, machine and station and every id that its `after` cell lists, and there are no other operations. With `--stations`, a station has just the machines and workers that are listed for it. Without, it has no machine that it doesn't use.
- *The proposal.* It has the same operations as the present line, each at exactly one station, and the same total seconds. No operation is ahead of one that it depends on, or at a station without its machine. Each station's seconds are the sum of its operations'. The proposed line is no slower than the present one.
- *The search's last stage.* It keeps making any one move or swap that speeds the line up, and can't go on for ever. No such move or swap of operations that you haven't placed is left in the proposal.
- *The placements.* Each placed operation is at the station that you named in the proposed line. No other operation is held, and the present line isn't changed. If you're told that the required order leaves no station for an operation, no arrangement keeps your placements. The search never refuses placements that all name their operations' present stations.
- *The added workers.* No more are added than were allowed, and no station loses one. If any one of them were left out and the moves stayed the same, the proposed line would be slower than it is, and either late or slower than the present line.
- *The allowance.* If one `--extra-workers` gets an on-time proposal, a larger one isn't refused, and gets the same proposal.
- *The verdict.* An arrangement is called "On time" exactly when each of its stations' work on the order fits in its workers' sewing hours from the start to the shipping date, less days off and holidays.
- *The figures beside it.* The slowest station, the finish date and the shortfall are that arrangement's own. The date is the first by which its slowest station has sewn the whole order. It's on or before the shipping date, and there's no shortfall, exactly when the verdict is "On time".
- *The advice.* The listed additions and moves, made on the present line, give exactly the proposed one, and none is listed twice. When it says that no arrangement can keep the pace, none can, wherever the extra workers go. When it says that the work needs at least so many workers, fewer couldn't keep the pace. Just the late stations are said to need more workers, each the fewest that would do without further moves.
- *The layout.* Each bar is given one block for each of its station's operations and no other, and just those that move are marked. A bar's side labels are given places that don't overlap, are tall enough for their text, and are within the plot's height.

**Checked on every run.** Some of those rules hold because the command checks its own work, and would stop without a chart if a check failed. It checks that:
- Each operation is stacked above those that it depends on.
- Steps that move many operations at once, such as carrying out your placements, keep to the order, the machines, the placements and the number of extra workers.
- Neither your placements nor the search of every arrangement has made the proposal slower than the present line.

**Only tested:**
- Splitting the files into cells, finding each column by its heading, which characters separate a list, and that valid files are accepted. Generated lines are written with shuffled rows and columns, and have to read back the same.
- Which names are the same machine, and how it's spelled. The proofs of reading take that as given.
- That the order of the rows doesn't change the proposal. Generated lines of 6 to 70 operations get the same one from two shuffles.
- Reading the options, handing them and the files to the proved parts, and wording the sentences, with the machines that they list for an added worker. For generated files and calendars, the whole command is compared with a model that sews a day at a time.
- The picture. Tests read the SVG back and check that each operation is drawn once, to scale and at its station, that each label is in its own block or joined to it by a line, that each bar has its own caption and a total that the pace line keeps clear of, that all text is inside the picture and clear of other text, and that no right-to-left name turns the figures after it around.
- The width of text, which is an estimate. It's tested against the characters of Liberation Sans, which has Helvetica's widths, and against emoji. In other scripts or fonts, a label may be wider than its place.
- That a station has one worker when there's no `--stations`.
- That the search's last stage overlooks no move or swap by wrongly taking it to break the order, the machines or a placement.
- That a bad `--place` is refused with its own reason, and that a good one is accepted.
- That a short line gets the best proposal, and that its placements are refused just when there's none. Generated lines of up to ten operations, with placements and extra workers, are compared with all their arrangements and all ways to add the workers. Those have up to ten stations, but fewer as the operations grow, so ten operations at ten stations are tested on lines whose best is known.
- How good a longer line's proposal is. The search that such lines get finds the best on 330 short ones, and the fastest on 24 lines of 48 operations in which each depends on the one before.
- That the chart never replaces an input file.

A line of 100 operations takes about a second, and one of 1,000 about ten. If workers have to be added, 100 operations take about five seconds, or up to twenty if each one's `after` lists most of the earlier ones, and 1,000 take a few minutes.
