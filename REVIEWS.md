# Reviews

## 2027-01-09, at af65dcc

### What was tried
- Against two separate exact solvers: about 16,400 generated lines of 3 to 12 operations, and 850 runs on the example lines, with and without placements and extra workers. Four of the generated lines and seven of the example runs didn't get the best proposal.
- On the example lines: every single placement that keeps the order, one order with each of 0 to 8 extra workers, and placing an operation where the proposal already has it.
- Odd `--place` values and ids, odd, cut-off and doubled CSV files, the largest and smallest numbers, calendars, a pipe as input, a link or a full disk as output, and two charts in Chromium. No panic, lost data or wrong figure turned up.
- Lines of 100 operations took at most 4 s, and lines of 1,000 at most 37 s, with up to 99 extra workers.

Below, `CALENDAR` stands for `--start 2027-01-11 --ship 2027-01-30 --efficiency 75`.

### Bugs, worst first
README.md warned that a longer line may miss a better proposal. Bugs 1 and 2 are counted anyway, since they're on the project's own example, and the program itself gives the right answer to a stricter request.

**1. A placement that one added worker makes up for is refused as bad input.**

    linebalance examples/polo.csv --stations examples/polo-stations.csv CALENDAR \
      --quantity 5800 --extra-workers 1 --place 13=5

- *Right:* a chart, since the ticket has the line balanced around the placement, with the extra workers. That one move puts station 5 at 71 s, above the pace of 67.03 s, so a second worker there is needed, and the line is then no slower. Adding `--place 11=5`, which only holds an operation where it is, gets an on-time chart at 43 s with one added worker. That chart keeps every rule for the first command too.
- *Seen:* exit 2, no chart, and `no proposal was found that's as fast as the present line's 61.5 s`. It's the same with 6 or 99 extra workers.

**2. Allowing more workers makes it hire one that the order doesn't need.**

    linebalance examples/polo.csv CALENDAR --quantity 10300 --extra-workers 4

- *Right:* three added workers, since the fewest come first when the order can be on time. With `--extra-workers 3` it finds them: on time at 37 s, with one more at each of stations 7, 8 and 10.
- *Seen:* four added workers, at stations 2, 6, 7 and 10, and the same with 6 or 99 allowed. Likewise examples/shirt.csv at `--quantity 7800` is on time with four when 4 are allowed, and gets five when 5 or 6 are.

**3. A line of eight operations doesn't get the best proposal.** Run this file with `CALENDAR --quantity 5400 --extra-workers 2`:

    id,operation,seconds,machine,after,station
    1,Op 1,32,snls,,1
    2,Op 2,63,,1,1
    3,Op 3,16,overlock,2,2
    4,Op 4,70,,1,2
    5,Op 5,72,snls,3,3
    6,Op 6,50,snls,5,4
    7,Op 7,30,snls,4,5
    8,Op 8,56,overlock,7,5

- *Right:* on time at 69 s, with one more worker at each of stations 1 and 5, as `--place 2=4` shows. The last two tickets both say that small lines get the best proposal there is.
- *Seen:* on time at 70 s, with two more workers at station 5.

It can cost more. With `CALENDAR --quantity 6900 --extra-workers 3`, this file gets 63 s and is 729 garments short. The best is 59 s and 311 short, as `--place 4=1` shows.

    id,operation,seconds,machine,after,station
    1,Op 1,17,snls,,1
    2,Op 2,28,overlock,,1
    3,Op 3,4,overlock,1 2,2
    4,Op 4,63,overlock,1 2 3,3
    5,Op 5,47,snls,,4
    6,Op 6,18,snls,4 5,4
    7,Op 7,59,snls,4 5,4
    8,Op 8,37,snls,5 6,4
    9,Op 9,56,overlock,6 7,4

### Known gaps, for the owner to decide
- **The proposal can be "Late" when the order could be on time, and nothing says that the search may have missed it.** `examples/polo.csv CALENDAR --quantity 10300 --extra-workers 3` is on time, and leaves operation 1 at station 1. Adding `--place 1=1` turns it late, 331 garments short, and asks for a fourth worker. `examples/shirt.csv CALENDAR --quantity 7700 --extra-workers 4 --place 30=18` is late too, and on time once `--place 1=1` is added. Is that good enough for lines of 22 and 38 operations?
- **A placement that slows the line is refused, even if the order is easily on time** (the first open question in NOTES.md). Take a chain of 30 s, 30 s and 5 s at stations 1, 2 and 3, with one kind of machine and a pace of 48 s. `--place 3=2` would make 35 s, and gets exit 2.
- **With workers allowed, that placement gets advice that no factory would follow** (the second open question). With `--extra-workers 2`, it hires a worker for station 1 and moves the second operation there. That leaves station 2's worker 5 s of work and station 3's none, for an order that was on time without the hire.
- **A longer line is refused where it would have to gather work like that.** `examples/shirt.csv CALENDAR --quantity 5000 --extra-workers 2 --place 13=9 --place 30=9` gets exit 2, and a chart once `--place 15=9` is added.
- **Workers under the wrong heading, or in the wrong file, are ignored without a word.** A `worker` column in the stations file, or a `workers` column in the operations file, leaves each station with one. A line that's on time can then be called late, with "No arrangement can keep the pace".

## 2027-01-09, second review, at 9734a58
The code hasn't changed since the first review, so its findings still stand. `CALENDAR` is as above.

### What was tried
- Against an exact solver, 40,000 lines of 4 to 9 operations. Half had uneven or tied timings, large crews, idle stations or all the work at one station. The other half had a pace that only the fastest line keeps. Two proposals weren't the best (bugs 1 and 3), and nine runs were refused (the last gap).
- 1,500 lines of 14 to 60 operations, and 4,000 runs with several placements that can be kept. None was refused or had a move that could simply be undone. One had a worker whom one more move would save.
- 1,647 runs on the example lines against the build from before `--place`, and those with no extra workers against the build from before `--extra-workers`. No answer has changed that shouldn't have.
- The example lines with shuffled rows, with up to 99 workers at each station, and up to five times over in one file.
- 400 charts measured in Chromium, with long names in Latin, Greek and Cyrillic, thin blocks and large crews. No text was covered, overlapping or outside the picture. One row, with the rare letter `Ǆ` twice, ran out of its block.
- Machine names in other languages, unseen characters, and other separators in the files. No panic or wrong figure turned up.
- Lines of 100 operations with the most and the fewest dependencies took at most 6 s, and lines with 900 idle stations at most 24 s.

### Bugs, worst first
Bugs 1 and 3 are rare, and akin to the first review's 3 and 2. What's new is that a small line can get the wrong verdict or too many workers, and that bug 1 needs no extra workers or placements.

**1. A line of eight operations at three stations is called late, though moves alone put it on time.** Run this file with `CALENDAR --quantity 4500`, which is a pace of 86.4 s:

    id,operation,seconds,machine,after,station
    1,Op 1,30,,,1
    2,Op 2,39,snls,,1
    3,Op 3,38,,,1
    4,Op 4,27,,3,2
    5,Op 5,19,overlock,4,3
    6,Op 6,12,snls,4,3
    7,Op 7,35,,6,3
    8,Op 8,25,,7,3

- *Right:* on time at 83 s, with five moves, since small lines get the best proposal there is. The program finds it with `--place 1=2`, which only asks for the move that it proposes anyway.
- *Seen:* `Proposed line: Late` at 91 s, 228 garments short, and "the order needs 1 more worker". With `--extra-workers 1`, it hires one.

**2. Turkish machine names don't ignore case, so an order is called late without warning.** Run this file with `CALENDAR --quantity 8000`. `İlik` is `ilik`, a buttonholer, with a capital.

    id,operation,seconds,machine,after,station
    1,A,40,ilik,,1
    2,B,15,ilik,,1
    3,C,20,İlik,,2

- *Right:* move B to station 2, and be on time at 40 s, as happens when all three say `ilik`. NOTES.md says that machine names ignore case.
- *Seen:* late at 55 s, 931 garments short, and "No moves or swaps were found". `Düz dikiş` and `DÜZ DİKİŞ` do the same. A stations file that lists `İlik` for both stations is refused: station 1 "has no ilik machine".

**3. A line of eight operations hires two workers where one will do.** Run this file with `CALENDAR --quantity 7100 --extra-workers 2`, and a stations file that gives stations 1 and 3 `overlock;snls` and station 2 `snls`:

    id,operation,seconds,machine,after,station
    1,Op 1,30,overlock,,1
    2,Op 2,10,snls,1,2
    3,Op 3,30,snls,1 2,2
    4,Op 4,20,overlock,1 3,3
    5,Op 5,10,overlock,3,3
    6,Op 6,30,overlock,2 5,3
    7,Op 7,30,snls,5,3
    8,Op 8,20,snls,5,3

- *Right:* on time at 50 s with one more worker at station 1, as `--extra-workers 1` shows. The fewest workers come first.
- *Seen:* "Add 2 workers to station 3".

**4. Some machine names are misspelled in the chart and the advice.** Take an operation of 70 s on the machine `Κοπτοράπτης`, Greek for an overlocker, with `CALENDAR --quantity 8000 --extra-workers 2`.

- *Right:* `κοπτοράπτης`, since NOTES.md says that machines are shown in lower case.
- *Seen:* `Machines for each: κοπτοράπτησ.`, with a last letter that can't end a Greek word. Likewise `Schließmaschine` becomes `schliessmaschine`.

### Known gaps, for the owner to decide
- **A machine that matches no other is accepted without a word, and can make the proposal late.** examples/polo.csv with its stations file and `CALENDAR --quantity 8000` is on time at 46 s. Write station 3's spare machine as `lock stitch`, and it's late at 53 s and asks for two more workers. Two machines on separate lines of one cell are read as one machine. A no-break space in `single needle` makes another machine that looks just the same. Should it warn of a listed machine that no operation uses?
- **Sorting the file's rows can change the verdict.** `examples/polo.csv CALENDAR --quantity 10300 --extra-workers 3` is on time. With the rows in reverse it's late, 331 garments short, as it is in 6 of 10 shuffles. This is the first review's first gap, reached with no `--place`.
- **An idle station can get a placement refused on a small line** (the second open question in NOTES.md). Run the file below with `CALENDAR --quantity 4177 --extra-workers 2 --place 2=1 --place 4=1`, and it's on time at 57 s with one added worker. Add a stations file with the same machines and an idle station 3 that has `snls`, and it gets exit 2. That same proposal would now break rule 11, and the faster one rule 12. Should rule 11 give way there?

      id,operation,seconds,machine,after,station
      1,Op 1,48,overlock,,1
      2,Op 2,36,snls,1,1
      3,Op 3,25,snls,1,2
      4,Op 4,5,snls,1,2
      5,Op 5,48,snls,2,2
