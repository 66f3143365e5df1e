# offcut

Works out the most valuable way to saw any rectangular offcut into stock parts, with straight cuts that run from edge to edge. `build` solves every offcut once and saves a table. `plan` then answers from it in about a millisecond.

## Using it
Build the program with `stet build -o tmp/offcut`, and then:

    $ tmp/offcut build example/parts.csv --largest 2440x1220 --kerf 3.2 --out tmp/shop.table
    Solving 7,810 lengths by 2,194 widths, for a table of up to about 31 MB
    $ tmp/offcut plan tmp/shop.table 700x330
    Offcut 700 x 330: 8 parts in 12 cuts, value 22.35

    Step  Cut                        Gives                    Leaves
       1  rip piece A at 328.2       piece B (700 x 328.2)    dust
       2  crosscut piece B at 694.6  piece C (694.6 x 328.2)  scrap (2.2 x 328.2)
       3  crosscut piece C at 75     piece D (75 x 328.2)     piece E (616.4 x 328.2)
       4  rip piece D at 309.6       piece F (75 x 309.6)     scrap (75 x 15.4)
       5  rip piece F at 75          corner block (75 x 75)   piece G (75 x 231.4)
       6  rip piece G at 75          corner block (75 x 75)   piece H (75 x 153.2)
       7  rip piece H at 75          corner block (75 x 75)   corner block (75 x 75)
       8  crosscut piece E at 93.2   piece I (93.2 x 328.2)   piece J (520 x 328.2)
       9  rip piece I at 75          piece K (93.2 x 75)      piece L (93.2 x 250)
      10  crosscut piece K at 75     corner block (75 x 75)   scrap (15 x 75)
      11  crosscut piece L at 45     cleat (45 x 250)         cleat (45 x 250)
      12  rip piece J at 310         door panel (520 x 310)   scrap (520 x 15)

    Make  Part          Value
       1  door panel    19.00
       5  corner block   1.75
       2  cleat          1.60

Given no size, `plan` reads one offcut on each line, for a worker at the saw.

- Sizes are in millimetres, to a tenth. **The length comes first, and runs along the grain,** even if it's the shorter side.
- A rip runs along the grain, and a crosscut across it. "At 310" is the size of the piece that the cut gives, so the blade goes on the far side of the mark.
- The list is a CSV file with the columns `name`, `length`, `width`, `value` and `grain`. The grain is `length` if it has to run along the part's length, or `any` if the part may be turned. Build the table again when the list or the blade changes.
- The exit code is 2 for a wrong command line, 102 if memory runs out, and 1 for any other failure.

### Several offcuts of one size
Follow the size with a colon and their number, from 1 to 1000, on the command line or on a line. The plan is printed once, and is for one offcut, but for the line under its heading.

    $ tmp/offcut plan tmp/shop.table 700x330:12
    Offcut 700 x 330: 8 parts in 12 cuts, value 22.35
    Saw 12 like this: 96 parts, value 268.20
    ...

With an order, the parts from all twelve come off the counts. **If that would be more than is wanted, the "Saw" line has a smaller number,** and the rest of the twelve get further plans from what's left. Any that can give nothing more get one line, "no wanted part fits".

### Making only what's wanted
An order is a CSV file with the columns `name` and `count`. With `--wanted`, no plan makes more of a part than is still wanted, each plan's parts come off the counts before the next, and a total follows the last. Any table serves any order.

    $ tmp/offcut plan tmp/shop.table 700x330 --wanted example/order.csv --left tmp/left.csv
    Offcut 700 x 330: 6 parts in 9 cuts, value 22.10
    ...
    Total: 6 parts from 1 offcut, value 22.10

    Wanted  Made  Left  Part
         2     1     1  door panel
         2     2     0  corner block
         3     3     0  cleat

`--left` keeps what's still wanted, plan by plan. To carry on later, give that file to both options. It takes a file that's already there in just two cases, and refuses any other with exit code 1:
- It's the `--wanted` file itself, and has no columns but `name` and `count`.
- It holds exactly what this run would first save, as after a mistyped offcut.

One run has a `--left` file at a time, and a second is refused at once. The file is free again when the first has ended, even by being killed. The lock is on a hidden file beside it.

How good and how quick a plan is:
- The plan is the best one within the counts if the usual plan, without an order, keeps within them. It also is for a *small* order, where the counts that are still wanted, each plus one, multiply to 2,000 or less.
- **Otherwise it may fall short of the best. The worst that was measured is 91.5%,** for the example list's `731x558` with 2 drawer fronts, 100 toe kicks, 1 corner block, 1 cleat and 8 jig bases. The best is only known for some orders, so others may fall further short:

  | Orders | Average | Worst |
  |-|-|-|
  | 500 from the example list, against an exact solution | 99.9% | 91.8% |
  | 499 offcuts that were cut into 12 to 200 pieces, which were then ordered | 97.9% | 93.1% |
  | 600 jobs of 1 to 14 kinds of panel and up to 200 small parts, in an offcut that only just holds them by placing the largest first. None lost a panel | 99.9% | 97.8% |

- With the same counts, a larger offcut still never gets a less valuable plan.
- On four cores, a plan from the example list usually takes under half a second. Of 360 drawn jobs of 1 to 8 panels and 3 to 200 kinds of small part, the slowest took 1.9 s for a whole sheet (slow/jobs.sh). **The slowest that was measured is 3.4 s,** for three tops and five small parts measured to 0.1 mm, whose table is 535 MB. A large order may read the whole table into memory.

## How it works
The best plan can only change at a sum of part sizes with a kerf between each two. One ranked bit vector marks those lengths and another those widths (src/axis.stet), so counting ones turns a measurement into a column or a row. The table holds just each cell's first cut, and no values (src/layout.stet). A plan follows those cuts, and reads only the parts of the file that they lead to.

For most lists, about 99 cells in 100 are worth no more than a shorter or narrower one, and their first cut only trims them to it. The rest are *corners*. The table is packed as runs of cells that share a corner (src/tiles.stet), and the solver finds just the corners, by joining smaller ones in pairs, on every core (src/corners.stet, src/tile_solver.stet, src/shelf.stet).

Where that wouldn't pay, `build` solves and stores every cell instead (src/solver.stet), which gives the very same plans. That happens if there are very few sizes, if nearly all mixtures of parts tie, if parts are only a millimetre or so, if a side is over 65,535 of the steps that the parts are measured in, or if values near the limit. It takes about four bytes of memory for each size, can take minutes, and writes a table of the size that `build` printed. Tables from before there were corners are of that kind, and still open.

For offcuts of up to 2440 x 1220 and a 3.2 mm kerf, on four cores (test/load.sh):

| List | Sizes solved | Time to build | Memory | Table | 50,000 plans by lines |
|-|-|-|-|-|-|
| 60 parts, to 0.1 mm | 235 million | 0.08 s | 24 MB | 2.7 MB | 0.05 s |
| 200 parts, to 1 mm | 63 million | 0.09 s | 38 MB | 4.1 MB | 0.04 s |

With an order, `plan` first tries the usual plan (src/wanted.stet). If that makes too many, a small order is solved exactly, by finding the tightest ways to lay out each choice of parts (src/bundles.stet). A large one is filled by trials, which lay out the panels first, place the other parts around them, and then vary the result for a limited amount of work (src/trials.stet). They're made in pieces of fixed sizes, on every core, so that a larger offcut only has more trials to choose from (src/search.stet). The table is then searched for a smaller offcut whose usual plan keeps within the counts and is worth more, by counting each corner's parts once (src/census.stet).

## What's proved
The proofs are about working a plan out. Reading your files, saving the table and printing the answer are only tested, as "Where the proofs stop" says below. The claims stand beside the code, and their lemmas are in src/proofs/. `stet doc FILE --code` prints a file without them.

**For every plan, with or without an order, whatever is in the table** (src/plan.stet):
- Every piece lies inside the offcut that was asked for, with at least the saw's width between any two that the worker ends up with.
- Every cut runs from edge to edge of a piece, and the saw's width comes out of the far side. No cut is left out, and they can be made in their order.
- Every part has its listed size, and one with a required grain direction is never turned.
- The value that's worked out for the heading is the sum of the listed values of the parts that the plan makes (src/report.stet).
- The parts and the value that are worked out for a "Saw" line are the plan's, times the number on that line. A plan that makes nothing has no such line, and nor has a size with no number (src/report.stet, src/answers.stet).

**Without an order, the plan is the best one, so a larger offcut never gets a less valuable plan.** That's proved for every list, kerf and largest offcut, provided that the table is read back as it was solved. An offcut's *worth* is the most that any cuts from edge to edge can get from it, to a tenth of a millimetre (src/optimum.stet). These steps are each proved:
1. The two bit vectors mark just the sums of part sizes, and map a measurement to the largest one that fits in it. Rounding an offcut down to those loses nothing (src/ranked_bits.stet, src/axis.stet, src/layout.stet).
2. Both solvers give every cell a first step that some best plan starts with. That includes the shortcuts that make the corner solver fast (src/solver.stet, src/corners.stet).
3. Packing keeps the codes and the runs. A lookup in the runs gives a best first step, whatever was looked up before it (src/packed.stet, src/tiles.stet).
4. A plan that follows such steps makes parts that add up to the offcut's whole worth, and it's only refused if a row or a tile can't be read or fails its checksum. That holds for each kind of table, read piece by piece or all at once (src/planner.stet, src/table_file.stet).
5. No other way of sawing that offcut, or any smaller one, gets more (`no_plan_beats_the_best`).

**With an order** (src/order.stet, src/answers.stet):
- A plan is for the offcut that was asked for. Just its parts and value come off the order, as many times as its "Saw" line says, or once if it has none. An offcut is counted if it gave a part.
- An offcut that's beyond the table, or whose plan can't be printed, changes none of the counts that the run works from.
- One plan does for all the offcuts of a size, unless one more would make too many of some part. It's never for more offcuts than there are. Planning the rest of them is only tested.
- With `--left`, the order isn't read until the file has been locked (src/main.stet), and a plan isn't printed until the counts after it have been handed to one save that succeeded (src/left_file.stet). What the lock and the save do to the files is only tested, and so is that the file gets its earlier counts back if saving or printing fails.
- If the plan without an order keeps within the counts, that's the plan (src/wanted.stet). **Otherwise, how good the plan is isn't proved.** That a small order gets the best one is only tested.
- With the same counts, a larger offcut never gets a less valuable plan. Just one part of that is proved: a large order's search never finds less in a larger offcut (src/search.stet). The rest is only tested.

Never making more than is wanted is checked at run time, as the next section says.

Where the proofs stop:
- **At the file.** Saving the table, finding its list, bit vectors, rows and tiles again in the file, and keeping them between lookups are only tested.
- **At the text.** Reading the list, the order and the offcut, and handing them to the code that plans, are only tested. So is turning the plan, the total and what's left into characters.
- **At a crash.** It isn't proved that the program never crashes. A number that didn't fit the corner solver's 8, 16 or 32 bits would stop the build, and couldn't give a wrong table. That none does is only tested.
- **At the time it takes.** It isn't proved that a build or a plan is quick, or even that it ends.

## What's checked at run time
A damaged table is refused by checksums, on the header and on each row or tile. It's proved that a plan uses no row or tile that hasn't passed its check. That the checks notice damage is tested: a flipped bit in each byte, a short or long file, and sound rows or tiles in the wrong place or table. A file that was changed on purpose, checksums and all, may get a poor plan, which still fits its own list and kerf.

That no plan, with all of its offcuts, makes more of a part than is still wanted is checked on every call, before the plan is printed, and it's proved that the check counts rightly. A trial is also checked against the ceiling by which the search passes over pieces. A failure of either check would stop the program.

## What's only tested
- The whole way from a list's text, through the file, to the printed value. Generated shops are compared with a plain search of every cut.
- That a worker who follows the printed steps gets the printed parts and value. The fast printer is compared with a plain one.
- That a plan never gives a part's name to another part, to a piece that's still to be sawn, or to waste.
- That both solvers choose the very same step among equally good ones, also with 65,536 positions on a side and with offcuts worth nearly 20,000,000.00.
- That a build fails if an offcut would be worth more than that. It's proved that the solver doesn't fail that way otherwise.
- That several offcuts share out an order rightly: each plan is the one that a single offcut would get, none is left out, and a worker who saws as many as the lines say gets what's counted.
- Reading the list and an offcut's number, that lines are answered in order, and that a failed or stopped build keeps the old table.
- That a small order gets the best plan. Generated orders are compared with a plain list of all that every cut can yield.
- That with any order a larger offcut never gets a less valuable plan: that the chosen trial is sawn for its whole value, that no smaller offcut's usual plan is missed, and that values rise as offcuts grow.
- How close a large order comes to the best, that it keeps panels that fit, and how long it takes (test/order_quality.sh, test/order_speed.sh, test/panels.sh, test/jobs.sh and test/drawn_jobs.sh). slow/jobs.sh draws more jobs, and holds each timed one to five seconds.
- That `--left` replaces nothing but its own counts, whatever a file holds and whenever it got there. A change by another program in the instant of a save can still be lost.
- That runs which share a `--left` file take turns, in every overlap, by any path and after a kill.
- Reading an order, and that the printed total and the `--left` file agree with the printed plans, also after a signal, a full disk or a closed pipe. The file is never half written, but after `kill -9` or a power cut it may count one plan that wasn't printed (see NOTES.md).
