# offcut

A millwork shop has odd leftover panels, and a standing list of small parts that are worth making. This command works out the most valuable way to saw any such offcut into those parts, with straight cuts that run from edge to edge.

`offcut build` solves every size once and saves a table. `offcut plan` then prints an offcut's cuts from it in about a millisecond. If you give it an order, so that it makes only what's wanted, a plan can take a few seconds.

## Using it
Build the program with `stet build -o tmp/offcut`. Then make a table for the example list, and ask for a plan:

    $ tmp/offcut build example/parts.csv --largest 2440x1220 --kerf 3.2 --out tmp/shop.table
    Solving 7,810 lengths by 2,194 widths, for a table of up to about 31 MB
    $ tmp/offcut plan tmp/shop.table 620x330
    Offcut 620 x 330: 4 parts in 7 cuts, value 20.95

    Step  Cut                        Gives                    Leaves
       1  rip piece A at 328.2       piece B (620 x 328.2)    dust
       2  crosscut piece B at 616.4  piece C (616.4 x 328.2)  scrap (0.4 x 328.2)
       3  crosscut piece C at 93.2   piece D (93.2 x 328.2)   piece E (520 x 328.2)
       4  rip piece D at 75          piece F (93.2 x 75)      piece G (93.2 x 250)
       5  crosscut piece F at 75     corner block (75 x 75)   scrap (15 x 75)
       6  crosscut piece G at 45     cleat (45 x 250)         cleat (45 x 250)
       7  rip piece E at 310         door panel (520 x 310)   scrap (520 x 15)

    Make  Part          Value
       1  door panel    19.00
       1  corner block   0.35
       2  cleat          1.60

If you give no size, `plan` reads one offcut on each line, for a worker at the saw.

- Sizes are in millimetres, to a tenth. **The length comes first, and runs along the grain,** even if it's the shorter side. The kerf is the width of the saw's cut.
- A rip runs along the grain, and a crosscut runs across it. "At 310" is the size of the piece that the cut gives, so the blade goes on the far side of the mark.
- The list is a CSV file with the columns `name`, `length`, `width`, `value` and `grain`. The grain is `length` if it has to run along the part's length, or `any` if the part may be turned. Build the table again when the list or the blade changes.
- For several offcuts of one size, add a colon and their number, from 1 to 1000, as in `620x330:12`. The plan is printed once, with a line such as "Saw 12 like this" that gives the parts and the value from all of them.
- The exit code is 2 for a wrong command line, 102 if memory runs out, and 1 for any other failure.

### Making only what's wanted
An order is a CSV file with the columns `name` and `count`, and any table serves any order. Each plan's parts come off the counts before the next plan is made, and a total follows the last. If one plan for several offcuts would make too many, its "Saw" line has a smaller number, and the rest get further plans.

    $ tmp/offcut plan tmp/shop.table 250x125 --wanted example/order.csv --left tmp/left.csv
    Offcut 250 x 125: 2 parts in 2 cuts, value 1.60

    Step  Cut                  Gives                 Leaves
       1  rip piece A at 93.2  piece B (250 x 93.2)  scrap (250 x 28.6)
       2  rip piece B at 45    cleat (250 x 45)      cleat (250 x 45)

    Make  Part   Value
       2  cleat   1.60

    Total: 2 parts from 1 offcut, value 1.60

    Wanted  Made  Left  Part
         2     0     2  door panel
         2     0     2  corner block
         3     2     1  cleat

`--left` keeps what's still wanted. To carry on later, give that file to both options. A file that's already there is refused, unless it's the `--wanted` file itself and has no columns but `name` and `count`, or it holds exactly what this run would first save. One run has the file at a time, and a second is refused at once.

### How good and how quick an order's plan is
There are four ways to a plan, and src/wanted.stet chooses among them.
1. If the usual plan, without an order, keeps within the counts, that's the plan, and it's the best one.
2. Otherwise a *small* order is solved exactly. An order is small if the counts that are still wanted, each plus one, multiply to 2,000 or less.
3. That can be slow if it wants 200 or more of one part, so such an order first gets some quick trials. One is only taken if it's worth all that the counts and the offcut's area allow, so the plan is still a best one.
4. A large order gets the best of many trials, or a smaller offcut's usual plan if that keeps within the counts and is worth more. **This may fall short of the best.**

**The worst share of the best value that was measured is 91.5%,** for the example list's `731x558` with 2 drawer fronts, 100 toe kicks, 1 corner block, 1 cleat and 8 jig bases. Three sets of about 500 drawn orders averaged from 97.9% to 99.9%. The best is only known for some orders, so others may fall further short.

On four cores, a plan from the example list usually takes under half a second. **The slowest plan that was measured took 3.4 s,** for three tops and five small parts measured to 0.1 mm, whose table is 535 MB. A large order may read the whole table into memory.

## Which files it changes
`build` replaces the `--out` file, and keeps the old one if it fails or is stopped. `plan` changes nothing unless it's given `--left`. Then it replaces that file, and makes an empty hidden file beside it to lock, such as `.left.csv.lock`. Each save goes through a temporary file in the same folder.

**Nothing checks those paths as the program runs.** The lock can be in any folder, so package.stet has to say `may edit anything`. Its other lines are enforced when the program is built. Only src/table_builder and src/left_file may change files, and only they, src/table_file and src/main may read any. Only src/main may hand the others a path, which it takes from the command line. It's proved that src/table_builder saves just the file that it's given. That src/left_file touches just its two is only tested.

## How it works
The best plan can only change at a sum of part sizes, with a kerf between each two. Two ranked bit vectors mark those lengths and widths (src/axis.stet), so counting ones turns a measurement into a column or a row. The table holds just each cell's first cut, and a plan follows those cuts.

For most lists, about 99 cells in 100 are worth no more than a smaller one, so `build` finds and stores only the others, which are called *corners* (src/corners.stet, src/tiles.stet). On four cores, a whole sheet's table for 200 parts then takes about 0.1 s and 4 MB (test/load.sh). Where that wouldn't pay, as when nearly all mixtures of parts tie, it solves every cell instead (src/solver.stet). That gives the same plans, but it can take minutes and hundreds of megabytes, and adding one small part to a list can be enough to cause it.

## What's proved and what's only tested
The proofs are about working a plan out. The claims stand beside the code, and their lemmas are in src/proofs/. `stet prove` checks them, and `stet test --thorough --scripts` runs the tests.

### Proved
- **Every plan can be sawn,** with or without an order, and whatever is in the table. Every piece lies inside the offcut, every cut runs from edge to edge and allows for the saw's width, and the cuts can be made in their order. Every part has its listed size, and one with a required grain direction is never turned (src/plan.stet).
- **The values add up.** A plan's value is that of the parts that it makes, and the figures for a "Saw" line are the plan's, times the number on that line (src/report.stet).
- **Without an order, the plan is the best one, so a larger offcut never gets a less valuable plan.** That holds for every list and kerf, with either solver, provided that the table is read back as it was solved (src/planner.stet, src/table_file.stet).
- **A plan uses no row or tile of the table that hasn't passed its checksum.**
- **Just a plan's own parts come off an order,** as many times as its "Saw" line says, and an offcut that's beyond the table takes nothing off. One plan does for all the offcuts of a size, unless one more would make too many (src/job.stet).
- **With an order, the usual plan is taken whenever it keeps within the counts,** and a large order's trials never find less in a larger offcut (src/wanted.stet, src/search.stet).
- **With `--left`, the order isn't read until the lock has been taken,** and a plan isn't printed until the counts after it have been handed to a save that succeeded (src/main.stet, src/left_file.stet).

That no plan makes more of a part than is still wanted is checked on every call, before the plan is printed, and it's proved that the check counts rightly. Each trial is also checked against the most that its piece could give. A failure of either check would stop the program.

### Only tested
- **Reading and printing.** Reading the list, the order and the offcuts, and turning plans and totals into text, are only tested. Generated shops are compared with a plain search of every cut, and a simulated worker follows the printed steps.
- **The table's file.** Saving the table, reading it back and keeping what's been read are only tested. So is that its checksums notice damage, and that both solvers choose the same cut among equally good ones. A file that was changed on purpose, checksums and all, may get a poor plan, which still fits its own list and kerf.
- **How good an order's plan is.** It's only tested that a small order gets the best plan, that a large one comes close and keeps the panels that fit, and that with any order a larger offcut never gets less. So is planning the rest of several offcuts once the counts have run out.
- **The `--left` file.** It's only tested that it replaces nothing but its own counts, that runs take turns, and that it agrees with the printed plans after a signal, a full disk or a closed pipe. A change by another program in the instant of a save can still be lost.
- **Time and crashes.** It isn't proved that the program is quick, that it ends or that it never crashes. The scripts in test/ run the largest inputs, and slow/jobs.sh holds 360 drawn jobs to five seconds each.

NOTES.md has the rules that must always hold, and the finer points.
