# offcut

Works out the most valuable way to saw any rectangular offcut into stock parts, with straight cuts that run from edge to edge. `build` solves every offcut once and saves a table. `plan` then answers from it in about a millisecond.

## Using it
Build the program with `stet build -o tmp/offcut`, and then:

    $ tmp/offcut build example/parts.csv --largest 2440x1220 --kerf 3.2 --out tmp/shop.table
    Solving 7,810 lengths by 2,194 widths, for a table of up to about 31 MB
    $ tmp/offcut plan tmp/shop.table 700x330
    Offcut 700 x 330: 8 parts in 12 cuts, value 22.35

    Step  Cut                        Gives                    Leaves
       1  rip piece A at 328.2       piece B (700 x 328.2)    dust
       2  crosscut piece B at 694.6  piece C (694.6 x 328.2)  scrap (2.2 x 328.2)
       3  crosscut piece C at 75     piece D (75 x 328.2)     piece E (616.4 x 328.2)
       4  rip piece D at 309.6       piece F (75 x 309.6)     scrap (75 x 15.4)
       5  rip piece F at 75          corner block (75 x 75)   piece G (75 x 231.4)
       6  rip piece G at 75          corner block (75 x 75)   piece H (75 x 153.2)
       7  rip piece H at 75          corner block (75 x 75)   corner block (75 x 75)
       8  crosscut piece E at 93.2   piece I (93.2 x 328.2)   piece J (520 x 328.2)
       9  rip piece I at 75          piece K (93.2 x 75)      piece L (93.2 x 250)
      10  crosscut piece K at 75     corner block (75 x 75)   scrap (15 x 75)
      11  crosscut piece L at 45     cleat (45 x 250)         cleat (45 x 250)
      12  rip piece J at 310         door panel (520 x 310)   scrap (520 x 15)

    Make  Part          Value
       1  door panel    19.00
       5  corner block   1.75
       2  cleat          1.60

Given no size, `plan` reads one offcut on each line, for a worker at the saw.

- Sizes are in millimetres, to a tenth. **The length comes first, and runs along the grain,** even if it's the shorter side.
- A rip runs along the grain, and a crosscut across it. "At 310" is the size of the piece that the cut gives, so the blade goes on the far side of the mark.
- The list is a CSV file with the columns `name`, `length`, `width`, `value` and `grain`. The grain is `length` if it has to run along the part's length, or `any` if the part may be turned. Build the table again when the list or the blade changes.
- The exit code is 2 for a wrong command line, and 1 for any other failure.

## How it works
The best plan can only change at a sum of part sizes with a kerf between each two. One ranked bit vector marks those lengths and another those widths (src/axis.stet), so counting ones turns a measurement into a column or a row. The table holds just each cell's first cut, and no values (src/layout.stet). A plan follows those cuts, and reads only the parts of the file that they lead to.

For most lists, about 99 cells in 100 are worth no more than a shorter or narrower one, and their first cut only trims them to it. The rest are *corners*. The table is packed as runs of cells that share a corner (src/tiles.stet), and the solver finds just the corners, by joining smaller ones in pairs, on every core (src/corners.stet, src/tile_solver.stet, src/shelf.stet).

Where that wouldn't pay, `build` solves and stores every cell instead (src/solver.stet), which gives the very same plans. That happens if there are very few sizes, if nearly all mixtures of parts tie, if parts are only a millimetre or so, if a side is over 65,535 of the steps that the parts are measured in, or if values near the limit. It takes about four bytes of memory for each size, can take minutes, and writes a table of the size that `build` printed. Tables from before there were corners are of that kind, and still open.

For offcuts of up to 2440 x 1220 and a 3.2 mm kerf, on four cores (test/load.sh):

| List | Sizes solved | Time to build | Memory | Table | 50,000 plans by lines |
|-|-|-|-|-|-|
| 60 parts, to 0.1 mm | 235 million | 0.08 s | 24 MB | 2.7 MB | 0.05 s |
| 200 parts, to 1 mm | 63 million | 0.09 s | 38 MB | 4.1 MB | 0.04 s |

## What's proved
These hold for every plan that's worked out, whatever is in the table's cells (src/plan.stet, src/planner.stet):
- Every piece lies inside the offcut, with at least the saw's width between any two that the worker ends up with.
- Every cut runs from edge to edge of a piece, and the saw's width comes out of the far side.
- Every part has its listed size, and one with a required grain direction is never turned.

A plan with no cuts would meet all three, and they don't cover reading the list or printing the plan.

## What's only tested
- That the plan is the most valuable one, and that a larger offcut never gets a less valuable plan. Generated shops are solved cell by cell and compared, at every offcut size, with a plain search of every cut. The corners then have to give every cell the same first cut.
- That a worker who follows the printed steps gets the printed parts and value. The fast printer is compared with a plain one.
- Reading the list, the bit vectors, the packing, and that lines are answered in order.
- That a failed or stopped build keeps the old table, and that a damaged table is refused. Checksums on the header, and on each row or tile that a plan reads, are checked at run time.
