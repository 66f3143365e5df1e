# Reviews

## 2027-01-09, at a1eb205
I found one bug, which is about time. I saw no wrong plan, wrong count or panic.

### Bug: one sheet takes over eight minutes to plan for an ordinary order
The list has a few large panels and a few small parts, and the order wants some of each.

    parts.csv                        order.csv
    name,length,width,value,grain    name,count
    door,990,650,86.33,length        door,4
    top,930,690,48.33,any            top,4
    side,1050,640,55.38,length       side,12
    back,1140,650,72.99,length       back,12
    cleat,85,19,0.19,any             cleat,100
    batten,75,17,0.15,any            batten,100
    block,52,36,0.13,any             block,100

    offcut build parts.csv --largest 2440x1220 --kerf 3.2 --out shop.table
    offcut plan shop.table 2440x1220 --wanted order.csv

**The right answer** is a plan within seconds. SPEC.md says that the worker gets it "immediately". README.md gives under a second for a whole sheet with the example list, and "a second or two" for an order of hundreds of different parts.

**The program** printed nothing for **507 s**, and then a plan worth 229.99. The build took 6 s, and the same sheet without the order takes 3 ms.

It isn't just that list, or just whole sheets. These six parts, with the same kerf and largest size, took 229 s for `2440x1220`, and were stopped after 100 s for `1800x1220`. A Ctrl-C took 30 s to end the run, with "stopped: the grace period after a signal ran out".

    side,840,620,55.91,any           side,40
    top,710,670,65.56,any            top,4
    back,1170,680,63.39,any          back,24
    cleat,72,26,0.23,any             cleat,100
    batten,75,28,0.16,any            batten,100
    pad,20,18,0.05,any               pad,20

Of 151 random lists of this kind (1 to 4 panels and 2 to 8 small parts), 7 took over 10 s for a sheet, and these were the slowest two. The times are from four cores, with up to four runs going at once.

### For the owner to decide
README.md or NOTES.md allows each of these, so I don't count them as bugs. I saw each one happen.
1. **`--left` replaces any file but the table, without a word, even if the run then fails.**
   - Run yesterday's `--wanted order.csv --left left.csv` again, and left.csv starts again from the whole order, so finished parts are wanted again. That happens even if the only offcut is refused as beyond the table.
   - `--left parts.csv` replaces the shop's list of parts with the order.
   - Given the same file as `--wanted`, it drops that file's other columns, such as `job`, for good.
2. **Two workers can share a `--left` file with no warning, and make too many.** With 4 rails wanted, two runs were open at once, and each was given `603x100:2`. They printed plans for 8 rails, and both ended with code 0.
3. **A large order can fall well short of the best, on a small offcut too.** With the example list, a 3.2 mm kerf and `731x558`, an order for 2 drawer fronts, 17 toe kicks, 1 corner block, 1 cleat and 8 jig bases gets 31.85. Ask for 100 toe kicks, and it gets 29.15, though the first plan would still do. That's 91.5%, where README.md's worst is 98%, and nothing in the plan says that it may not be the best. It's rare: 2,670 such comparisons averaged 99.9%, and this was the worst.
4. **After `kill -9`, `--left` can count a whole lot that was never printed.** With lines of `603x100:12`, it had 24 more rails made than the plans showed, so the shop would be that many short.
5. **Two parts can have names that look the same,** such as `cap` in Latin and in Cyrillic letters. A plan then lists both, and only their sizes in the steps tell them apart.

### What I tried
- **Plans without an order:** 192,000 plans from 1,275 random lists, with both kinds of table, many ties and kerfs from 0. A separate program followed each one's printed steps, and each value matched a plain search of every cut.
- **Orders:** every offcut size in 807 tiny shops, which is 118,000 plans. None made too many, no larger offcut got less, and the small orders that I compared with a search of every cut got the best. Stacks with numbers agreed with their totals and `--left` files.
- **Time:** 1,670 random orders on lists of 3 to 60 parts (at most 13 s), 5,600 on the example list (at most 0.3 s), and `100000x100000:1000` (1 s).
- **Text:** odd sizes and numbers, malformed CSV, the plan piped back in, and names with quotes, commas, odd spaces or the plan's own words, through `--left` and back.
- **Files:** 600 tables that were cut short or had bits flipped or blocks zeroed, a table replaced while in use, links, and 150 runs stopped by a signal. A table forged with right checksums got an empty plan, as README.md allows.
