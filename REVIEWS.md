# Reviews

## 2027-01-09, at a1eb205
I found one bug, which is about time. I saw no wrong plan, wrong count or panic.

### Bug: one sheet takes over eight minutes to plan for an ordinary order
The list has a few large panels and a few small parts, and the order wants some of each.

    parts.csv                        order.csv
    name,length,width,value,grain    name,count
    door,990,650,86.33,length        door,4
    top,930,690,48.33,any            top,4
    side,1050,640,55.38,length       side,12
    back,1140,650,72.99,length       back,12
    cleat,85,19,0.19,any             cleat,100
    batten,75,17,0.15,any            batten,100
    block,52,36,0.13,any             block,100

    offcut build parts.csv --largest 2440x1220 --kerf 3.2 --out shop.table
    offcut plan shop.table 2440x1220 --wanted order.csv

**The right answer** is a plan within seconds. SPEC.md says that the worker gets it "immediately". README.md gives under a second for a whole sheet with the example list, and "a second or two" for an order of hundreds of different parts.

**The program** printed nothing for **507 s**, and then a plan worth 229.99. The build took 6 s, and the same sheet without the order takes 3 ms.

It isn't just that list, or just whole sheets. These six parts, with the same kerf and largest size, took 229 s for `2440x1220`, and were stopped after 100 s for `1800x1220`. A Ctrl-C took 30 s to end the run, with "stopped: the grace period after a signal ran out".

    side,840,620,55.91,any           side,40
    top,710,670,65.56,any            top,4
    back,1170,680,63.39,any          back,24
    cleat,72,26,0.23,any             cleat,100
    batten,75,28,0.16,any            batten,100
    pad,20,18,0.05,any               pad,20

Of 151 random lists of this kind (1 to 4 panels and 2 to 8 small parts), 7 took over 10 s for a sheet, and these were the slowest two. The times are from four cores, with up to four runs going at once.

### For the owner to decide
README.md or NOTES.md allows each of these, so I don't count them as bugs. I saw each one happen.
1. **`--left` replaces any file but the table, without a word, even if the run then fails.**
   - Run yesterday's `--wanted order.csv --left left.csv` again, and left.csv starts again from the whole order, so finished parts are wanted again. That happens even if the only offcut is refused as beyond the table.
   - `--left parts.csv` replaces the shop's list of parts with the order.
   - Given the same file as `--wanted`, it drops that file's other columns, such as `job`, for good.
2. **Two workers can share a `--left` file with no warning, and make too many.** With 4 rails wanted, two runs were open at once, and each was given `603x100:2`. They printed plans for 8 rails, and both ended with code 0.
3. **A large order can fall well short of the best, on a small offcut too.** With the example list, a 3.2 mm kerf and `731x558`, an order for 2 drawer fronts, 17 toe kicks, 1 corner block, 1 cleat and 8 jig bases gets 31.85. Ask for 100 toe kicks, and it gets 29.15, though the first plan would still do. That's 91.5%, where README.md's worst is 98%, and nothing in the plan says that it may not be the best. It's rare: 2,670 such comparisons averaged 99.9%, and this was the worst.
4. **After `kill -9`, `--left` can count a whole lot that was never printed.** With lines of `603x100:12`, it had 24 more rails made than the plans showed, so the shop would be that many short.
5. **Two parts can have names that look the same,** such as `cap` in Latin and in Cyrillic letters. A plan then lists both, and only their sizes in the steps tell them apart.

### What I tried
- **Plans without an order:** 192,000 plans from 1,275 random lists, with both kinds of table, many ties and kerfs from 0. A separate program followed each one's printed steps, and each value matched a plain search of every cut.
- **Orders:** every offcut size in 807 tiny shops, which is 118,000 plans. None made too many, no larger offcut got less, and the small orders that I compared with a search of every cut got the best. Stacks with numbers agreed with their totals and `--left` files.
- **Time:** 1,670 random orders on lists of 3 to 60 parts (at most 13 s), 5,600 on the example list (at most 0.3 s), and `100000x100000:1000` (1 s).
- **Text:** odd sizes and numbers, malformed CSV, the plan piped back in, and names with quotes, commas, odd spaces or the plan's own words, through `--left` and back.
- **Files:** 600 tables that were cut short or had bits flipped or blocks zeroed, a table replaced while in use, links, and 150 runs stopped by a signal. A table forged with right checksums got an empty plan, as README.md allows.

## 2027-01-09, second review, at 060f1bc
The code is the same as above, so that bug is still there. I found one more, which is also about time. I saw no wrong plan, wrong count or panic.

### Bug: a job of 43 pieces takes from 87 s to over nine minutes for one sheet
The job has three tops, any one of which fits in the sheet, and two each of twenty small parts. One file serves as the list and as the order.

    awk 'BEGIN {
      print "name,length,width,value,grain,count"
      print "desk top,1250,620,80.00,length,1"
      print "table top,1300,650,85.00,length,1"
      print "bench top,1400,620,88.00,length,1"
      for (i = 1; i <= 20; i++) {
        l = 60 + i * 37 % 140; w = 30 + i * 17 % 60
        printf "part %d,%d,%d,%.2f,any,2\n", i, l, w, l * w / 10000
      }
    }' > job.csv
    offcut build job.csv --largest 2440x1220 --kerf 3 --out shop.table
    offcut plan shop.table 2440x1220 --wanted job.csv

**The right answer** is the bench top and all 40 small parts, worth 119.82, within seconds. SPEC.md says "immediately", and README.md gives "a second or two" even for hundreds of different parts. Take the desk top and the table top off the order, and the same table gives a plan worth 119.82 in 0.06 s, with either kerf below.

**The program** printed nothing for **87 s**, with the machine to itself, and then gave the right plan. With `--kerf 3.2` it had printed nothing when I stopped it after **580 s**.

Each of seven such jobs, with 10 to 100 kinds of small part and a 3 mm kerf, took from 40 to 106 s, with up to four going at once. Of 292 random orders with 1 to 8 panels and 10 to 200 kinds of small part, 5 took over 30 s.

It doesn't look like the first review's bug, so try any fix on both. By `perf`, about 80% of the 87 s is spent in trials. The first review's six-part order spent most of its first 40 s on reading the table, and about 5% in trials.

### For the owner to decide
README.md or NOTES.md allows each of these, so I don't count them as bugs. I saw each one happen.
1. **A large order can get 77% of the best, with no warning.** NOTES.md says "a little short", and README.md only "further short". With this as the list and the order, and the same `build`, everything fits in `1800x900`, for 133.98. A plain greedy filling finds that. The program's plan is worth 103.00, and leaves out the back, which then takes another offcut.

        awk 'BEGIN {
          print "name,length,width,value,grain,count"
          print "side,1198,523,51.58,any,1"
          print "back,576,520,30.98,any,1"
          for (i = 1; i <= 200; i++) {
            l = 50 + i * 37 % 51; w = 20 + i * 17 % 31
            printf "part %d,%d,%d,%.2f,any,1\n", i, l, w, l * w / 10000
          }
        }' > job.csv

   With just a few kinds of part, the worst was 90%, and such a loss is rare.
2. **A small order can be a thousand times slower than a large one.** With only `plug,11.2,11.8,0.56,any` listed and a 3 mm kerf, a whole sheet takes 9 s for 1,999 plugs, and 8 ms for 2,000.
3. **One part can make a build a hundred times slower.** A list of twelve parts, with `27.1,19.7,0.47,any` and `22.3,22.0,0.44,any` as its smallest, took 73 s and wrote 660 MB, for 3050x1220 and a 4 mm kerf. Without the first of those it took 0.6 s. README.md says that a build can take minutes, but none of its reasons would lead a user to expect it here.
4. **Of two `--wanted` options, the first is dropped without a word.** Someone who gives two jobs' orders gets plans for the last alone.
5. **`--left out.txt > out.txt` loses every plan,** counts their parts as made, and ends with code 0. It's another case of the first review's item 1.

### What I tried
- **Builds at full size:** 665 lists of 1 to 500 parts, with inch sizes, long boards, and values by area, by edge, flat or random. None panicked, and 15 were stopped after 20 s. The example list with up to four small parts added took at most 12 s in 2,000 builds.
- **Large orders against known answers:** 3,000 offcuts that were cut up and then ordered piece by piece (worst 86%), 66,000 plans against a table of just the wanted parts, and the 292 orders above against a greedy filling. In 18,000 pairs of offcuts, up to a whole sheet, the larger never got less.
- **Small orders at their limit:** 199 on a whole sheet, which took at most 13 s.
- **Names:** 6,000 lists with names drawn from all of Unicode, some thousands of characters long. Each was refused with a message, or went through a plan, `--left` and a second plan.
- **Terminals and streams:** a real terminal on one core and on four, with Ctrl-C, Ctrl-D, Ctrl-S and a hang-up, and also `nohup`, a stalled pipe and closed streams. `--left` agreed with what was printed, but for Ctrl-\\, which leaves it as `kill -9` does.
