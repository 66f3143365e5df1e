# Notes

## Open questions
- Would you accept a limit on how deep `--left` can be, such as 16 folders? package.stet could then list a pattern for the lock at each depth (`/*/.*.lock`, `/*/*/.*.lock` and so on) in place of `may edit anything`, and paths would be checked at run time again. That would refuse a deeper file that works today, so it hasn't been done.

## Rules that must always hold
1. Every plan fits inside my offcut, with the saw's width allowed at each cut.
2. Every cut is straight and runs from edge to edge of the piece in my hands, and every part comes out at its listed size.
3. A part with a required grain direction is never turned.
4. A larger offcut never gets a less valuable plan. With an order of any size, that holds while the same counts are still wanted.
5. No other way of sawing the offcut with such cuts is worth more, and the value that I'm told is that of the parts that I get. With an order, the plan is the best within the counts if the counts still wanted, each plus one, multiply to 2,000 or less, or if the plan without an order keeps within them. Otherwise it may fall short, and README.md gives the worst that was measured.
6. A damaged table is refused, and never gives me a wrong plan.
7. I never get more of a part than I asked for, over a whole stack or between runs that share a `--left` file.
8. A plan counts as many times as its "Saw" line says, or once if it has none. The parts and the value on that line, the total and what's left all agree exactly with the plans that were printed.
9. With an order, a plan for up to a whole sheet comes in seconds.
10. `--left` never destroys anything but the counts that it brings up to date.

For several offcuts of one size, rules 4 and 5 are about the plan for one of them, and the counts that were still wanted before it was printed.

## Other rules
### The list and the table
- Sides are from 0.1 mm to 100 m, and the kerf may be 0. A measurement finer than a tenth, or a value finer than a cent, is refused and not rounded.
- A part needs a name of its own, a value above 0 and a stated grain. Other columns are ignored, but no two may have the same heading. A row of empty cells is refused, and not skipped.
- Names count as the same if they differ only in the kind or length of their spaces, in invisible characters or in how an accent was typed. Case does tell them apart, and so do look-alike letters from different alphabets.
- No part may be called scrap or dust, in any case. If one is called "piece B", plans pass over that letter when they label the pieces that are still to be sawn.
- A part that doesn't fit in the largest offcut gets a warning, and the build goes on. The build fails if some offcut would be worth over 20,000,000.00.
- The table's size has no limit but memory. The size that `build` prints is the most that the cuts could take, and leaves out the list and the bit vectors.
- `build` won't save the table over the list of parts. One that's killed, or runs out of memory, leaves a hidden file beside the table, which the next build there removes.
- A table that an earlier version built opens, and gives the same cuts. An earlier version takes most new tables for some other kind of file.

### Plans
- The blade may run off the edge. A 100 mm part comes out of a 101 mm offcut with a 3 mm saw, and the spare millimetre is dust.
- A piece is trimmed to what its plan uses before it's divided. Among plans of equal value, the one that's printed needn't have the fewest cuts.
- An offcut that's longer or wider than the table's largest is refused, once however many there are. It's never turned or planned in part.
- An offcut in which no part fits is not a failure. It gets a plan worth 0.00, which with an order says "no wanted part fits".
- When `plan` reads lines, it answers them in order and skips blank ones. It reports a bad one, which takes nothing off an order, and carries on, ending with exit code 1. A damaged table ends it at the first offcut that needs the damaged part.
- The number after an offcut's colon is just digits, and may have leading zeros. A badly written offcut is shown the form with a number if it has a colon, and the plain form if not. `--largest` takes no number.
- A plan has a "Saw" line just when it makes something and the offcut's number is above 1, even if an order allows only "Saw 1 like this". Each plan for several offcuts is the one that a single offcut would get at that point, for as many as the counts allow. With 5 rails wanted, `603x100:12` gets "Saw 2" of two rails, "Saw 1" of one rail, and one "no wanted part fits" for the other nine.

### Orders
- An order is read as the list of parts is, and its names are matched as that list tells them apart. If an old table has two names that now count as the same, an order's name means the part that's spelled just that way, or else the first.
- A count is just digits, from 0 to 1000000, and a part that isn't named isn't wanted. An unknown or repeated name, a bad count or an order with no rows is refused before any plan. Of two `--wanted` options, only the last is read.
- The total counts only the offcuts that gave a part, and has a row for each part whose count began above 0, in the list's order. It's printed even if lines were refused, there were none or nothing is wanted. It isn't if the run fails, as it does when the one offcut on the command line is beyond the table.
- With an order, a first Ctrl-C takes effect once the plan that's being worked out is ready.

### `--left`
- **What it holds.** It needs `--wanted`. It keeps the order's rows in their order, zeros too, with just the name, as the list spells it, and the count.
- **What it refuses,** with exit code 1. It never takes the table, a folder, a pipe, a device or the file that the plans are sent to, even by `>>`. A column with no heading counts as another column. If something else changes the file during a run, the run ends before its next plan and leaves the file as it is, but a file that's removed is saved again.
- **When it's saved.** It's saved at the start, and then once before each plan is printed, and is never half written. A plan whose counts can't be saved isn't printed. If a plan can't be printed, or Ctrl-C comes first, its parts are put back. After a power cut or `kill -9` between the save and the printing, it counts one plan that wasn't printed, with all of that plan's offcuts.
- **Its lock.** The file is in use by any path, including a link, until its run has ended, even by being killed. That's reported before any fault in the order or in what the file holds. The empty hidden file stays afterwards, even if the run was refused. It gets the permissions of any new file, and a run has to be able to write it.
