# Notes

## Open questions
None.

## Rules that must always hold
1. Every plan fits inside my offcut, with the saw's width allowed at each cut.
2. Every cut is straight and runs from edge to edge of the piece in my hands, and every part comes out at its listed size.
3. A part with a required grain direction is never turned.
4. A larger offcut never gets a less valuable plan. With an order of any size, that holds while the same counts are still wanted.
5. No other way of sawing the offcut with such cuts is worth more, and the value that I'm told is that of the parts that I get. With an order, the plan is the best within the counts if the counts still wanted, each plus one, multiply to 2,000 or less, or if the plan without an order keeps within them. Otherwise it may fall short, and README.md gives the worst that was measured.
6. A damaged table is refused, and never gives me a wrong plan.
7. Over a whole stack, I never get more of a part than I asked for.
8. The total, and what's left, agree exactly with the plans that were printed. A plan counts as many times as its "Saw" line says, or once if it has none.
9. The parts and the value on a "Saw" line are exactly its plan's, times the number on that line.
10. A size with no number, or with `:1`, gets the plan for one offcut, with no "Saw" line, and is no slower because numbers are allowed.
11. With an order, a plan for up to a whole sheet comes in seconds.
12. `--left` never destroys anything but the counts that it brings up to date.
13. Runs that share a `--left` file never print more between them than was wanted.

## Other rules
- The blade may run off the edge. A 100 mm part comes out of a 101 mm offcut with a 3 mm saw, and the spare millimetre is dust.
- A plan's heading doesn't give the kerf.
- An offcut that's longer or wider than the table's largest is refused. It's never turned or planned in part.
- An offcut in which no part fits is not a failure. It gets a plan worth 0.00.
- Sides are from 0.1 mm to 100 m, and the kerf may be 0. A measurement finer than a tenth, or a value finer than a cent, is refused and not rounded.
- A build fails if some offcut would be worth over 20,000,000.00. The table's size has no limit but memory, and before it starts, `build` prints how many sizes there are and the most that their cuts could take in the file. They usually take far less. The file also holds the list and the bit vectors, which that figure leaves out.
- A part needs a name of its own, a value above 0 and a stated grain. Other columns are ignored, but no two may have the same heading. A row of empty cells is refused, and not skipped.
- Names count as the same if they differ only in the kind or length of their spaces, in invisible characters or in how an accent was typed. Case does tell them apart, and so do look-alike letters from different alphabets.
- No part may be called scrap or dust, in any case. If one is called "piece B", plans pass over that letter when they label the pieces that are still to be sawn.
- A part that doesn't fit in the largest offcut gets a warning, and the build goes on.
- A table that an earlier version built still opens, and gives the same cuts. An earlier version takes most new tables for some other kind of file.
- `build` won't save the table over the list of parts. One that's killed, or runs out of memory, leaves a hidden file beside the table, which the next build there removes.
- A piece is trimmed to what its plan uses before it's divided. Among plans of equal value, the one that's printed needn't have the fewest cuts.
- The number after an offcut's colon is just digits, from 1 to 1000, and may have leading zeros. A badly written offcut is shown the form with a number if it has a colon, and the plain form if not. Offcuts beyond the table are refused once. `--largest` takes no number.
- A plan that makes nothing has no "Saw" line. Every other plan for a number above 1 has one, even "Saw 1 like this" when an order allows no more.
- If an order can't take the same plan for all of several offcuts, the first plan is the one that a single offcut would get, for as many as the counts allow. The rest are planned in the same way from what's left. With 5 rails wanted, `603x100:12` gets "Saw 2" of two rails, "Saw 1" of one rail, and "no wanted part fits" for the other nine.
- For several offcuts, rules 4 and 5 are about the plan for one of them, and the counts that were still wanted before it was printed.
- When `plan` reads lines, it skips blank ones, and reports a bad one and carries on, ending with exit code 1. A damaged table ends it at the first offcut that needs the damaged part.
- An order is read as the list of parts is, and its names are matched as that list tells them apart. A count is just digits, from 0 to 1000000, and a part that isn't named isn't wanted. An unknown or repeated name, a bad count or an order with no rows is refused before any plan.
- If an old table has two names that now count as the same, an order's name means the part that's spelled just that way, or else the first.
- With an order, a plan that makes nothing says "no wanted part fits". A refused line takes nothing off the counts.
- The total counts only the offcuts that gave a part, and has a row for each part whose count began above 0, in the list's order. It's printed even if lines were refused, there were none or nothing is wanted. It isn't if the run fails, as it does when the one offcut on the command line is beyond the table.
- `--left` needs `--wanted`, and can't be the table. It keeps the order's rows in their order, zeros too, with just the name, as the list spells it, and the count. It's saved at the start, and then once before each plan is printed, however many offcuts that plan is for. It's never half written. After a power cut or `kill -9` between the save and the printing, it counts one plan that wasn't printed, with all of that plan's offcuts.
- A plan whose counts can't be saved isn't printed. If it can't be printed, or Ctrl-C comes first, its parts are put back in `--left`. With an order, a first Ctrl-C takes effect once the plan that's being worked out is ready.
- `--left` refuses a folder, a pipe or a device, and the file that the plans are sent to, even by `>>` and even if it would otherwise be taken. A column with no heading counts as another column.
- If something else changes the `--left` file during a run, the run ends with exit code 1 before its next plan, and leaves the file as it is. If the file is removed, it's saved again.
- A `--left` file is in use by any path, including a link. That's reported before any fault in the order or in what the file holds. The empty hidden file, such as `.left.csv.lock`, stays afterwards, even if the run was refused. It gets the permissions of any new file, and a run has to be able to write it.
