# Notes

## Open questions
- **May the blade run off the edge?** A 100 mm part comes out of a 101 mm offcut with a 3 mm saw: the cut takes the spare millimetre as dust and leaves no second piece. Asking for a whole kerf there would give the 101 mm offcut a worse plan than a 100 mm one, which the spec forbids.
- **Are millimetres, to a tenth, the right unit?** The spec names none. A shop that works in inches has to convert, rounding parts and the kerf up and offcuts down.
- **Does the shop want any number of each part?** The list is taken as standing, with no quotas, so a plan may be all one part.
- **May the packed table leave its trims implicit?** The spec has it hold the first cut for each size. It still answers with each one, and holds no values, but a run of sizes whose first cut only trims them to the same smaller size is stored once.
- **Should a plan say which saw it's for?** It doesn't print the kerf, so a worker can't tell that a table was built for a thinner blade, with which the last part of a row would come out short. The heading could give it, which would change every plan's text.
- **Should a build that's far too large be refused?** It prints its size and starts, even if that's terabytes, and runs until it's stopped or the memory or the disk runs out. A limit would have to come from the shop.

## Rules that must always hold
1. Every plan fits inside my offcut, with the saw's width allowed at each cut.
2. Every cut is straight and runs from edge to edge of the piece in my hands, and every part comes out at its listed size.
3. A part with a required grain direction is never turned.
4. A larger offcut never gets a less valuable plan.
5. No other way of sawing the offcut with such cuts is worth more, and the value that I'm told is that of the parts that I get.
6. A damaged table is refused, and never gives me a wrong plan.

## Other rules
- An offcut that's longer or wider than the table's largest is refused. It's never turned or planned in part.
- An offcut in which no part fits is not a failure. It gets a plan worth 0.00.
- Sides are from 0.1 mm to 100 m, and the kerf may be 0. A measurement finer than a tenth, or a value finer than a cent, is refused and not rounded.
- A build fails if some offcut would be worth over 20,000,000.00. The table's size has no limit but memory, and before it starts, `build` prints how many sizes there are and the most that their cuts could take in the file. They usually take far less. The file also holds the list and the bit vectors, which that figure leaves out.
- A part needs a name of its own, a value above 0 and a stated grain. Other columns are ignored, but no two may have the same heading. A row of empty cells is refused, and not skipped.
- Names count as the same if they differ only in the kind or length of their spaces, in invisible characters or in how an accent was typed. Case does tell them apart, and so do look-alike letters from different alphabets.
- No part may be called scrap or dust, in any case. If one is called "piece B", plans pass over that letter when they label the pieces that are still to be sawn.
- A part that doesn't fit in the largest offcut gets a warning, and the build goes on.
- A table that an earlier version built still opens, and gives the same cuts. An earlier version takes most new tables for some other kind of file.
- `build` won't save the table over the list of parts. One that's killed, or runs out of memory, leaves a hidden file beside the table, which the next build there removes.
- A piece is trimmed to what its plan uses before it's divided. Among plans of equal value, the one that's printed needn't have the fewest cuts.
- When `plan` reads lines, it skips blank ones, and reports a bad one and carries on, ending with exit code 1. A damaged table ends it at the first offcut that needs the damaged part.
