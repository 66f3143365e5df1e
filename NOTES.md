# Notes

## Open questions
- **May the blade run off the edge?** A 100 mm part comes out of a 101 mm offcut with a 3 mm saw: the cut takes the spare millimetre as dust and leaves no second piece. Asking for a whole kerf there would give the 101 mm offcut a worse plan than a 100 mm one, which the spec forbids.
- **Are millimetres, to a tenth, the right unit?** The spec names none. A shop that works in inches has to convert, rounding parts and the kerf up and offcuts down.
- **Does the shop want any number of each part?** The list is taken as standing, with no quotas, so a plan may be all one part.

## Rules that must always hold
1. Every plan fits inside my offcut, with the saw's width allowed at each cut.
2. Every cut is straight and runs from edge to edge of the piece in my hands, and every part comes out at its listed size.
3. A part with a required grain direction is never turned.
4. A larger offcut never gets a less valuable plan.
5. No other way of sawing the offcut with such cuts is worth more, and the value that I'm told is that of the parts that I get.
6. A damaged table is refused, and never gives me a wrong plan.
