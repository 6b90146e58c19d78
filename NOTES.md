# Notes

## Open questions about the spec
- **Can a tie pull upward?** The spec says "any vertical load from ties". A negative load is
  refused, since taking it off a leg would understate that leg whenever the pull isn't there.
- **Must proportions add up to a set figure?** They're taken as a ratio, so `1:3` and `25:75` mean
  the same, and the standards that are named always carry the whole load. A corner that's left out
  isn't noticed, and no part of a load can be given to the building. Nor is a slip in
  percentages noticed, such as `20:20:20:30`. Stating the whole, as in `A1:1/4`, would catch both.
- **Is a leg's limit the same all the way up?** The spec gives a leg one allowable load, so it's
  compared with the total at the foot, and levels only order the report.
- **Should the geometry be checked?** The spec gives no positions, so a bay stands on whichever
  standards it names, however many they are. Nothing checks that they're neighbors.
- **Should a layout have to mark its end?** The spec doesn't ask for that, so a file or a pipe that's
  cut short is checked as it stands if its last line can still be read, and may pass without the lost loads.
  A required last line, such as `end`, would stop that, but every existing layout would need one.
- **Should a force like `5.000N` be refused?** The point is a decimal point, so that's 5 N. Someone who
  writes thousands that way means 5 kN, and gets no warning. Refusing it would refuse `1.125N` too.
- **Should names be kept to one alphabet?** A Latin `A2` and a Cyrillic `А2` are two standards, so a leg
  that's given both ways has its load split, and may pass. The same goes for a blank character
  that Unicode doesn't list as invisible or as a space, such as the braille blank. Allowing only ASCII
  would stop both, though not `A0` for `AO`, but would refuse names in other languages.

## Rules that must always hold
1. No leg is ever understated: each share is rounded up to a whole newton, and no further.
2. A leg's total is all of its shares, from every bay, deck and tie that bears on it, and no others.
3. No weight goes missing: together the legs carry at least all that was put on the scaffold.
4. A leg passes only if its rounded total is within its limit, and the scaffold only if every leg does.
5. A load with no standard under it, or a missing limit, stops the check, with no totals printed.
6. A line that can't be understood stops the check. It's never skipped or guessed at.
7. The report shows where every newton of a total came from.

## Other rules that a user would notice
- A layout with no standards stops the check. A standard with nothing on it passes, but still needs a limit.
- A standard or a bay that's given twice stops the check, and so does a standard that's named twice
  in one load's proportions.
- Two names count as one that's given twice if they differ only in invisible characters, in unusual
  spaces such as the no-break space, or in how an accent was typed. A load still has to spell a name
  exactly as the standard's or bay's own line does.
- A standard may be given 0 parts of a load, but has to be in the layout, and some standard has to get more.
- A standard's name can't have a colon. Its line may come before or after the loads that name it.
- A force may have a plus sign, a bare point or an exponent, as in `+500N`, `.5kN` or `5e2N`.
- The file is UTF-8. A control character other than a tab stops the check, even in a comment, and so
  does a mark that changes the direction of text.
- A message writes an invisible character or an unusual space as its code, as in `A2<U+200B>`.
- Standards are reported in the file's order. Under each, the bays' own weights come first, as if they
  all acted at the top, and then decks and ties from the highest level down, in the file's order within a level.
- "OVERLOADED by" is rounded up to a whole newton.
