# Notes

## Rules that must always hold
A layout without cases is checked once, with every load at 100%, and these hold of that as of a case.
1. No leg is ever understated: each share is load times percentage times part, worked exactly and
   then rounded up to a whole newton, and no further.
2. A leg's total in a case is all of its shares, from every bay, deck and tie that bears on it and
   counts in that case, and no others. The report shows each share of every total that it gives.
3. No weight goes missing. Every load that's written counts at least in full in some case, and in each
   case the legs together carry at least all that it counts.
4. The report never plays down a leg's load. Without `--case`, no case puts more on a leg than its
   reported total. With it or without, the report gives every overloaded leg's greatest excess, and a
   case that causes it.
5. A leg passes only if its rounded total is within its limit, and the scaffold only if every leg
   does in every case. That decides the verdict and its exit code, whichever case is shown.
6. A leg's figures in a case are the same whether that case was asked for or is shown as its worst.
7. A load with no standard under it, or a missing limit, stops the check, with no totals printed,
   whichever cases the load is in.
8. A line that can't be understood stops the check. It's never skipped or guessed at, and no word is
   cut short at a `#`.

## Other rules that a user would notice
The file:
- It's UTF-8, and may begin with a byte-order mark and end its lines with CR LF.
- A control character other than a tab stops the check, even in a comment, and so does a mark that
  changes the direction of text.

Standards and loads:
- A standard's line may come before or after the loads that name it.
- A standard with nothing on it passes, but still needs a limit.
- A standard may be given 0 parts of a load, but has to be in the layout, and some standard has to get more.
- A standard that's named twice in one load's proportions stops the check.

Numbers:
- A force may have a plus sign, a bare point or an exponent, as in `+500N`, `.5kN` or `5e2N`.
- A percentage is digits and then `%`. So `050%` is 50%, and `+50%`, `50.0%` and `5e1%` stop the check.

Names:
- A standard's name can't have a colon, and a bay's may.
- The word after `group` is always the group's name, even if it's `on`.
- Only a plain `#` or `%` is special in a name. The full-width ones are like any other character, so
  `case lift1=125％` is an idle case.

The command line:
- `--case` takes the next argument as the name, even if it begins with a dash, and `--case=idle` works
  too. An empty name is a wrong command line.

The report and the messages:
- Standards are reported in the file's order. Under each, the bays' own weights come first, as if they
  all acted at the top, and then decks and ties from the highest level down, in the file's order within a level.
- A line that can't be read is reported first, then a missing limit or standard, then a case that
  lists a group that no load has, then a group that's never counted in full, and last a `--case`
  that the layout doesn't have.
- Where two loads' groups differ but look the same, the later load's line is named.
- A message writes a full-width form as it is, and not as a code, even a full-width dash or apostrophe.
