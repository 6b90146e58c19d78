# Notes

## Open questions about the spec
- `case lift1=125% lift2:100%` has lost its name and a colon, but it lists a group. So it's accepted as
  a case named `lift1=125%` that counts only lift2, its row has no mark, and it may pass. The ticket lets
  such a case have `%` in its name, as in `125%`. Should only a name like that, digits and then `%`, be allowed?

## Rules that must always hold
A layout without cases is checked once, with every load at 100%, and these hold of that as of a case.
1. No leg is ever understated: each share is load times percentage times part, worked exactly and
   then rounded up to a whole newton, and no further.
2. A leg's total in a case is all of its shares, from every bay, deck and tie that bears on it and
   counts in that case, and no others.
3. No counted weight goes missing: in each case, the legs together carry at least all that it counts.
4. No case puts more on a leg than its reported total, unless `--case` asked for the totals in one case.
5. A leg passes only if its rounded total is within its limit, and the scaffold only if every leg
   does in every case. So `--case` never changes the verdict, or the exit code that goes with it.
6. Every load that's written counts at least in full in some case.
7. A load with no standard under it, or a missing limit, stops the check, with no totals printed,
   whichever cases the load is in.
8. A line that can't be understood stops the check. It's never skipped or guessed at.
9. The report shows where every newton of a reported total came from.
10. A leg's figures in a case are the same whether that case was asked for or is shown as its worst.
11. No word is ever cut short at a `#`.
12. Whichever case is shown, the report gives every overloaded leg's greatest excess, and a case that causes it.

## Other rules that a user would notice
- A layout with no standards stops the check. A standard with nothing on it passes, but still needs a limit.
- A standard or a bay that's given twice stops the check, and so does a standard that's named twice
  in one load's proportions.
- Where two loads' groups differ but look the same, the later load's line is named.
- A percentage is digits and then `%`. So `050%` is 50%, and `+50%`, `50.0%` and `5e1%` stop the check.
- Only a plain `#` or `%` is special in a name. The full-width ones are like any other character, so
  `case lift1=125％` is an idle case.
- The word after `group` is always the group's name, even if it's `on`.
- A line that can't be read is reported first, then a missing limit or standard, then a case that
  lists a group that no load has, then a group that's never counted in full, and last a `--case`
  that the layout doesn't have.
- `--case` takes the next argument as the name, even if it begins with a dash, and `--case=idle` works
  too. An empty name is a wrong command line, and so is giving the option twice with the same name.
- A standard may be given 0 parts of a load, but has to be in the layout, and some standard has to get more.
- A standard's name can't have a colon. Its line may come before or after the loads that name it.
- A force may have a plus sign, a bare point or an exponent, as in `+500N`, `.5kN` or `5e2N`.
- The file is UTF-8. A control character other than a tab stops the check, even in a comment, and so
  does a mark that changes the direction of text.
- A message writes a full-width form as it is, and not as a code, even a full-width dash or apostrophe.
- Standards are reported in the file's order. Under each, the bays' own weights come first, as if they
  all acted at the top, and then decks and ties from the highest level down, in the file's order within a level.
- "OVERLOADED by" is rounded up to a whole newton.
