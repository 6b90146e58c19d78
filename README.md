# legload

legload is a command that tells a scaffold's designer how much each leg carries, and whether any leg
is overloaded. You describe the scaffold in a text file, called a layout. It totals each leg's load in
whole newtons, and shows where that load came from. It leaves out wind and buckling.

- A **standard** is an upright leg of the scaffold. Its **limit** is the load that it's allowed to carry.
- A **bay** is the rectangle between neighboring standards, and has a weight of its own.
- A **deck** is a working platform in a bay, at some level.
- A **tie** fastens the scaffold to the building, and may put a downward load on it.
- A **lift** is one level of the scaffold, like a story of a building.

You say in what proportions each load is divided among the standards under it. Each standard's
**share** is rounded up, so no leg's load is ever understated.

## Checking a scaffold

This layout is in examples/one_bay.layout:

    # One bay on four standards. The A standards are by the wall.
    standard A1 limit 2kN
    standard B1 limit 2kN
    standard A2 limit 2kN
    standard B2 limit 2kN

    bay west weight 1800N on A1:1 B1:1 A2:1 B2:1       # shared equally
    deck west level 1 load 4kN on A1:2 B1:1 A2:2 B2:1  # bricks, stacked by the wall
    tie level 2 load 400N on A2:1

Build the program and run it, from the project's top folder:

    stet build -o tmp/legload
    tmp/legload examples/one_bay.layout

It lists each standard's shares from the top down, and then gives the totals and the verdict:

    Standard A1
    From                       Line  Load (N)  Part  Share (N)  Running total (N)
    bay west, own weight          7      1800   1/4        450                450
    level 1, deck in bay west     8      4000   2/6       1334               1784

    Standard B1
    From                       Line  Load (N)  Part  Share (N)  Running total (N)
    bay west, own weight          7      1800   1/4        450                450
    level 1, deck in bay west     8      4000   1/6        667               1117

    Standard A2
    From                       Line  Load (N)  Part  Share (N)  Running total (N)
    bay west, own weight          7      1800   1/4        450                450
    level 2, tie                  9       400   1/1        400                850
    level 1, deck in bay west     8      4000   2/6       1334               2184

    Standard B2
    From                       Line  Load (N)  Part  Share (N)  Running total (N)
    bay west, own weight          7      1800   1/4        450                450
    level 1, deck in bay west     8      4000   1/6        667               1117

    Standard  Total (N)  Limit (N)  Result
    A1             1784       2000  passes
    B1             1117       2000  passes
    A2             2184       2000  OVERLOADED by 184 N
    B2             1117       2000  passes

    FAIL: 1 leg is overloaded: A2

A2 takes two of the deck's six parts, which is 1333.3 N and counts as 1334 N. With its quarter of the
bay and all of the tie, that puts it over its limit.

In examples/two_bays.layout, the middle legs take load from two bays. To read a layout from standard
input, write `-` in place of the file's name.

## Exit codes

| Exit code | Meaning |
|-|-|
| 0 | Every leg passes, in every case. `--help` exits with 0 too, and checks nothing. |
| 1 | Some leg is overloaded, even if it isn't in the case that `--case` shows. |
| 2 | The check was stopped, or the command line is wrong. It prints no totals, just the first problem that it found. |
| 3 | The report couldn't be written, as on a full disk. |
| 101, 102 | The program itself failed: `--help` couldn't be written or there's a bug (101), or memory ran out (102). |
| 141 | The report's reader went away before it was all written, as with `\| head`. |

No code above 2 says anything about the verdict.

## The layout file

Each line gives one standard, one load or one [case](#a-moving-working-load). A `#` begins a comment at
the start of a line, or after a space or a tab. Outside a comment, any other `#` stops the check, as in
`top#2` or `4kN# tube`.

    standard A1 limit 12kN                  # a leg, and its allowable load
    standard B1 limit 12kN
    bay west weight 1800N on A1:1 B1:1      # a bay's own weight, and the standards under it
    deck west level 1 load 3kN              # a deck in that bay, shared as the bay is
    deck west level 2 load 3kN on A1:2 B1:1 # or in its own proportions, among the bay's standards
    tie level 2 load 400N on A1:1           # the downward load from a tie

- A force needs its unit, `N` or `kN`, with no space. It's the whole load, and not a load per area.
  One that's negative, finer than 0.001 N or above about 9.2e15 N is refused, and never rounded.
- Proportions are a ratio of whole numbers: `A1:2 B1:1` puts two thirds on A1 and one third on B1.
- A name is one word, and case matters. A bay has to come before its decks.
- A level is a whole number, and counts upward. Several decks or ties on one level all count.

The check stops, with a message and no totals, if:

- a line can't be understood, or a standard or a bay is given twice;
- the layout has no standards, or a standard has no limit;
- a load has no standard under it, or names one that isn't in the layout.

## Names that look the same

A leg or a group under two names would have its load split. So the check stops if two standards, two
bays, two cases or two groups have different names that look the same. Names look the same if they
differ only in these ways, and **nothing else counts**:

- invisible characters, and unusual spaces such as the no-break space;
- how an accent was typed, or any other spelling that Unicode defines as the very same text (NFC);
- the kind of dash: `-`, U+2010 to U+2015, and U+2212;
- the kind of apostrophe: `'`, U+2018, U+2019 and U+2032;
- a full-width form, U+FF01 to U+FF5E, and its plain character.

A name that's spelled one way throughout is fine, and a load or a case has to spell a name exactly.
Messages write invisible characters and those unusual spaces, dashes and apostrophes as codes, as in
`lift<U+2011>1`.

## A moving working load

Workers and materials move from lift to lift, so not every load is there at once. A **group** is a set of
loads that come and go together, and a **case** is one arrangement, which says how much of each group
counts. The scaffold passes only if every leg does in every case. This is examples/moving_load.layout:

    # One bay of three lifts. One lift is fully loaded at a time, and the one below it is half loaded.
    standard A1 limit 3800N
    standard B1 limit 3800N

    bay west weight 1800N on A1:1 B1:1
    deck west level 1 load 4kN group lift1 on A1:3 B1:1  # bricks, stacked by the wall
    deck west level 2 load 3kN group lift2
    deck west level 3 load 3kN group lift3

    case top lift3:100% lift2:50%
    case middle lift2:100% lift1:50%
    case bottom lift1:100%
    case idle

Each leg is reported in its own worst case, which is the first of those that give it its highest total:

    tmp/legload examples/moving_load.layout

    Standard A1, case middle
    From                                    Line  Load (N)  Factor  Part  Share (N)  Running total (N)
    bay west, own weight                       5      1800    100%   1/2        900                900
    level 2, deck in bay west, group lift2     7      3000    100%   1/2       1500               2400
    level 1, deck in bay west, group lift1     6      4000     50%   3/4       1500               3900

    Standard B1, case top
    From                                    Line  Load (N)  Factor  Part  Share (N)  Running total (N)
    bay west, own weight                       5      1800    100%   1/2        900                900
    level 3, deck in bay west, group lift3     8      3000    100%   1/2       1500               2400
    level 2, deck in bay west, group lift2     7      3000     50%   1/2        750               3150

    Case    Result
    top     passes
    middle  overloads A1
    bottom  overloads A1
    idle    passes (counts no group)

    Standard  Worst case  Total (N)  Limit (N)  Result
    A1        middle           3900       3800  OVERLOADED by 100 N
    B1        top              3150       3800  passes

    FAIL: 1 leg is overloaded: A1

- A deck or a tie may name one group, straight after its force. A bay's own weight can't.
- A case may be anywhere in the layout, and lists any number of groups, each with a whole percentage
  from 1% to 1000%. Loads without a group count at 100%, and groups that aren't listed are absent.
- A case that lists no group is idle, and its row ends with `(counts no group)`. If its name has a `%`,
  as in `case lift1=125%`, the check stops instead. A case that lists a group may be named `125%`.
- A share is load times percentage times part, worked exactly and then rounded up once.
- The names of cases and groups have no colon. A case, a group, a bay and a standard may share a name.
- The check stops if no case counts a group at 100% or more, if a case lists a group twice or one that
  no load has, if a case is given twice, or if two cases' or two groups' names differ but look the same.

## The leg loads in one case

To design the sole boards or check the slab, ask what every leg carries in one arrangement:

    tmp/legload --case idle examples/moving_load.layout

    Standard A1, case idle
    From                  Line  Load (N)  Factor  Part  Share (N)  Running total (N)
    bay west, own weight     5      1800    100%   1/2        900                900

    Standard B1, case idle
    From                  Line  Load (N)  Factor  Part  Share (N)  Running total (N)
    bay west, own weight     5      1800    100%   1/2        900                900

    Standard  Case  Total (N)  Limit (N)  Result
    A1        idle        900       3800  passes
    B1        idle        900       3800  passes

    A1 is OVERLOADED by 100 N in its worst case, middle.

    FAIL: 1 leg is overloaded: A1

- Each total and result is that case's, so a total may be below the leg's worst.
- **The verdict and the exit code still cover every case.** Here A1 passes when the scaffold is idle,
  but two other cases overload it.
- Above the verdict is a line for each leg that's overloaded in its worst case, and carries more there
  than in the chosen one. Run without `--case` to see where that load comes from, and every case's result.
- The option may come before or after the file or `-`, but only once.
- The name has to be spelled exactly as on its `case` line. If the layout has no such case, the check
  stops. A group's name isn't a case's.

## Limits

- A tie can't pull upward. A negative load is refused.
- Proportions are only a ratio, so the standards that are named carry the whole load. A corner that's
  left out isn't noticed, and nor are proportions that were meant to add up to 100 and don't.
- A leg has one limit, which is compared with the total at its foot.
- Geometry isn't checked. A bay stands on whichever standards it names, even if they aren't neighbors.
- Nothing marks the end of a layout, so one that's cut short can pass without its lost loads or cases.
- Other slips in a case, such as `case lift1+lift2` or `case handover #1 lift1:125%`, can't be told from
  an idle case, and may pass. Check that each row that says `(counts no group)` was meant to be idle.
- A case that lists some group gets no such mark, even if it was meant to list more, and may have `%`
  anywhere in its name. So `case lift1=125% lift2:100%` is a case named `lift1=125%` that counts only lift2.
- A point is always a decimal point, so `5.000N` is 5 N.
- Names may use any alphabet. A Latin `A2` and a Cyrillic `А2` are two standards, so a leg that's
  given both ways has its load split, and may pass. The same goes for a group, and for any other
  likeness that isn't listed above, such as `O` and `0`.

## What's proved, and what's only tested

Stet's compiler proves these for every layout:

- **A file that's accepted is read as it's written.** No line is skipped or cut short, no figure is
  changed, and no standard, bay or case is given twice.
- **An incomplete layout gets no totals.** Once its lines are read, the check stops exactly when a
  standard or a limit is missing, a load has no standard under it, the groups and cases don't fit, or
  `--case` names no case. It then exits with 2, and prints nothing to standard output.
- **No leg is understated.** Each share is the exact one rounded up, and a leg's total in a case is its
  share of every load that counts there. Together the legs carry at least all that weight.
- **The worst case is the worst.** No case puts more on a leg, and cases can't hide a load from it.
  A leg's figures in that case are the same if `--case` chooses it.
- **The verdict is right.** A leg passes exactly when its total is within its limit, and "OVERLOADED by"
  is the excess, rounded up to a whole newton. The report ends with PASS exactly when every leg passes in
  every case, and the exit code matches unless the report couldn't be written.
- **`--case` hides no overload.** If an overloaded leg carries more in its worst case than in the chosen
  one, the report names that case and the excess.

These are only tested:

- A well-formed file can be read, and a stopped check names the right problem and line.
- The names that count as looking the same are the ones listed above.
- The report prints every row, for the right case, in order and under the right headings. It writes
  labels, loads and limits correctly, and lists the right legs as overloaded. The shares, totals and
  results in the rows are proved before they're printed.
- The command line is read correctly, and the file that it names is opened.
- The exit code is 141 if the reader goes away, and 101 if `--help` can't be written. Nothing tests 102,
  or 101 for a bug.

The tests use this page's examples and others, generated scaffolds that are compared with a simple
model, damaged files, and a scaffold of 10,000 bays with 10,020 cases.

The proofs rely on Stet's library for what a line, a word, a number and a control character are. They
cover runs that don't crash. Overflow is checked at run time, in sums that are wide enough for any file
that fits in memory.
