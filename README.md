# legload

Totals the load on every leg of a scaffold in whole newtons, shows where it came from, and flags the
legs that are over their limits. Every share is rounded up. Wind and buckling are left out.

    stet build -o tmp/legload
    tmp/legload examples/two_bays.layout    # or - to read standard input

It lists each standard's shares from the top down, then the totals and the verdict:

    Standard A2
    From                       Line  Load (N)  Part  Share (N)  Running total (N)
    bay west, own weight          9      1801   1/4        451                451
    bay east, own weight         10      1801   1/4        451                902
    level 2, deck in bay east    14      5000   2/6       1667               2569
    level 2, tie                 16       150   1/1        150               2719
    level 1, deck in bay west    12      3000   1/4        750               3469
    level 1, deck in bay east    13      3000   1/4        750               4219

    ...

    Standard  Total (N)  Limit (N)  Result
    A1             1201       4000  passes
    B1             1201       4000  passes
    A2             4219       4000  OVERLOADED by 219 N
    B2             3236       4000  passes
    A3             2868       4000  passes
    B3             2035       4000  passes

    FAIL: 1 leg is overloaded: A2

| Exit code | Meaning |
|-|-|
| 0 | Every leg passes, in every case. `--help` exits with 0 too, and checks nothing. |
| 1 | Some leg is overloaded, even if it isn't in the case that `--case` shows. |
| 2 | The check was stopped, or the command line is wrong. It prints no totals, just the first problem that it found. |
| 3 | The report couldn't be written, as on a full disk. |
| 101, 102 | The program itself failed: `--help` couldn't be written or there's a bug (101), or memory ran out (102). |
| 141 | The report's reader went away before it was all written, as with `\| head`. |

No code above 2 says anything about the verdict.

## The layout file

Each line gives one standard, one load or one case. A `#` begins a comment at the start of a line, or
after a space or a tab. Outside a comment, any other `#` stops the check, as in `top#2` or `4kN# tube`.

    standard A1 limit 12kN                  # a leg, and its allowable load
    standard B1 limit 12kN
    bay west weight 1800N on A1:1 B1:1      # a bay's own weight, and the standards under it
    deck west level 1 load 3kN              # a deck in that bay, shared as the bay is
    deck west level 2 load 3kN on A1:2 B1:1 # or in its own proportions, among the bay's standards
    tie level 2 load 400N on A1:1           # the downward load from a tie

- A force needs its unit, `N` or `kN`, with no space. It's the whole load, and not a load per area.
  One that's negative, finer than 0.001 N or above about 9.2e15 N is refused, and never rounded.
- Proportions are a ratio of whole numbers: `A1:2 B1:1` puts two thirds on A1 and one third on B1.
- A name is one word, and case matters. A bay has to come before its decks.
- A level is a whole number, and counts upward. Several decks or ties on one level all count.

## Names that look the same

A leg or a group under two names would have its load split. So the check stops if two standards, two
bays, two cases or two groups have different names that look the same. Names look the same if they
differ only in these ways, and **nothing else counts**:

- invisible characters, and unusual spaces such as the no-break space;
- how an accent was typed, or any other spelling that Unicode defines as the very same text (NFC);
- the kind of dash: `-`, U+2010 to U+2015, and U+2212;
- the kind of apostrophe: `'`, U+2018, U+2019 and U+2032;
- a full-width form, U+FF01 to U+FF5E, and its plain character.

A name that's spelled one way throughout is fine, and a load or a case has to spell a name exactly.
Messages write invisible characters and those unusual spaces, dashes and apostrophes as codes, as in
`lift<U+2011>1`.

## A moving working load

Put the loads that come and go in groups, and write a case for each arrangement of them, as
examples/moving_load.layout does:

    # One bay of three lifts. One lift is fully loaded at a time, and the one below it is half loaded.
    standard A1 limit 3800N
    standard B1 limit 3800N

    bay west weight 1800N on A1:1 B1:1
    deck west level 1 load 4kN group lift1 on A1:3 B1:1  # bricks, stacked by the wall
    deck west level 2 load 3kN group lift2
    deck west level 3 load 3kN group lift3

    case top lift3:100% lift2:50%
    case middle lift2:100% lift1:50%
    case bottom lift1:100%
    case idle

Each leg is reported in its own worst case, which is the first of those that give it its highest total:

    Standard A1, case middle
    From                                    Line  Load (N)  Factor  Part  Share (N)  Running total (N)
    bay west, own weight                       5      1800    100%   1/2        900                900
    level 2, deck in bay west, group lift2     7      3000    100%   1/2       1500               2400
    level 1, deck in bay west, group lift1     6      4000     50%   3/4       1500               3900

    Standard B1, case top
    From                                    Line  Load (N)  Factor  Part  Share (N)  Running total (N)
    bay west, own weight                       5      1800    100%   1/2        900                900
    level 3, deck in bay west, group lift3     8      3000    100%   1/2       1500               2400
    level 2, deck in bay west, group lift2     7      3000     50%   1/2        750               3150

    Case    Result
    top     passes
    middle  overloads A1
    bottom  overloads A1
    idle    passes (counts no group)

    Standard  Worst case  Total (N)  Limit (N)  Result
    A1        middle           3900       3800  OVERLOADED by 100 N
    B1        top              3150       3800  passes

    FAIL: 1 leg is overloaded: A1

- A deck or a tie may name one group, straight after its force. A bay's own weight can't.
- A case may be anywhere in the layout, and lists any number of groups, each with a whole percentage
  from 1% to 1000%. Loads without a group count at 100%, and groups that aren't listed are absent.
- A case that lists no group is idle, and its row ends with `(counts no group)`. If its name has a `%`,
  as in `case lift1=125%`, the check stops instead. A case that lists a group may be named `125%`.
- A share is load times percentage times part, worked exactly and then rounded up once.
- The names of cases and groups have no colon. A case, a group, a bay and a standard may share a name.
- The check stops if no case counts a group at 100% or more, if a case lists a group twice or one that
  no load has, if a case is given twice, or if two cases' or two groups' names differ but look the same.

## The leg loads in one case

To design the sole boards or check the slab, ask what every leg carries in one arrangement:

    tmp/legload --case idle examples/moving_load.layout

    Standard A1, case idle
    From                  Line  Load (N)  Factor  Part  Share (N)  Running total (N)
    bay west, own weight     5      1800    100%   1/2        900                900

    Standard B1, case idle
    From                  Line  Load (N)  Factor  Part  Share (N)  Running total (N)
    bay west, own weight     5      1800    100%   1/2        900                900

    Standard  Case  Total (N)  Limit (N)  Result
    A1        idle        900       3800  passes
    B1        idle        900       3800  passes

    A1 is OVERLOADED by 100 N in its worst case, middle.

    FAIL: 1 leg is overloaded: A1

- Each total and result is that case's, so a total may be below the leg's worst.
- **The verdict and the exit code still cover every case.** Here A1 passes when the scaffold is idle,
  but two other cases overload it.
- Above the verdict is a line for each leg that's overloaded in its worst case, and carries more there
  than in the chosen one. Run without `--case` to see where that load comes from, and every case's result.
- The option may come before or after the file or `-`, but only once.
- The name has to be spelled exactly as on its `case` line. If the layout has no such case, the check
  stops. A group's name isn't a case's.

## Limits

- A tie can't pull upward. A negative load is refused.
- Proportions are only a ratio, so the standards that are named carry the whole load. A corner that's
  left out isn't noticed, and nor are proportions that were meant to add up to 100 and don't.
- A leg has one limit, which is compared with the total at its foot.
- Geometry isn't checked. A bay stands on whichever standards it names, even if they aren't neighbors.
- Nothing marks the end of a layout, so one that's cut short can pass without its lost loads or cases.
- Other slips in a case, such as `case lift1+lift2` or `case handover #1 lift1:125%`, can't be told from
  an idle case, and may pass. Check that each row that says `(counts no group)` was meant to be idle.
- A case that lists some group gets no such mark, even if it was meant to list more. So
  `case lift1=125% lift2:100%` is a case named `lift1=125%` that counts only lift2.
- A point is always a decimal point, so `5.000N` is 5 N.
- Names may use any alphabet. A Latin `A2` and a Cyrillic `А2` are two standards, so a leg that's
  given both ways has its load split, and may pass. The same goes for a group, and for any other
  likeness that isn't listed above, such as `O` and `0`.

## What's proved, and what's only tested

These are proved for every file that's read without a complaint:
- Each line that isn't blank or a comment becomes exactly one standard, load or case, and there are no others.
- That line is in one of the forms above, and its names, level, force (in N or kN), group, proportions
  and percentages are taken as written. So a line in any other form stops the check, and so does a
  control character other than a tab.
- No word is cut short at a `#`. A line is read in whole words, up to the first that begins with `#`,
  and none of those has a `#` in it.
- A case with `%` in its name lists at least one group.
- A deck without proportions takes its bay's, and one with its own names only its bay's standards.
- No standard, bay or case is given twice, even under two names that look the same, and no two groups'
  names differ but look the same. Deciding which names look the same is only tested.

These are proved for every layout. Without cases, every load counts, at 100%. A leg's total is the one
in its worst case, which is the one that's reported without `--case`.
- The check stops if any of these is so, and otherwise gives totals:
  - The layout has no standards, or a standard has no limit.
  - A load has no standard under it, or names one that isn't in the layout.
  - A case lists a group that no load has, or no case counts some group at 100% or more.
  - `--case` names a case that isn't in the layout.
- No case puts more on a leg than its total, and its worst case is the first that puts that much.
- Each share is the exact one rounded up: never below it, and less than a newton above.
- A leg's total is the sum of one share from each load that names it and counts in its worst case.
  Each share keeps its load's line, source, group, weight, percentage and parts.
- The cases can't hide a load: a leg's total is at least its share of any one load at 100%.
- In each case, the legs together carry at least all the weight that it counts. Without cases, that's
  all the weight that's written in the file.
- The legs that a case overloads are exactly those over their limits in it, in the standards' order.
  If every leg passes, no case overloads any.
- A leg passes exactly when its rounded total is within its own limit. "OVERLOADED by" is the fewest
  whole newtons that would have to come off for it to pass.
- With `--case`, each leg's figure is the sum of one share from each load that names it and counts in
  the chosen case.
- A leg's figures in a case are the same whether that case was chosen or is its worst.
- If the scaffold passes, every leg passes in the chosen case.

These are proved of the end of the report and the exit code:
- With or without `--case`, the report ends with PASS if every leg passes in its worst case, and otherwise
  with FAIL. The exit code is then 0 or 1 to match, or 3 if writing the report failed.
- With `--case`, if an overloaded leg carries less in the chosen case than in its worst, the report
  names that worst case and the excess there.
- A stopped check exits with 2, and prints nothing to standard output.

Above that, the rows are proved as they're worked out, but printing them is only tested:
- A leg's breakdown has one row for each of its shares, and the running total ends at the leg's total.
- The summary has one row for each leg, with its case if there are cases, its total, limit and result.
- The table of cases has one row for each case, which says `passes` exactly when it overloads no leg,
  and ends with `(counts no group)` if it lists none.

These are only tested:
- That a sound file is accepted, and which problem and line a stopped check names.
- That every row is printed, under the right heading, and that the figures are the chosen case's with
  `--case` and each leg's worst without it.
- How the report writes a load's source, group and weight and a leg's limit, the order of a breakdown's
  rows, and which legs it names after FAIL and `overloads`.
- That the lines on legs' worst cases are in their place and order, and that there are no others.
- Reading the command line, and opening the file that it names.
- Exit code 141, and 101 when `--help` can't be written. Nothing tests 102, or 101 for a bug.

The tests use examples, a simple model that gives every row of the report on generated scaffolds, with
cases, without them and with one chosen, the same scaffolds with a flaw put in, damaged files, and a
scaffold of 10,000 bays, with 10,020 cases and with none.

The proofs rely on Stet's library for what a line, a word, a number and a control character are. They
cover runs that don't crash. Overflow is checked at run time, in sums that are wide enough for any file
that fits in memory.
