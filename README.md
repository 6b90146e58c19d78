# legload

Totals the load on every leg of a scaffold in whole newtons, shows where it came from, and flags the
legs that are over their limits. Every share is rounded up. Wind and buckling are left out.

    stet build -o tmp/legload
    tmp/legload examples/two_bays.layout    # or - to read standard input

It lists each standard's shares from the top down, then the totals and the verdict:

    Standard A2
    From                       Line  Load (N)  Part  Share (N)  Running total (N)
    bay west, own weight          9      1801   1/4        451                451
    bay east, own weight         10      1801   1/4        451                902
    level 2, deck in bay east    14      5000   2/6       1667               2569
    level 2, tie                 16       150   1/1        150               2719
    level 1, deck in bay west    12      3000   1/4        750               3469
    level 1, deck in bay east    13      3000   1/4        750               4219

    ...

    Standard  Total (N)  Limit (N)  Result
    A1             1201       4000  passes
    B1             1201       4000  passes
    A2             4219       4000  OVERLOADED by 219 N
    B2             3236       4000  passes
    A3             2868       4000  passes
    B3             2035       4000  passes

    FAIL: 1 leg is overloaded: A2

| Exit code | Meaning |
|-|-|
| 0 | Every leg passes. `--help` exits with 0 too, and checks nothing. |
| 1 | Some leg is overloaded. |
| 2 | The check was stopped, or the command line is wrong. It prints no totals, just the first problem that it found. |
| 3 | The report couldn't be written, as on a full disk. |
| 101, 102 | The program itself failed: `--help` couldn't be written or there's a bug (101), or memory ran out (102). |
| 141 | The report's reader went away before it was all written, as with `\| head`. |

No code above 2 says anything about the verdict.

## The layout file

Each line gives one standard or one load, and `#` begins a comment.

    standard A1 limit 12kN                  # a leg, and its allowable load
    standard B1 limit 12kN
    bay west weight 1800N on A1:1 B1:1      # a bay's own weight, and the standards under it
    deck west level 1 load 3kN              # a deck in that bay, shared as the bay is
    deck west level 2 load 3kN on A1:2 B1:1 # or in its own proportions, among the bay's standards
    tie level 2 load 400N on A1:1           # the downward load from a tie

- A force needs its unit, `N` or `kN`, with no space. It's the whole load, and not a load per area.
  One that's negative, finer than 0.001 N or above about 9.2e15 N is refused, and never rounded.
- Proportions are a ratio of whole numbers: `A1:2 B1:1` puts two thirds on A1 and one third on B1.
- A name is one word, and case matters. A bay has to come before its decks.
- A level is a whole number, and counts upward. Several decks or ties on one level all count.
- Nothing marks the end of a layout, so one that's cut short can pass without its lost loads.

## What's proved, and what's only tested

These are proved for every file that's read without a complaint:
- Each line that isn't blank or a comment becomes exactly one standard or one load, and there are no others.
- That line is in one of the forms above, and its names, level, force and proportions are taken as
  written, in N or kN. So a line in any other form stops the check, and so does a control character other than a tab.
- A deck without proportions takes its bay's, and one with its own names only its bay's standards.
- No standard or bay is given twice, even under two names that look the same. Deciding which names
  look the same is only tested, and letters from different alphabets always count as different.

These are proved for every layout:
- There are totals exactly when the layout has a standard, every standard has a limit, and every load
  gives some part to a standard and names none that's missing.
- Each share is the exact one rounded up: never below it, and less than a newton above.
- A leg has one share for each load that names it, with that load's own line, source, weight and
  parts, and no other. Its total is their sum.
- Together the legs carry at least all the weight that's written in the file.
- A leg passes exactly when its rounded total is within its own limit. "OVERLOADED by" is the fewest
  whole newtons that would have to come off for it to pass.

These are proved of the report and the exit code:
- A leg's breakdown is made from one row for each of its shares, and the running total ends at the
  leg's total. The summary is made from one row for each leg, with its total, limit and result.
- The report ends with PASS if every leg passes, and otherwise with FAIL. The exit code is then 0 or 1
  to match, or 3 if writing the report failed.
- A stopped check exits with 2, and prints nothing to standard output.

These are only tested:
- That a sound file is accepted, and which problem and line a stopped check names.
- The report's wording: how a load's source, its weight and a limit are written, the order of a
  breakdown's rows, the names after FAIL, and putting the rows into tables under the right headings.
- The command line, opening the file that it names, and exit code 141, which comes from the runtime.
  So do 101 and 102, of which only the lost `--help` is tested.

The tests use examples, a simple model that gives every row of the report on generated scaffolds, the
same scaffolds with a flaw put in, damaged files, and a scaffold of 10,000 bays.

The proofs rely on Stet's library for what a line, a word, a number and a control character are. They
cover runs that don't crash. Overflow is checked at run time, in sums that are wide enough for any file
that fits in memory.
