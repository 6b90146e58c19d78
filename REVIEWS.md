# Reviews

## 2027-01-06, at f8f7cda (after `--case`)

**No bug found.**

Tried on the built program:
- The 15 given examples, and 12,120 runs on 3,000 random layouts against a separate model in exact
  fractions, with each case chosen and with none. They had tied cases, limits within 0.001 N of the
  total, the largest forces, parts and levels, and names such as `on`, `group`, `passes` and `--help`.
  Every report and exit code matched.
- Odd forces, proportions, line endings, encodings and hidden characters, and about 35 odd command lines.
- A layout given twice, cut short or reached through a link, a report fed back in or added to its own
  layout, and input or output that's closed or full.
- Size. 10,000 bays with 10,020 cases take 1.5 s. If every case also lists all 20 lifts, 1,000 bays take
  0.8 s and 10,000 take 72 s. If every case overloads most legs, 3,000 bays take 1.3 GB. `--case` saves
  little of either. Those are far larger than a real scaffold, so they aren't counted as bugs.

### For the owner to decide
Each of these does what README.md says, but could hurt a user. Here "the example" is
examples/moving_load.layout with both limits raised to 4000N, so that it passes.

1. **A `#` in a case's name empties the case, and the scaffold can pass.** Add
   `case handover#1 lift1:100% lift2:100%` to the example. It's read as an idle case named `handover`,
   and the report says `handover  passes` and PASS, with exit code 0. Named `handover1`, the same case
   puts 5400 N on A1 and fails. README.md does say that `#` begins a comment, but its rules for a case's
   name forbid only a colon. Should a `#` in the middle of a word stop the check?
2. **With `--case`, every row can say `passes` above a FAIL** (the open question in NOTES.md). Add
   `case handover1 lift1:100% lift2:100%` to the example, and run `--case middle`. A1 shows 3900 of 4000 N
   and `passes`, and the last line is `FAIL: 1 leg is overloaded: A1`. That errs on the safe side, but
   someone who's handed only the report can't tell which case fails, or by how much.

The limits that the owner has already settled still give a PASS with no warning, as README.md says:
the first 13 lines of examples/two_bays.layout, a case line that's cut off after its first group,
`5.000N` meant as 5 kN, and a standard or a group that's spelled once in Latin and once in Cyrillic.
