# Reviews

## 2027-01-06, at f8f7cda (after `--case`)

**No bug found.**

Tried on the built program:
- The 15 given examples, and 12,120 runs on 3,000 random layouts against a separate model in exact
  fractions, with each case chosen and with none. They had tied cases, limits within 0.001 N of the
  total, the largest forces, parts and levels, and names such as `on`, `group`, `passes` and `--help`.
  Every report and exit code matched.
- Odd forces, proportions, line endings, encodings and hidden characters, and about 35 odd command lines.
- A layout given twice, cut short or reached through a link, a report fed back in or added to its own
  layout, and input or output that's closed or full.
- Size. 10,000 bays with 10,020 cases take 1.5 s. If every case also lists all 20 lifts, 1,000 bays take
  0.8 s and 10,000 take 72 s. If every case overloads most legs, 3,000 bays take 1.3 GB. `--case` saves
  little of either. Those are far larger than a real scaffold, so they aren't counted as bugs.

### For the owner to decide
Each of these does what README.md says, but could hurt a user. Here "the example" is
examples/moving_load.layout with both limits raised to 4000N, so that it passes.

1. **A `#` in a case's name empties the case, and the scaffold can pass.** Add
   `case handover#1 lift1:100% lift2:100%` to the example. It's read as an idle case named `handover`,
   and the report says `handover  passes` and PASS, with exit code 0. Named `handover1`, the same case
   puts 5400 N on A1 and fails. README.md does say that `#` begins a comment, but its rules for a case's
   name forbid only a colon. Should a `#` in the middle of a word stop the check?
2. **With `--case`, every row can say `passes` above a FAIL** (the open question in NOTES.md). Add
   `case handover1 lift1:100% lift2:100%` to the example, and run `--case middle`. A1 shows 3900 of 4000 N
   and `passes`, and the last line is `FAIL: 1 leg is overloaded: A1`. That errs on the safe side, but
   someone who's handed only the report can't tell which case fails, or by how much.

The limits that the owner has already settled still give a PASS with no warning, as README.md says:
the first 13 lines of examples/two_bays.layout, a case line that's cut off after its first group,
`5.000N` meant as 5 kN, and a standard or a group that's spelled once in Latin and once in Cyrillic.

## 2027-01-06, at c207c2a (a second look at the same code)

**No bug found.**

Tried on the built program, where the review above didn't look:
- The ticket's "as before" rule. On 3,000 random layouts, 1,227 of which stop the check, the report,
  message and exit code match a build from before `--case` (2f08823). They're also the same with a
  byte order mark, CR LF and tabs.
- 19,924 one-character slips in the two example layouts, which both fail. None crashed, and those
  that turned the FAIL into a PASS had changed a force or added a `#`.
- Every Unicode character in a comment, and every allowed one in a standard's name. 2,363 pairs of
  names with one character composed or not, which were all caught as given twice. 16 case names such as `-`,
  `--` and `a=b`, given as `--case NAME` and as `--case=NAME`.
- 6,000 spellings of a force against exact fractions, with runs of 400 digits and exponents up to 999.
- Input or a reader that stalls for over two minutes, named and non-blocking pipes, a terminal that
  hangs up, a read that fails midway, signals while it waits for input, a limit on the report's size,
  and a layout that's replaced during 200 runs. None gave a verdict on part of a layout.
- Other large shapes: 200,000 ties on one leg, a bay on 20,000 standards, 100,000 groups in one case,
  and all 65,536 arrangements of 16 lifts on 20 bays. Each took under 2 s.

### For the owner to decide
These are in addition to the two above. Each follows the rules in NOTES.md, but could hurt a user.

1. **Names that differ only in the kind of hyphen count as different, and the scaffold can pass.**
   Here `<U+2011>` stands for the non-breaking hyphen, which text from a word processor may have:

       standard A2 limit 4kN
       bay west weight 1kN on A2:1
       deck west level 1 load 2kN group lift-1
       deck west level 1 load 2kN group lift<U+2011>1
       case one lift-1:100%
       case two lift<U+2011>1:100%

   This gives 3000 N and PASS, with exit code 0. With plain hyphens it gives 5000 N and FAIL. A leg
   that's given as both `A-2` and `A<U+2011>2` has its load split in the same way. So does one whose
   names differ by U+2010 or an en dash, by a curly apostrophe (`A'` and `A’`), or by full-width letters.
   NOTES.md counts only invisible characters, unusual spaces and accents, and README.md says that the
   comparison is only tested. But README.md also says that the check stops if two groups' names "differ
   but look the same", and the only exception that it names is letters from different alphabets.
   Should these stop the check too, or should README.md list them under Limits?
2. **A case that's written without its name, and with a slip in the colon, is an idle case.** Add
   `case lift1=125%` to the example of the review above. The report says `lift1=125%  passes` and PASS,
   with exit code 0. The case that was meant, `case overload lift1:125%`, puts 4650 N on A1 and fails.
   Either slip alone stops the check. `case lift1` and `case lift1+lift2` are idle too, and so is a
   line that's typed with full-width spaces and colons after `case `. The table of cases doesn't show
   that a case counts no group. Should it, or should a `%` in a case's name stop the check?
