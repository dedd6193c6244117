# Reviews

## 2027-01-09, after `--on`

### What I tried
- 12,000 random histories with nested lists, repeated illegible names, lies, rulings and appeals,
  each to the end and on two days, against a separate model that tries every reading in quarters.
  No printed share, range, filled-in fraction or working was wrong, and no oversized deed was missed.
- 60,000 such histories for rule 7. Each run that exited with 0 had a reading that fits every line.
- Odd days for `--on`, odd names, CR LF, an empty file, a file twice over, a report as input, a full
  disk, and branches 5,000 deep. Nothing panicked.
- Up to 1,000 deeds among forty owners, and up to 120 illegible fractions, with and without rulings
  and a mistyped statement.

### Bug: one person becomes two, by how an apostrophe was typed
```
1900-01-01 the whole belongs to Anna
1910-01-01 Anna sells 1/4 of the whole to Sean O'Brien
1920-01-01 Anna sells 1/4 of the whole to Sean O´Brien
1930-01-01 Sean O'Brien leaves his share to Dora
```
Line 3 has ´ (U+00B4), which is often typed for an apostrophe on a German keyboard.

- **Right answer:** Anna 1/2 and Dora 1/2. NOTES.md says that names which differ only in case,
  spacing, or how an apostrophe was typed are one person.
- **What it did:** Anna 1/2, Dora 1/4 and Sean O´Brien 1/4, with no flag, and exit 0.

Sean is also split by ‘ (U+2018), ʼ (U+02BC) and a backtick. Only ’ (U+2019) worked. Against the same
rule, `J. Roth` and `J.Roth` are two owners, and so are `Ilhan Işık` and `ILHAN IŞIK`.

### For the owner to decide
These follow README.md or NOTES.md, but could hurt a user. The first two begin with these lines, and
are run with `--on 1950-01-01`.
```
1900-01-01 the whole belongs to
  Anna
  Bert
1910-01-01 Anna sells ?x of her share to Carl
```
1. **A day's share can rest on a later deed that's too large, with no warning.** Add
   `1960-01-01 Bert sells 3/4 of the whole to Carl` and `1970-01-01 Carl holds 7/8 of the whole`.
   Carl has 1/8 in 1950, "forced by line 6", and the run exits with 0, though Bert held only 1/2.
   Change the 1960 deed to 5/8, and Carl has 1/4 in 1950. Is that allowed by "no transfer dated
   after the day moves any share", and should the report say what the value rests on?
2. **A later deed's list can fill in a day's shares, or blank them and be flagged.** Add a will of
   1960 in which Bert leaves his share `?x to Dora` and `1/2 to Emil`. Carl then has 1/4 in 1950.
   Put `1920-01-01 Carl holds 1/6 of the whole` before it, and Carl's share is unknown, the will is
   flagged as a conflict, and the run exits with 1. The ticket says that later transfers have no flag
   about their lists. Both of these belong with the open question in NOTES.md.
3. **A `#` in a name cuts it short.** Sales to `Lodge #12` and `Lodge #13` go to one owner, `Lodge`,
   with exit 0, since the rest of each line is a comment.
4. **A deed that's entered twice is carried twice,** with exit 0 if its giver has enough, even when
   the date, the words and the citation are all the same.
5. **A slip in a receiver's name makes a new owner,** with exit 0: `Carl.`, `Carl for DM 300` and
   `Carl (Deed 5)` all did. A later statement about Carl can then fill in a fraction wrongly.
6. **One mistyped statement can make a fast file slow.** I made four files of 400 sales and wills
   among forty owners, with 80 illegible fractions that are each settled by the next line. Each took
   0.1 s. With the last statement a tenth too high they took 39 to 111 s, since a conflict leaves
   the related fractions unsolved. README.md warns only of unsolved ones. With 200 deeds it stayed
   under a second.
