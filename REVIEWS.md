# Reviews

## 2027-01-09, after `--on`

### What I tried
- 12,000 random histories with nested lists, repeated illegible names, lies, rulings and appeals,
  each to the end and on two days, against a separate model that tries every reading in quarters.
  No printed share, range, filled-in fraction or working was wrong, and no oversized deed was missed.
- 60,000 such histories for rule 7. Each run that exited with 0 had a reading that fits every line.
- Odd days for `--on`, odd names, CR LF, an empty file, a file twice over, a report as input, a full
  disk, and branches 5,000 deep. Nothing panicked.
- Up to 1,000 deeds among forty owners, and up to 120 illegible fractions, with and without rulings
  and a mistyped statement.

### Bug: one person becomes two, by how an apostrophe was typed
```
1900-01-01 the whole belongs to Anna
1910-01-01 Anna sells 1/4 of the whole to Sean O'Brien
1920-01-01 Anna sells 1/4 of the whole to Sean O´Brien
1930-01-01 Sean O'Brien leaves his share to Dora
```
Line 3 has ´ (U+00B4), which is often typed for an apostrophe on a German keyboard.

- **Right answer:** Anna 1/2 and Dora 1/2. NOTES.md says that names which differ only in case,
  spacing, or how an apostrophe was typed are one person.
- **What it did:** Anna 1/2, Dora 1/4 and Sean O´Brien 1/4, with no flag, and exit 0.

Sean is also split by ‘ (U+2018), ʼ (U+02BC) and a backtick. Only ’ (U+2019) worked. Against the same
rule, `J. Roth` and `J.Roth` are two owners, and so are `Ilhan Işık` and `ILHAN IŞIK`.

### For the owner to decide
These follow README.md or NOTES.md, but could hurt a user. The first two begin with these lines, and
are run with `--on 1950-01-01`.
```
1900-01-01 the whole belongs to
  Anna
  Bert
1910-01-01 Anna sells ?x of her share to Carl
```
1. **A day's share can rest on a later deed that's too large, with no warning.** Add
   `1960-01-01 Bert sells 3/4 of the whole to Carl` and `1970-01-01 Carl holds 7/8 of the whole`.
   Carl has 1/8 in 1950, "forced by line 6", and the run exits with 0, though Bert held only 1/2.
   Change the 1960 deed to 5/8, and Carl has 1/4 in 1950. Is that allowed by "no transfer dated
   after the day moves any share", and should the report say what the value rests on?
2. **A later deed's list can fill in a day's shares, or blank them and be flagged.** Add a will of
   1960 in which Bert leaves his share `?x to Dora` and `1/2 to Emil`. Carl then has 1/4 in 1950.
   Put `1920-01-01 Carl holds 1/6 of the whole` before it, and Carl's share is unknown, the will is
   flagged as a conflict, and the run exits with 1. The ticket says that later transfers have no flag
   about their lists. Both of these belong with the open question in NOTES.md.
3. **A `#` in a name cuts it short.** Sales to `Lodge #12` and `Lodge #13` go to one owner, `Lodge`,
   with exit 0, since the rest of each line is a comment.
4. **A deed that's entered twice is carried twice,** with exit 0 if its giver has enough, even when
   the date, the words and the citation are all the same.
5. **A slip in a receiver's name makes a new owner,** with exit 0: `Carl.`, `Carl for DM 300` and
   `Carl (Deed 5)` all did. A later statement about Carl can then fill in a fraction wrongly.
6. **One mistyped statement can make a fast file slow.** I made four files of 400 sales and wills
   among forty owners, with 80 illegible fractions that are each settled by the next line. Each took
   0.1 s. With the last statement a tenth too high they took 39 to 111 s, since a conflict leaves
   the related fractions unsolved. README.md warns only of unsolved ones. With 200 deeds it stayed
   under a second.

## 2027-01-09, a second look

The code hasn't changed since the review above, so its bug and its six questions still stand.

### What I tried
- 9,570 random histories with only linear unknowns, against exact corners of the allowed values, and
  not just quarters. Every forced fraction was filled in, every range was tight, the cited lines were
  enough, no conflict blamed a spare line, and no sound deed was called too large.
- 30,000 with unknown fractions of unknown shares, against their exact extremes. No oversized deed
  was missed. Ranges were too wide, and a deed needlessly undecided, only in files with other flags.
- 30,000 with statements and rulings, each to the end and on two days. The day changed no fraction
  and no statement's flag, and each filled-in value came back from just its cited statements.
- Odd fractions, dates, arguments and line separators, UTF-16, a link, two files joined, and an
  example cut short at every byte. Nothing panicked.
- 20,000 heirs in a list, 1,000 illegible parts, 4,000 statements, and numbers of 20,000 digits. The
  slowest took 6 s. Tax rolls after many deeds were slower, as in bug 1.

### Bugs, worst first
**1. One wrong line in a tax roll takes a run from under a second to four minutes.** This prints 350
sales among forty owners, 50 of them illegible, and then a roll with its first line a tenth too low.
```python
from fractions import Fraction as F
held = [F(1, 40)] * 40
print("1900-01-01 the whole belongs to", *(f"  P{p}" for p in range(40)), sep="\n")
for i in range(350):
    giver, buyer, part = 7 * i % 40, (7 * i + 1 + 11 * i % 39) % 40, F(1, 2 + i % 3)
    print(f"1950-01-01 P{giver} sells {part if i % 7 else '?'} of her share to P{buyer}")
    held[buyer] += held[giver] * part
    held[giver] *= 1 - part
held[0] *= F(9, 10)
for p in range(40): print(f"2000-01-01 P{p} holds {held[p]} of the whole")
```
- **Right answer:** the same report, in seconds. It has one conflict, and fills nothing in. Without
  the roll, the same 50 fractions stay unsolved, and the same table of owners takes 0.3 s.
- **What it did:** it took about four minutes, and 11 s with the roll correct.

Question 6 above put such times down to unsolved fractions, which README.md warns of. The run without
the roll shows that those aren't enough to explain it. Smaller files are hit too: of 28 random ones
with 200 deeds, 30 illegible fractions and one wrong line in a roll, five took 14 to 25 s.

**2. A share or a second heir can still pass as part of a name.**
```
1900-01-01 the whole belongs to Anna
1910-01-01 Anna leaves her share to
  Dora(0.25)
  Emil(0.75)
```
- **Right answer:** exit 2, as for `Dora (0.25)`. NOTES.md refuses a name with a number such as 0.25.
- **What it did:** `Dora(0.25)` and `Emil(0.75)` got 1/2 each, with no flag, and exit 0.

`Dora=0.25` passes too. NOTES.md also refuses `and`, a comma and `(for 300 marks)`, but each of
`Dora (and Emil)`, `علي، حسن` (with the Arabic comma) and `Carl(for 300 marks)` became one owner.

**3. A sound deed is refused if the second word of its giver's name is `of`.**
```
1900-01-01 the whole belongs to Bank of Hesse
1910-01-01 Bank of Hesse sells Bank of Hesse's share to Carl
```
- **Right answer:** Carl has the whole, as he does if it's `Hesse Bank`. README.md allows `Anna's`
  for `her`, and `her share` alone.
- **What it did:** exit 2, with `line 2: expected a fraction such as 3/8, ? or ?x, and not "Bank"`.

So are `Bert holds Estate of Anna's share` and a cut `to Bank of Hesse's share`. Putting `all of`
before the name got the deed through.

**4. A flag can give its amounts by a name that the report never explains.**
```
1900-01-01 the whole belongs to Anna
1910-01-01 Anna sells ?x of her share to Carl
1920-01-01 Carl leaves his share to
  ?y to Dora
  ?y to Emil
1930-01-01 Anna holds 1/2 of the whole
1940-01-01 Anna sells 1/8 of the whole to Dora
1950-01-01 Dora holds Emil's share
```
- **Right answer:** Dora is said to hold 1/4, but the transfers give 3/8. Both fractions are filled
  in, and README.md says that an `amount(LINE)` is solved once either factor is known.
- **What it did:** `Dora is said to hold amount(4), but the transfers give 1/8 + amount(4).` Nothing
  else in the report has `amount(4)`. The flag is deserved, and the shares are right.

### For the owner to decide
These follow README.md or NOTES.md, but could hurt a user. Each exits with 0, and has no flag.

1. **An illegible fraction can be filled in as 0, and its receiver drops out of the owners.** A will
   of `1/2 to Carl`, `1/2 to Dora` and `? to Emil` leaves Emil out, though `rest to Emil` would be
   flagged. A buyer of `? of her share` drops out too, if a stale tax roll still gives the seller her
   old share. No deed gives someone nothing, so should a forced 0 be flagged?
2. **Commenting out a deed's dated line gives its list to the entry above,** if that ends in a list,
   even across a blank line. After an opening that lists Anna and Bert, a will to Dora and Emil with
   `#` before its date made all four first owners, with 1/4 each.
3. **`ruling voids [D1] [D2]` voids only the first deed.** The second brackets are taken for the
   ruling's own citation, even when a deed has that one, so D2 is still carried.
4. **Someone who has left her whole share can inherit later.** If Anna `leaves her share` in 1910, and
   a will of 1920 names Anna, she's a present owner. That's either an heir who died first, or a
   namesake.
5. **Two heirs in one list can become one.** `Dora`, `Emil` and `Dora` gave Dora two thirds, and
   `Hans Weiß` and `Hans Weiss` were one owner. The other way round, `Anne-Marie` is two owners if one
   has a no-break hyphen (U+2011), which looks the same.
