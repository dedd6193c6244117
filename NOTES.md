# Notes

## Rules that must always hold
1. All shares, including unresolved ones, always total exactly one, on any day, whatever is ruled.
2. Shares are exact. What a transfer takes from its giver is what its receivers get, with nothing
   rounded, and nobody else's share moves.
3. A transfer that names or hands out more than its giver holds is flagged, and never silently
   reduced. It's judged as ruled on the report's day, so a void or later one isn't, and a cut one
   is by its new portion.
4. An illegible fraction is filled in only when the documents force a single value. It's never
   filled in by assuming that a giver held enough for a fraction of the whole.
5. A line that can't be understood stops the run. It's never skipped or guessed at.
6. A statement that names someone whom no deed names changes no share, fraction or range.
7. If no values of the illegible fractions make all the statements true that aren't void, the run
   never exits with 0, whatever day is asked for.
8. Every transfer up to the report's day is carried as written, unless a ruling in force on that
   day, listed in the report, voids or cuts it.
9. A ruling on a transfer never changes what an earlier statement says about an illegible fraction.
10. No transfer dated after the day asked for moves any share in that day's report.
11. Typing a name with another of README.md's apostrophes, hyphens or forms of i, or with other
    spaces beside its punctuation, changes no share. That goes for the `'s` of `Anna's share` too.
12. A list never joins the entry above a commented-out deed. A deed counts as commented out if its
    line begins with an unindented `#`, and has only spaces or more `#` between that and a real date
    as YYYY-MM-DD. Any other comment is an ordinary one, even if it begins with an impossible date.
13. A deed that's carried with a fraction filled in as 0 is flagged.

## Other rules that a user would notice

### Reading the file
- Any kind of space indents a line, but the lines of one list have to be indented with the same ones.
- Spaces just inside a citation's brackets aren't part of it, and a ruling on `[]` is refused.
- Only one mistake is reported. A day that isn't a real date comes first, and then the first line
  that can't be understood, though one with a control character or a broken citation can come before
  an earlier one. Next is the first ruling in the file that isn't allowed, and last a day that's
  before the opening.

### Names
- Names are also one person if they differ only in invisible characters, the kind or number of
  spaces, or how an accent was typed. So are `Weiß` and `Weiss`. A symbol such as `+` counts as
  punctuation.
- A name begins with a letter, and has no keyword. The keywords are `to`, `holds` and the four verbs
  of a transfer, and in a person's name `all` and `rest`. They're in lower case, so `Mary Sells` is
  a name.
- In README.md's rules for refusing a name, `and` may be in any case, a digit may be of any script,
  and a wide parenthesis or `=` counts as a plain one.
- Owners are listed by name as first written, whatever its case. Of the apostrophes, only `’` sorts
  as `'` does. Someone whose share is zero isn't listed, and has no chain.

### Transfers
- Each entry sees the shares that the one before it left, even on the same day. So two sales of
  `1/3 of her share` sell 1/3 and then 2/9 of it. To sell two equal thirds, use one list.
- A transfer by someone who holds nothing or less is flagged, even if it's of `her share`. That's how
  a misspelled giver shows up. A deficit passes on, so someone who is at -1/6 and leaves all of their
  share leaves -1/6.
- A transfer that's too large for only some values of the unknowns is flagged as undecided.
- A deed is judged both by what it names and by what its list hands out, and only the latter is
  moved. So a sale of 3/4 by someone who holds 1/2 is too large even if its list hands out only 2/3
  of that. Its flag gives the amount that's more surely too large, or else the larger.
- Parts that total more than one are flagged and given as written, and those who share the rest get
  nothing. Parts that total less, with nobody to take the rest, are flagged, and the remainder stays
  with the giver, or for the opening with "(unassigned)". A rest of nothing is flagged too.
- A list with an illegible part is taken to add up: to exactly one, or to at most one if someone
  takes the rest. So `1/4 to Carl` and `? to Dora` force 3/4.
- A cut is compared with the deed as it's written, and not with an earlier cut. It's surely more only
  if it's more for every value that's left to the unknowns. So 1/2 of a share that may be nothing
  isn't surely more than 1/4 of it. Nor is a cut flagged if only nonlinear reasoning shows it's more.

### Statements and conflicts
- A statement that disagrees with known shares is flagged, and changes nothing.
- The flag on a statement that names someone whom no deed does gives the first such name on its line.
  A fraction that only such statements have is listed as unknown, between 0 and 1.
- A statement is flagged as not checked in full only if it has no other flag, and no conflict set it
  aside. What it depends on is judged with the forced fractions filled in. An amount that drops out
  of it doesn't count, as when it was handed back, or wholly divided among heirs. One whose value
  only another statement gives still does, as do two that would cancel only by nonlinear reasoning.
- Where lines contradict each other about an unknown, none wins. Every line that shares an unknown
  with them, directly or through other lines, goes unused, and unrelated fractions are still filled
  in. The flag blames lines of which none is spare: without any one, the program finds no conflict
  among the rest. It's on the last of them, even if that's a void deed's, or is after the day asked
  for. If it's a branch's, the whole deed counts as flagged.

### The report
- The illegible fractions of a void or cut transfer are listed, and can be filled in.
- `amount(6)` is on the shares as ruled on the report's day. One that only a statement saw, under
  other rulings, is called by the next ruling, as in `amount(6 before line 9)`, or with none by the
  last, as in `amount(6 after line 9)`.
- Such an amount is listed last, and only if the report uses it. With `--on`, so is a later fraction
  or amount, and if a statement is used after the day, so is any amount that only statements have.
  The report uses a fraction if it prints it anywhere but in a citation. It uses an amount if it
  prints it at all, even as part of a citation or a name.
- A chain of title has what the owner received and gave, and how each earlier giver came by it. It
  leaves out a predecessor's transfers to others unless they're flagged, and a share that someone
  had wholly parted with before. An owner with a flagged transfer in the chain "rests on" that line.
