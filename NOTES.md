# Notes

## Open questions about the spec
- Rule 12 knows a commented-out deed only by an unindented `#` and then a real date, as the ticket
  says. Should a mistyped date such as `# 1910-02-30` count too? For now it's an ordinary comment,
  so that deed's list can still join the one above, as README.md warns.

## Rules that must always hold
1. All shares, including unresolved ones, always total exactly one, on any day, whatever is ruled.
2. Shares are exact. What a transfer takes from its giver is what its receivers get, with nothing
   rounded, and nobody else's share moves.
3. A transfer that names or hands out more than its giver holds is flagged, and never silently
   reduced. It's judged as ruled on the report's day, so a void or later one isn't, and a cut one
   is by its new portion.
4. An illegible fraction is filled in only when the documents force a single value.
5. A line that can't be understood stops the run. It's never skipped or guessed at.
6. A statement that names someone whom no deed names changes no share, fraction or range.
7. If no values of the illegible fractions make all the statements true that aren't void, the run
   never exits with 0.
8. Every transfer up to the report's day is carried as written, unless a ruling in force on that
   day, listed in the report, voids or cuts it.
9. A ruling on a transfer never changes what an earlier statement says about an illegible fraction.
10. No transfer dated after the day asked for moves any share in that day's report.
11. Typing a name with another of README.md's apostrophes, hyphens or forms of i, or with other
    spaces beside its punctuation, changes no share.
12. A list never joins the entry above a commented-out deed.
13. A deed that's carried with a fraction filled in as 0 is flagged.

## Other rules that a user would notice
- Names are also one person if they differ only in invisible characters, the kind or number of
  spaces, or how an accent was typed. So are `Weiß` and `Weiss`. A symbol such as `+` counts as
  punctuation. Namesakes need telling apart, as in `John Roth (1850)`.
- Any of README.md's apostrophes will do in `Anna's share`.
- A name begins with a letter. One with a fraction, a number such as 0.25 or a keyword in it is
  refused. Keywords are in lower case, apart from README.md's rule on `to` and `for`. So `Mary Sells`
  is a name, and a branch's may have `all` or `rest`. A person's name with `and` in any case, a comma
  or a semicolon is refused, since that's likely to be several people. Write `&` for a firm.
- The rule against a price in a name counts a digit of any script. A wide parenthesis or `=` parts
  words as a plain one does.
- Any kind of space indents a line, but the lines of one list have to be indented with the same ones.
- Only the first line that can't be understood is reported. Whether a ruling is allowed is checked
  once all the lines have been read, and the first in the file that isn't is reported.
- Spaces just inside a citation's brackets aren't part of it. A ruling on `[]` is refused, so an
  entry needs a citation to be ruled on.
- `ruling`, `voids` and `cuts` aren't keywords in a name.
- Nobody can transfer a fraction of someone else's share.
- Each entry sees the shares that the one before it left, even on the same day. So two sales of
  `1/3 of her share` sell 1/3 and then 2/9 of it. To sell two equal thirds, use one list.
- A transfer that's too large is carried exactly as written. The receivers get all that the deed
  names, and the giver is left with a negative share. Who really loses is for the notary.
- A deficit passes on. Someone who is at -1/6 and leaves all of their share leaves -1/6, and that
  transfer is flagged too.
- A transfer by someone who holds nothing is flagged, even if it's of `her share`. That's how a
  misspelled giver shows up.
- A transfer that's too large for only some values of the unknowns is flagged as undecided. No
  fraction is ever filled in by assuming that a giver held enough for a fraction of the whole.
- Parts that total more than one are flagged and given as written, and those who share the rest get
  nothing. Parts that total less, with nobody to take the rest, are flagged, and the remainder stays
  with the giver, or for the opening with "(unassigned)". A rest of nothing is flagged too.
- A deed is judged both by what it names and by what its list hands out, and only the latter is
  moved. So a sale of 3/4 by someone who holds 1/2 is too large even if its list hands out only 2/3
  of that. Its flag gives the amount that's more surely too large, or else the larger.
- An illegible fraction is from 0 to 1, and its list is taken to add up: to exactly one, or to at most
  one if someone takes the rest. So `1/4 to Carl` and `? to Dora` force 3/4.
- A statement that disagrees with known shares is flagged, and changes nothing.
- A statement that names someone whom no deed does gets just that flag, with the first such name on
  its line, unless it's void. A fraction that only such statements have is listed as unknown,
  between 0 and 1.
- A statement that's flagged for another reason, or that a conflict set aside, isn't also flagged as
  not checked in full.
- What a statement depends on is judged with the forced fractions filled in. An amount that drops
  out of it doesn't count, as when it was handed back, or wholly divided among heirs. One whose value
  only another statement gives still does, as do two that would cancel only by nonlinear reasoning.
- Where documents contradict each other about an unknown, none wins. The conflict is flagged, and
  every line that shares an unknown with them, directly or through other lines, goes unused.
  Unrelated fractions are still filled in.
- A conflict blames lines that can't all be true, and none is spare: without any one of them, the
  program finds no conflict among the rest.
- A conflict is flagged on the last of its lines, even if that's a void deed's, or is after the day
  asked for. If it's a branch's, the whole deed counts as flagged.
- The illegible fractions of a void or cut transfer are still listed, and can still be filled in.
- A cut is compared with the deed as it's written, and not with an earlier cut. It's surely more only
  if it's more for every value that's left to the unknowns. So 1/2 of a share that may be nothing
  isn't surely more than 1/4 of it. Nor is a cut flagged if only nonlinear reasoning shows it's more.
- `amount(6)` is on the shares as ruled on the report's day. One that only a statement saw, under
  other rulings, is called by the next ruling, as in `amount(6 before line 9)`, or with none by the
  last, as in `amount(6 after line 9)`. It's listed last, and only if the report uses it.
- With `--on`, a later statement is checked against the register as it stood on its own date, and
  any conflict is flagged. So an early day's report can exit with 1 for a later line, by rule 7.
- With `--on`, a later ruling that bears on a statement, directly or by appeal, counts and is listed.
- With `--on`, the report uses a later fraction or amount if it prints it anywhere but in a citation.
  It's then listed after the day's own. If a statement is used after the day, an amount that only
  statements have is treated the same way, whatever their dates.
- A day that isn't a real date is refused before the file is read. One that's before the opening is
  refused only if the file isn't.
- Owners are listed by name. Someone whose share is zero isn't listed, and has no chain.
- A chain of title has what the owner received and gave, and how each earlier giver came by it. It
  leaves out a predecessor's transfers to others unless they're flagged, and a share that someone
  had wholly parted with before. An owner with a flagged transfer in the chain "rests on" that line.
