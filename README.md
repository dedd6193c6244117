# shares

`shares` is a command for a notary who has to work out who owns a property after a long run of sales
and inheritances. You write the deeds in a text file, and it prints the owners over a common
denominator, each with a chain of title. It flags any deed that gives away more than its signer
held, and fills in an illegible fraction when the other documents force its value. It can also take
a court's rulings into account, and give the owners on a past day.

## Running it

Run these two commands in this folder. The first builds the program as tmp/main, and the second runs
it on an example. If you name no file, it reads the deeds from standard input.

    stet build
    tmp/main examples/meadow.deeds

The example file holds these deeds:

```
# The Long Meadow, parcel 212

1898-03-01 the whole belongs to  [Land register, folio 12]
  Anna Roth
  Bert Roth

1921-06-14 Anna Roth sells 1/8 of the whole to Carl Weiss  [Deed 311]
1934-09-02 Bert Roth sells ?x of his share to Carl Weiss  [Deed 502, water damage]

1950-01-20 Anna Roth leaves her share to  [Will of 1948]
  1/3 to Dora Roth
  rest to the children of Emil Roth:
    Fritz Roth
    Greta Roth

1961-05-30 Carl Weiss holds 7/24 of the whole  [Tax roll]
1975-11-03 Fritz Roth sells 1/6 of the whole to Hans Keller  [Deed 977]
1988-04-18 Dora Roth gives ? of her share to Greta Roth  [Deed 1204, torn]
```

The report begins like this, and examples/meadow.report has all of it.

```
FLAGGED
  line 17: Fritz Roth transfers 1/6 of the whole but holds 1/8, which is 1/24 too much.

OWNERS ON 1988-04-18
  Bert Roth     8/24  = 1/3
  Carl Weiss    7/24
  Dora Roth     ?/24  = (3 - 3 × ?18)/24, between 0 and 1/8
  Fritz Roth   -1/24  rests on flagged line 17
  Greta Roth    ?/24  = (3 + 3 × ?18)/24, between 1/8 and 1/4
  Hans Keller   4/24  = 1/6  rests on flagged line 17
  Total        24/24

ILLEGIBLE FRACTIONS
  line 8   ?x   is 1/3, forced by line 16
  line 18  ?18  is unknown, between 0 and 1

CHAINS OF TITLE
  Bert Roth holds 1/3
    1898-03-01  line 3  Bert Roth starts with 1/2  [Land register, folio 12]
    1934-09-02  line 8  Bert Roth sells 1/6 to Carl Weiss: Bert Roth's 1/2 × 1/3  [Deed 502, water damage]
```

Fritz sold more than he held, so his deed is flagged. It's carried exactly as written, which leaves
him with a negative share, because who really loses is for you to decide. The tax roll shows that
the damaged fraction on line 8 can only be 1/3. Nothing settles the torn one on line 18, so Dora and
Greta each get a range.

The command exits with 0 if nothing is flagged, and with 1 if something is, as here. It exits with 2
if it refuses the deeds or the day, and with 3 if it can't write the report.

**Always read the list of owners.** A slip in a name can make a new owner with no flag.
[Limits](#limits) lists such traps, and [What's proved](#whats-proved-and-whats-only-tested) says
how far you can rely on the rest.

## Writing the deeds

Each entry begins with its date, as YYYY-MM-DD. Entries take effect by date, and those of one day
in the order of the file. Date an inheritance by the death, and not by the will.

| After the date | Meaning |
|-|-|
| `the whole belongs to RECEIVERS` | This is the opening. There's exactly one, and it's the earliest entry. |
| `NAME sells PORTION to RECEIVERS` | This is a transfer. `gives`, `leaves` and `conveys` work the same way. |
| `NAME holds PORTION`, `NAME holds nothing` | This is a statement. It moves nothing, but it's checked, and it may fill in an illegible fraction. |
| `ruling voids [CITATION]`, `ruling cuts [CITATION] to PORTION` | This is a ruling on the entry with that citation. |

- **A portion** always says what it's a fraction of: `1/4 of the whole`, or `1/4 of her share` (or
  `his`, `their`, `its` or `Anna's`), which is the share just before that entry. `the whole` and
  `her share` alone mean all of it. A statement may name someone else's share, as in
  `Carl holds 1/2 of Dora's share`, but not the holder's own, so it never says `her share`.
- **The receivers** are one name, or a list indented below. In a list, `1/3 to Dora` takes a third
  of what's being divided. Those with no fraction, or with `rest to`, share the rest equally. A
  name that ends with a colon is a family branch, and its own list is indented below it.
- **An illegible fraction** is `?`, which the report calls by its line, as in `?18`. Give it a name
  such as `?x` if the same fraction appears twice. It's taken to be from 0 to 1.
- **A citation** in square brackets may end a dated line. A price goes there, as in
  `[Deed 7, for 300 marks]`.
- **A comment** begins with `#`. To comment out a deed, put `#` at the very start of its dated line,
  and before each line of its list.
- **A name** may be typed in upper or lower case, and is shown as it was first written. Tell
  namesakes apart, as in `John Roth (1850)`, and write `&` in a firm's name.

## Recording a court's ruling

A ruling voids a deed or cuts it down, and the deed stays on record. Say that a court voids Fritz's
sale, and on appeal it's only cut down to what he had. You leave the deed as it is, and add:

```
1990-05-02 ruling voids [Deed 977]  [Order 12]
1991-02-11 ruling cuts [Deed 977] to his share  [Appeal 3]
```

The first brackets give the whole citation of the entry ruled on, letter for letter. The second are
the ruling's own, and are optional. examples/settled.deeds is the meadow with those two lines added.

    tmp/main examples/settled.deeds

This exits with 0, since a ruling isn't itself a flag. The report begins like this, and
examples/settled.report has all of it.

```
RULINGS
  1990-05-02  line 20  voids line 17  [Order 12]  NOT IN FORCE
  1991-02-11  line 21  cuts line 17 from 1/6 to 1/8  [Appeal 3]

OWNERS ON 1991-02-11
  Bert Roth     8/24  = 1/3
  Carl Weiss    7/24
  Dora Roth     ?/24  = (3 - 3 × ?18)/24, between 0 and 1/8
  Greta Roth    ?/24  = (3 + 3 × ?18)/24, between 1/8 and 1/4
  Hans Keller   3/24  = 1/8
  Total        24/24
```

## Asking who owned it on a given day

    tmp/main --on 1950-01-20 examples/meadow.deeds

This gives the owners and their chains at the end of that day, with the file's own line numbers. It
exits with 0, since Fritz hasn't yet sold too much. The report begins like this, and
examples/meadow-1950.report has all of it.

```
OWNERS ON 1950-01-20
  Bert Roth    8/24  = 1/3
  Carl Weiss   7/24
  Dora Roth    3/24  = 1/8
  Fritz Roth   3/24  = 1/8
  Greta Roth   3/24  = 1/8
  Total       24/24

ILLEGIBLE FRACTIONS
  line 8  ?x  is 1/3, forced by line 16
```

Later transfers move nothing, but later statements still count. Here the tax roll of 1961 fills in a
fraction of 1934.

## Limits

The program gives no warning of most of these, so check for them yourself.

**Names**
- No rule can tell every name from a slip. `Carl.`, `Carl for DM 300`, `Carl for ten marks`,
  `Dora-0.25`, `Dora (1.0)`, `Dora (half)`, `Dora & Emil` and `Dora und Emil` each become a new owner.
- A `#` cuts a name short, so `Lodge #12` and `Lodge #13` are one owner.
- Other spellings are other people. `Mary Ann`, `Maryann` and `Mary-Ann` are three, and `O'Brien`
  isn't `OBrien`, nor `J. Roth` `J Roth`, nor `Işık` `Isik`. An em dash isn't a hyphen.
- Two people are taken for one if their names differ only in the ways that the
  [fine print](#names) lists, as `Sıla` and `Sila` do.
- `Johnnie To (1955)` is refused, because it has `To` between two other words.
- `Bank of Hesse's share` is refused, unless a fraction or `all of` comes before it.

**Deeds and rulings**
- A deed that's entered twice is carried twice, and a name that's in a list twice takes two parts.
- Someone can still inherit after a deed says that she `leaves` her share, with no flag.
- `ruling voids [D1] [D2]` voids only D1, since D2 is taken for the ruling's own citation. Write one
  ruling for each deed.
- If you comment out only a deed's dated line, its list can join a list above it. That happens if
  the `#` is indented, if a word comes before the date, or if the date is impossible or isn't written
  as YYYY-MM-DD. It also happens if you erase the dated line.

**Illegible fractions**
- An illegible fraction of a share that's itself unknown can't be solved until one of the two is
  known. Until then a range may be wider than it need be, and a fraction that only nonlinear
  equations would force stays unknown.
- A statement's flag may print an `amount(LINE)` that the report doesn't explain.
- With `--on`, a later transfer can change a share that depends on an illegible fraction, through its
  lists or a statement after it. That holds even if the transfer is too large, which the day's report
  doesn't flag.

**Time and size**
- Numbers have no size limit. Two thousand legible deeds among a thousand owners take about 0.1 s.
- Many unsolved fractions of each other's shares are slow. Among forty owners, 40 of those took
  0.4 s, 63 took 17 s, and about 80 didn't finish in 100 s.
- After 350 sales among forty owners, 50 of them illegible, a tax roll of all forty took 6 s, and with
  one line wrong 2 to 7 s. Finding the lines to blame is slower if one name such as `?x` is used for
  fractions of different unknown shares. With 260 sales, that took up to 16 s.
- The shares are worked out again for each ruling that follows a statement. Among 3,000 deeds, 100
  rulings added about 0.6 s. Each time may bring in more unsolved fractions of unknown shares. With
  `--on` they're worked out at most once more, and still as far as the last statement.
- Each owner's chain is printed in full, so the report grows faster than the deeds do. Among forty
  owners who keep dealing with each other, 200 deeds gave about 1 MB, and 1,000 gave 20 MB.

## What's proved, and what's only tested

In short, it's proved that the shares total exactly one and are those that the deeds give, that a
deed which gives too much is flagged, and that a fraction is filled in only when no other value
fits. Reading your file and printing the report are only tested. So is that a fraction gets filled
in whenever it can be. [The proofs in full](#the-proofs-in-full) has the exact terms.

## The fine print

### Comments

An unindented comment whose text begins with a real date ends the entry above, and an indented line
after it is refused. `##` works the same way. Any other comment is ignored, even within a list.

### Names

A name, of a person or a branch, is refused if it has `to` between two other words, or `for` directly
before a word with a digit, in any case of letters. `Johnnie To` and `Society for the Blind` are
names, and so is `John Roth (01.03.1850)`. A name is also refused if it has a fraction or a word such
as `0.25`. A person's is refused if it has `and`, or a comma or semicolon of any script, since that's
likely to be several people. For these rules a parenthesis or `=` parts words as a space does, so
`Dora(0.25)`, `Dora=0.25`, `Dora (and Emil)` and `Carl(for 300 marks)` are refused.

One person's name may be typed in several ways. Case makes no difference, and nor does any of these:
- Any of the apostrophes ' ’ ‘ ´ \` ʼ ′ may stand for another.
- A hyphen, a no-break hyphen and an en dash count as the same.
- Spaces beside punctuation are ignored, as in `J. Roth` and `J.Roth`.
- The letters i, I, ı and İ count as the same, as in `Işık` and `IŞIK`.

### Statements and illegible fractions

A statement is flagged and not used, even if it says `holds nothing`, when it names someone who is
neither a giver nor a receiver in any deed, of any date. The opening counts as a deed, and a
branch's name isn't a person.

An illegible fraction that's forced to be 0 is filled in and carried. But each line of a transfer or
the opening where it's written is flagged, after that line's other flags, and the whole deed counts
as flagged. There's no such flag for a legible 0, a statement, a void transfer, one after the day
asked for, or a portion that a cut has replaced.

An illegible fraction of a share that's itself unknown isn't linear. The report calls that amount
`amount(LINE)`, by the first line that has those two factors, and solves it further once either is
known. A statement whose truth depends on such an amount, directly or through others, is flagged as
not checked in full if both factors stay unknown. It's still used, and may well be true.

### Rulings

Just one entry may have the citation that's ruled on. It has to take effect before the ruling, and it
can't be the opening. Only a transfer can be cut, to a legible portion of the whole or of its giver's
share, as the giver would write it. Any other ruling is refused.

A ruling may void another, on appeal. Going back from the last to take effect, each is *in force*
unless one in force voids it or rules on the same entry. It then acts from the date of that entry,
and all later transfers are worked out and judged afresh.

- **A void transfer** moves nothing, is in no chain, and has no flag about its size or its lists. Its
  people still count as named by a deed, and its lists are still taken to add up.
- **A void statement** is never used or flagged.
- **A cut transfer** is carried as if written with the new portion, and marked `CUT by line 21` in a
  chain. The report's two amounts are what the deed names and what the new portion comes to, on the
  shares as now ruled. If the second is surely more, it's carried all the same, and flagged.
- **A statement** records the register as it stood then. It's checked, and solves fractions, with
  only the rulings that take effect before it. Only its own voiding reaches back to it. An illegible
  fraction has one value throughout.

### A given day

- **Transfers and rulings of that very day** count.
- **A later transfer** moves nothing, is in no chain, and has no flag about its size or its lists. As
  with a void one, its people still count as named, and its lists are still taken to add up.
- **A later ruling that bears on a transfer,** directly or by appeal, doesn't count and isn't listed.
  So a deed that's voided or cut only later is carried as written, and a ruling on a deed that's
  overturned only later is still in force.
- **A statement** counts whatever its date. So do the rulings that bear on it, directly or by appeal,
  and they're listed. A later statement that's wrong is still flagged, so the run exits with 1.
- **An illegible fraction** that only later entries have, like `?18`, isn't listed unless the report
  uses it.

The day has to be a real date as YYYY-MM-DD, and not before the opening. It may be after the last
entry. The whole file is still read, so a bad line of any date is refused.

### The proofs in full

The proofs begin after the file has been read and put in order, and end before the report is printed.
The main claims are on `examine`, in src/findings.stet. They compare its answer with
src/meaning.stet, which works out the shares plainly.

A *reading* gives each illegible fraction a value from 0 to 1. It's *allowed* if it fits every
statement and list that involves an unknown, whatever its date. It needn't fit a line that a flagged
conflict set aside, or a statement that's void or names someone whom no deed does. Below, the deeds
are those up to the report's day, as the rulings in force then leave them.

These things are proved, for all deeds and any day:
- The listed shares total exactly one, whatever the unknowns are and whatever is ruled.
- In every allowed reading, each listed owner has the share that the deeds give them, and nobody
  else has any. So each gift is moved in full, even if its giver held less. If a deed's lists each
  total one, its gifts add up to just what it names.
- In every allowed reading, a day's shares are those of a file that ends with that day. But later
  lines help to decide which readings are allowed, so they can change what's printed, as
  [Limits](#limits) says.
- A fraction that's filled in has that value in every allowed reading, and no range leaves out the
  value of an allowed reading. So a statement that's void, or names someone whom no deed does, rules
  out no value.
- A deed is flagged if it names or hands out more than its giver holds, either in known amounts or
  in some allowed reading. An amount that's called too much really is, for every value that's left
  to the unknowns.
- A transfer is carried as written, unless a ruling that cites it is in force on the day. A cut
  changes neither its giver nor its lists.
- A ruling on a transfer, added after all the other entries, doesn't change whether any statement is
  true, in any reading.
- The lines of a conflict can't all be true, in any reading.
- A chain of title has no gap. It has what the owner received and gave, and each earlier giver's
  receipts and flagged transfers, back to where the program finds that they held nothing. Finding
  that point is only tested.
- A transfer of someone else's share is never accepted, nor is a statement that compares its
  holder's share with itself.
- Adding, subtracting, multiplying, dividing and comparing fractions is exact.

The proofs are about runs that finish, and don't rule out a crash or a very long run. Nor do they
say that any reading is allowed. If none is, the rules about allowed readings promise nothing.

The program checks on every call that reducing a fraction leaves no remainder, that everyone with a
share has a name, that an `amount(LINE)` comes after its factors, and that the search for a range ends
at a bound. It also checks that the lines picked for a conflict fail the proved solver, which is why
they can't all be true.

These things are only tested:
- Reading the deeds, telling which names are the same person, putting the entries in order of date,
  and refusing a line that can't be understood or a ruling or a day that isn't allowed.
- Printing the report, with its list of rulings and "rests on flagged", and the exit codes.
- That a chain of title is in order and has nothing extra, and the working that it shows.
- That a statement which names someone whom no deed does changes no printed share or range, and that
  a last ruling on a transfer changes no fraction's printed value or range.
- That a fraction which linear equations force does get filled in, that the lines cited for it are
  enough, and that ranges are tight.
- That some reading fits all the statements that aren't void, flagged or set aside. So it's only
  tested that a file whose statements can't all be true never exits with 0.
- That a statement about an unknown is used at all, that a conflict blames no spare line, and that it
  sets aside the lines related to it, and no others.
- The flags on lists, on statements, on a cut that gives more and on a fraction that's filled in as
  0, and that a sound transfer gets no flag.
- Which rulings and fractions a day's report lists, that a later transfer is in no chain and has no
  flag about its size or its lists, and that the day changes no fraction's value or range, and no
  statement's flag.
- That a void or later transfer's lists are used to fill in fractions, and the amount that a cut deed
  is said to name.
- That a deed which is surely too large is called that, and not just undecided.
- That fractions end in lowest terms, and that the common denominator is the least one.

Besides examples, the tests make up histories with nested lists that may not total one, repeated
illegible names, statements about others' shares, lies, rulings, and dates out of order. A plain
model plays each one out, to the end or to some day, and is compared with the flags, rulings, owners
and chains. It also tries every reading in quarters, and checks what's filled in, cited and blamed
against each.

## For a programmer

NOTES.md has the rules that must always hold. To check a change, run `stet prove --thorough` and then
`stet test --thorough --scripts`. A run goes through these modules in src/, in this order:

1. `outline` and `parse` read the file into `deeds`, and `naming` has the rules for names.
2. `replay` goes through the entries as the rulings and the day have them. `history` carries each one
   into the `ledger`, and `lists` divides it among its receivers. What's said of the unknowns goes
   into the `puzzle`, and `glossary` records where each is mentioned.
3. `solve` finds what's forced, with help from `scout` if lines conflict.
4. `findings` puts together the `flags`, the `owners` and each `chain`, and `report` words them.

A module's tests are beside it, and those of the whole command are in src/command/, by subject.
src/meaning.stet, src/stories.tests, src/helpers.tests and the scripts in test/ check the program,
so keep them apart from its code, however alike they look.
