# shares

Follows the undivided shares in a property through its sales and inheritances. It prints the
present owners over a common denominator, each with a chain of title, flags any deed that gives
away more than its signer held, and fills in the illegible fractions that the documents force.

    stet build                       # writes tmp/main
    tmp/main examples/meadow.deeds   # with no file, it reads standard input

It exits with 0 if nothing is flagged, 1 if something is, 2 if the deeds can't be read or
understood, and 3 if the report can't be written.

## An example

```
# The Long Meadow, parcel 212

1898-03-01 the whole belongs to  [Land register, folio 12]
  Anna Roth
  Bert Roth

1921-06-14 Anna Roth sells 1/8 of the whole to Carl Weiss  [Deed 311]
1934-09-02 Bert Roth sells ?x of his share to Carl Weiss  [Deed 502, water damage]

1950-01-20 Anna Roth leaves her share to  [Will of 1948]
  1/3 to Dora Roth
  rest to the children of Emil Roth:
    Fritz Roth
    Greta Roth

1961-05-30 Carl Weiss holds 7/24 of the whole  [Tax roll]
1975-11-03 Fritz Roth sells 1/6 of the whole to Hans Keller  [Deed 977]
1988-04-18 Dora Roth gives ? of her share to Greta Roth  [Deed 1204, torn]
```

The report begins like this, and examples/meadow.report has all of it.

```
FLAGGED
  line 17: Fritz Roth transfers 1/6 of the whole but holds 1/8, which is 1/24 too much.

OWNERS ON 1988-04-18
  Bert Roth     8/24  = 1/3
  Carl Weiss    7/24
  Dora Roth     ?/24  = (3 - 3 × ?18)/24, between 0 and 1/8
  Fritz Roth   -1/24  rests on flagged line 17
  Greta Roth    ?/24  = (3 + 3 × ?18)/24, between 1/8 and 1/4
  Hans Keller   4/24  = 1/6  rests on flagged line 17
  Total        24/24

ILLEGIBLE FRACTIONS
  line 8   ?x   is 1/3, forced by line 16
  line 18  ?18  is unknown, between 0 and 1

CHAINS OF TITLE
  Bert Roth holds 1/3
    1898-03-01  line 3  Bert Roth starts with 1/2  [Land register, folio 12]
    1934-09-02  line 8  Bert Roth sells 1/6 to Carl Weiss: Bert Roth's 1/2 × 1/3  [Deed 502, water damage]
```

## Writing the deeds

Each entry begins with its date, as YYYY-MM-DD. Entries take effect by date, and those of one day
in the order of the file. Date an inheritance by the death, and not by the will.

| After the date | Meaning |
|-|-|
| `the whole belongs to RECEIVERS` | The opening. There's exactly one, and it's the earliest entry. |
| `NAME sells PORTION to RECEIVERS` | A transfer. `gives`, `leaves` and `conveys` work the same way. |
| `NAME holds PORTION`, `NAME holds nothing` | A statement. It moves nothing, but it's checked, and it may solve an unknown. |

- **A portion** always says what it's a fraction of: `1/4 of the whole`, or `1/4 of her share` (or
  `his`, `their`, `its` or `Anna's`), which is the share just before that entry. `the whole` and
  `her share` alone mean all of it. A statement may name someone else's share, as in
  `Carl holds 1/2 of Dora's share`.
- **The receivers** are one name, or a list indented below. In a list, `1/3 to Dora` takes a third
  of what's being divided. Those with no fraction, or with `rest to`, share the rest equally. A
  name that ends with a colon is a family branch, and its own list is indented below it.
- **An illegible fraction** is `?`, which the report calls by its line, as in `?18`. Give it a name
  such as `?x` if the same fraction appears twice. It's taken to be from 0 to 1.
- **A citation** in square brackets may end a dated line. `#` begins a comment.

An illegible fraction of a share that's itself unknown isn't linear. The report calls that amount
`amount(LINE)`, and solves it further once either factor is known. Until then a range may be wider
than it need be, and a fraction that only nonlinear equations would force stays unknown.

## What's proved, and what's only tested

Proved, for all inputs:
- The ledger that the shares come from always totals exactly one, whatever the unknowns are.
- Moving an amount in that ledger takes exactly that much from the giver, adds exactly that much to
  the receiver and changes nobody else's share, even if the giver held less.
- If a transfer's amount and its giver's holding are both known, and the amount is larger, the
  transfer gets a flag.
- Adding, subtracting, multiplying and dividing fractions is exact, and so is telling which of two
  is larger. That reducing one leaves no remainder is checked on every call. That it ends in lowest
  terms, which telling equal fractions relies on, is only tested.

Only tested: reading the deeds, working out each amount and each branch's part, reading the shares
out of the ledger and printing them, the chains of title, solving and bounding the unknowns, and
judging a transfer that depends on one. Besides examples, the tests make up true histories, blot
out some fractions, and check that every value that's filled in is the true one, that every range
holds the truth, and that every transfer that's really too large is flagged.

## Size

Numbers have no size limit. Two thousand legible deeds among a thousand owners take about 0.1 s.
What takes time is many unsolved fractions of each other's shares: among forty owners, 40 of those
took 0.4 s, 63 took 17 s, and about 80 didn't finish in 100 s.
