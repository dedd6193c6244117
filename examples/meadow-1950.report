OWNERS ON 1950-01-20
  Bert Roth    8/24  = 1/3
  Carl Weiss   7/24
  Dora Roth    3/24  = 1/8
  Fritz Roth   3/24  = 1/8
  Greta Roth   3/24  = 1/8
  Total       24/24

ILLEGIBLE FRACTIONS
  line 8  ?x  is 1/3, forced by line 16

CHAINS OF TITLE
  Bert Roth holds 1/3
    1898-03-01  line 3  Bert Roth starts with 1/2  [Land register, folio 12]
    1934-09-02  line 8  Bert Roth sells 1/6 to Carl Weiss: Bert Roth's 1/2 × 1/3  [Deed 502, water damage]

  Carl Weiss holds 7/24
    1898-03-01  line 3  Anna Roth starts with 1/2  [Land register, folio 12]
    1898-03-01  line 3  Bert Roth starts with 1/2  [Land register, folio 12]
    1921-06-14  line 7  Anna Roth sells 1/8 to Carl Weiss  [Deed 311]
    1934-09-02  line 8  Bert Roth sells 1/6 to Carl Weiss: Bert Roth's 1/2 × 1/3  [Deed 502, water damage]

  Dora Roth holds 1/8
    1898-03-01  line 3   Anna Roth starts with 1/2  [Land register, folio 12]
    1950-01-20  line 10  Anna Roth leaves 1/8 to Dora Roth: Anna Roth's 3/8 × 1/3  [Will of 1948]

  Fritz Roth holds 1/8
    1898-03-01  line 3   Anna Roth starts with 1/2  [Land register, folio 12]
    1950-01-20  line 10  Anna Roth leaves 1/8 to Fritz Roth: Anna Roth's 3/8 × 2/3 (the children of Emil Roth) × 1/2  [Will of 1948]

  Greta Roth holds 1/8
    1898-03-01  line 3   Anna Roth starts with 1/2  [Land register, folio 12]
    1950-01-20  line 10  Anna Roth leaves 1/8 to Greta Roth: Anna Roth's 3/8 × 2/3 (the children of Emil Roth) × 1/2  [Will of 1948]
