RULINGS
  1990-05-02  line 20  voids line 17  [Order 12]  NOT IN FORCE
  1991-02-11  line 21  cuts line 17 from 1/6 to 1/8  [Appeal 3]

OWNERS ON 1991-02-11
  Bert Roth     8/24  = 1/3
  Carl Weiss    7/24
  Dora Roth     ?/24  = (3 - 3 × ?18)/24, between 0 and 1/8
  Greta Roth    ?/24  = (3 + 3 × ?18)/24, between 1/8 and 1/4
  Hans Keller   3/24  = 1/8
  Total        24/24

ILLEGIBLE FRACTIONS
  line 8   ?x   is 1/3, forced by line 16
  line 18  ?18  is unknown, between 0 and 1

CHAINS OF TITLE
  Bert Roth holds 1/3
    1898-03-01  line 3  Bert Roth starts with 1/2  [Land register, folio 12]
    1934-09-02  line 8  Bert Roth sells 1/6 to Carl Weiss: Bert Roth's 1/2 × 1/3  [Deed 502, water damage]

  Carl Weiss holds 7/24
    1898-03-01  line 3  Anna Roth starts with 1/2  [Land register, folio 12]
    1898-03-01  line 3  Bert Roth starts with 1/2  [Land register, folio 12]
    1921-06-14  line 7  Anna Roth sells 1/8 to Carl Weiss  [Deed 311]
    1934-09-02  line 8  Bert Roth sells 1/6 to Carl Weiss: Bert Roth's 1/2 × 1/3  [Deed 502, water damage]

  Dora Roth holds 1/8 - 1/8 × ?18
    1898-03-01  line 3   Anna Roth starts with 1/2  [Land register, folio 12]
    1950-01-20  line 10  Anna Roth leaves 1/8 to Dora Roth: Anna Roth's 3/8 × 1/3  [Will of 1948]
    1988-04-18  line 18  Dora Roth gives 1/8 × ?18 to Greta Roth: Dora Roth's 1/8 × ?18  [Deed 1204, torn]

  Greta Roth holds 1/8 + 1/8 × ?18
    1898-03-01  line 3   Anna Roth starts with 1/2  [Land register, folio 12]
    1950-01-20  line 10  Anna Roth leaves 1/8 to Dora Roth: Anna Roth's 3/8 × 1/3  [Will of 1948]
    1950-01-20  line 10  Anna Roth leaves 1/8 to Greta Roth: Anna Roth's 3/8 × 2/3 (the children of Emil Roth) × 1/2  [Will of 1948]
    1988-04-18  line 18  Dora Roth gives 1/8 × ?18 to Greta Roth: Dora Roth's 1/8 × ?18  [Deed 1204, torn]

  Hans Keller holds 1/8
    1898-03-01  line 3   Anna Roth starts with 1/2  [Land register, folio 12]
    1950-01-20  line 10  Anna Roth leaves 1/8 to Fritz Roth: Anna Roth's 3/8 × 2/3 (the children of Emil Roth) × 1/2  [Will of 1948]
    1975-11-03  line 17  Fritz Roth sells 1/8 to Hans Keller: Fritz Roth's 1/8  [Deed 977]  CUT by line 21
