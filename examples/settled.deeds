# The Long Meadow, parcel 212

1898-03-01 the whole belongs to  [Land register, folio 12]
  Anna Roth
  Bert Roth

1921-06-14 Anna Roth sells 1/8 of the whole to Carl Weiss  [Deed 311]
1934-09-02 Bert Roth sells ?x of his share to Carl Weiss  [Deed 502, water damage]

1950-01-20 Anna Roth leaves her share to  [Will of 1948]
  1/3 to Dora Roth
  rest to the children of Emil Roth:
    Fritz Roth
    Greta Roth

1961-05-30 Carl Weiss holds 7/24 of the whole  [Tax roll]
1975-11-03 Fritz Roth sells 1/6 of the whole to Hans Keller  [Deed 977]
1988-04-18 Dora Roth gives ? of her share to Greta Roth  [Deed 1204, torn]

1990-05-02 ruling voids [Deed 977]  [Order 12]
1991-02-11 ruling cuts [Deed 977] to his share  [Appeal 3]
