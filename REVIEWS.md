# Reviews

## 2027-01-09, at ca5d208
No bug was found.

### What was tried
- 10,000 offers and prices on 500 random tables of all five kinds, at and beside each threshold and
  in short ranks. The printed prices, outcomes, payments, errors and summaries agreed with a new
  solution in exact fractions.
- The largest amounts and share counts, zeros, half cents, and numbers written in many ways.
- Odd names, each line ending, other encodings and separators, a file twice over, a file cut short,
  a link, a pipe, the program's own output as input, and a full disk for output.
- 100,000 rows of options, ties, ranks or caps, or of one holder: 0.6 to 1.2 s. A million rows took
  12 s and 745 MB, and 20,000 offers on seven rows took 3 s.

### For the owner to decide
Each of these follows a choice in NOTES.md or a CSV convention, but could hurt a user. None gives a
warning. The worst is first.

1. **A cap under another heading is dropped.** Rename `cap` to `Cap ($)` or `cap_amount` in
   examples/preferred.csv, and offer 1.5e8. Series B is paid 44,973,958.33, above its cap of
   40,000,000.00, and the price is 9.989583 in place of 10.513158. Should a table with `participating`
   rows need a `cap` column, even an empty one?
2. **A row that's there twice is paid twice, and so is a total row that has a kind.** With 100 shares
   each for A and B, a row `Total,shares,200,,` takes half of the offer.
3. **A point that was meant to group thousands is read as a decimal point.** A `face_value` of
   `250.000` is repaid as 250.00.
4. **A file that's cut short in its last cell is accepted.** Without its last two bytes,
   examples/deal.csv has a bond of 3,000,000.00, which converts at an offer of 2e8.
5. **A typed ditto mark can hide a row.** If two rows each end in a lone `"` in an ignored `note`
   column, CSV makes one cell of all that's between the marks. The second row's holder isn't paid.
6. **With `--per-share`, a holder may not get the nearest cent that the ticket promises.** Three
   holders of one share at 1.004 get 1.01, 1.00 and 1.00, so that they add up to 3.01. This is the open
   question in NOTES.md. It came up for a fifth of the random prices, which had up to 6 decimal places.
7. **Names can join or split holders.** "Weiß" and "Weiss" are paid as one, under the first name.
   "IŞIK" and "Işık" are two, though in Turkish they differ only in case, and so are "Ann Lee" with
   a plain space and with a no-break one. This changes who's listed and netted, but no row's payment
   by more than a cent.

Two rules in NOTES.md say a little more than the program does. Neither leads to a wrong figure.
- "A point is always a decimal point", but a share count of `6000000.000` is refused with "must be a
  whole number", while `6000000.00` is accepted.
- "A price is read like an `exercise_price`", but `1.45e1` is accepted as a price, and refused as an
  `exercise_price`. `1e-6` is accepted as both.
