# Reviews

## 2027-01-09, at ca5d208
No bug was found.

### What was tried
- 10,000 offers and prices on 500 random tables of all five kinds, at and beside each threshold and
  in short ranks. The printed prices, outcomes, payments, errors and summaries agreed with a new
  solution in exact fractions.
- The largest amounts and share counts, zeros, half cents, and numbers written in many ways.
- Odd names, each line ending, other encodings and separators, a file twice over, a file cut short,
  a link, a pipe, the program's own output as input, and a full disk for output.
- 100,000 rows of options, ties, ranks or caps, or of one holder: 0.6 to 1.2 s. A million rows took
  12 s and 745 MB, and 20,000 offers on seven rows took 3 s.

### For the owner to decide
Each of these follows a choice in NOTES.md or a CSV convention, but could hurt a user. None gives a
warning. The worst is first.

1. **A cap under another heading is dropped.** Rename `cap` to `Cap ($)` or `cap_amount` in
   examples/preferred.csv, and offer 1.5e8. Series B is paid 44,973,958.33, above its cap of
   40,000,000.00, and the price is 9.989583 in place of 10.513158. Should a table with `participating`
   rows need a `cap` column, even an empty one?
2. **A row that's there twice is paid twice, and so is a total row that has a kind.** With 100 shares
   each for A and B, a row `Total,shares,200,,` takes half of the offer.
3. **A point that was meant to group thousands is read as a decimal point.** A `face_value` of
   `250.000` is repaid as 250.00.
4. **A file that's cut short in its last cell is accepted.** Without its last two bytes,
   examples/deal.csv has a bond of 3,000,000.00, which converts at an offer of 2e8.
5. **A typed ditto mark can hide a row.** If two rows each end in a lone `"` in an ignored `note`
   column, CSV makes one cell of all that's between the marks. The second row's holder isn't paid.
6. **With `--per-share`, a holder may not get the nearest cent that the ticket promises.** Three
   holders of one share at 1.004 get 1.01, 1.00 and 1.00, so that they add up to 3.01. This is the open
   question in NOTES.md. It came up for a fifth of the random prices, which had up to 6 decimal places.
7. **Names can join or split holders.** "Weiß" and "Weiss" are paid as one, under the first name.
   "IŞIK" and "Işık" are two, though in Turkish they differ only in case, and so are "Ann Lee" with
   a plain space and with a no-break one. This changes who's listed and netted, but no row's payment
   by more than a cent.

Two rules in NOTES.md say a little more than the program does. Neither leads to a wrong figure.
- "A point is always a decimal point", but a share count of `6000000.000` is refused with "must be a
  whole number", while `6000000.00` is accepted.
- "A price is read like an `exercise_price`", but `1.45e1` is accepted as a price, and refused as an
  `exercise_price`. `1e-6` is accepted as both.

## 2027-01-09, a second look, at d0b8863
No bug was found. This review looked where the one above didn't.

### What was tried
- The call to Python: its process killed, paused or short of memory, an interrupt, the table replaced
  during a run, and eight runs at once. No run printed a wrong figure, or stopped early and exited
  with 0.
- The installation: moved, linked, built in a folder with spaces, and run with no environment or with
  another `three_passes.py` on `PYTHONPATH`. A rebuild picks up a change to the old function, and with
  60 passes it gave the exact answer for examples/deal.csv at 2e8.
- The rule that tables print as before, against builds of the earlier commits. 250 random tables with
  12 offers each printed the same bytes as at 9953485, before `--per-share`. The 125 without preferred
  shares did so at 3313b71 too. All 16 of the given cases pass.
- One change at a time, on those tables. Shuffling the rows never changed the price, and a higher
  offer never lowered it. Neither shuffling, nor giving a price's offer back as an offer, moved a
  holder by more than a cent.
- The command line's order, repeated and misspelled options, and odd file names. In the table, a
  spreadsheet's `N/A`, `NULL` and `1.23457E+11`, which are refused, mixed line endings, and line
  breaks in headings.
- Other large shapes: a million blank rows, 16,384 columns, very long cells, 100,000 thresholds in
  awkward orders, and 100,000 offers. None took over 1.5 s. Time grows with rows times offers, even
  with `--summary`, so 1,000 offers on 5,000 rows took 43 s.

### For the owner to decide
The seven above are still open. These are new, and the worst is first.

8. **A cell under a blank heading is dropped, with no warning.** If the headings end in a spare comma,
   `B,bond,10,,30,000` is read as a bond of 30.00. Without that comma, the row is refused. A cap under
   a blank heading is lost too, as in 1. Should a cell that has no heading have to be empty?
9. **Ditto marks in the `holder` column hide a row too,** as in 5, but with no ignored column. After
   `A,shares,100,,`, the rows `",options,50,1,` and `",shares,20,,` are read as 20 shares held by
   `,options,50,1,`. The options are lost. That name is the only sign, and `--summary` needn't show it.
   Should a name with a line break inside it, or in the cell around it, be refused?
10. **If Python's process dies, the exit code isn't the one that README.md suggests.** It gives 1 "if
    the old function fails", and 101 for output that can't be written. Killing the process during a
    run gives a panic's trace and 101, after the tables so far. Running out of memory gave 1 or 101,
    depending on when. Without tmp/main.foreign the code is 2, as for a bad table. These aren't counted
    as bugs, since no table or offer causes them alone, and each says what happened. But a script that
    goes by the code would blame the wrong thing.
11. **A higher offer can pay a holder a cent less.** With 6, 6 and 2 shares, the third holder gets 2.02
    of 14.10, and 2.01 of 14.11. That follows from the rule for spare cents.
