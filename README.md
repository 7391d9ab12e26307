# share-price

This command works out the exact price per share in a takeover, and what each holder is paid. The
price depends on how many shares there are, but options, convertible bonds and preferred shares only
become shares above certain prices, so each depends on the other.

The analysts' older Python function goes around that circle three times and stops. The command runs
that function too, and shows who it assigned too much or too little. The analysts' own code wasn't
supplied, so the old function here was written from the spec's description, with the treasury stock
method for options.

## Running it
Build it with `stet build`, which needs Python 3.11 or later and a C compiler. That writes tmp/main
and the folder tmp/main.foreign, which has to stay beside it.

The command reads a cap table, which is a CSV file that lists who holds what. This one has ordinary
shares, three grants of options, and a bond that can be converted into 2,000,000 shares.

    $ cat examples/deal.csv
    holder,kind,shares,exercise_price,face_value
    Founders,shares,6000000,,
    Investors,shares,4000000,,
    Founders,options,500000,2.50,
    Early staff,options,1500000,4.00,
    Later staff,options,2000000,12.00,
    Harbor Fund,bond,2000000,,30000000

Give the command that file and one or more offers. An offer is the total that's paid to all holders.
Each offer gets a table of payments, and a summary comes last.

    $ tmp/main examples/deal.csv 200000000
    Offer 200,000,000.00: exact price 14.375000 (201,250,000 / 14,000,000), old price 14.356713
    Holder       Holding                                    Outcome           Payment  Old outcome     Old payment              Old error
    Founders     6,000,000 shares                           sold        86,250,000.00  sold          86,140,277.47  109,722.53 too little
    Founders     500,000 options at 2.5                     exercised    5,937,500.00  exercised      5,938,597.23      1,097.23 too much
    Founders     in all                                                 92,187,500.00                92,078,874.70  108,625.30 too little
    Investors    4,000,000 shares                           sold        57,500,000.00  sold          57,426,851.65   73,148.35 too little
    Early staff  1,500,000 options at 4                     exercised   15,562,500.00  exercised     15,584,225.06     21,725.06 too much
    Later staff  2,000,000 options at 12                    exercised    4,750,000.00  exercised      4,910,048.60    160,048.60 too much
    Harbor Fund  bond of 30,000,000.00 or 2,000,000 shares  repaid      30,000,000.00  repaid        30,000,000.00                   none
    Total                                                              200,000,000.00               200,000,000.01          0.01 too much

             Offer  Exact price  Old price    Too much  Too little  Most overpaid             Most underpaid
    200,000,000.00    14.375000  14.356713  181,773.66  181,773.65  Later staff (160,048.60)  Founders (108,625.30)

Each ordinary share is paid the price. An option is exercised if the price is above its exercise price,
and is paid the difference, so its holder pays nothing in. A bond is converted if its shares are worth
more than its face value, and is otherwise repaid.

The fraction after the exact price is its unrounded value: the offer, less the face values,
preferences and caps that are paid and plus the exercise money, over the shares that take part. Those
are the shares of rows that are sold, exercised, converted or participated. The old function rounds
each payment by itself, so it can be a cent off on a row even when its price is right.

With `--summary`, the command prints just the comparison across offers.

    $ tmp/main --summary examples/deal.csv 2e7 5e7 1e8 2.1e8 3e8
             Offer  Exact price  Old price       Too much  Too little  Most overpaid                Most underpaid
     20,000,000.00     0.000000   0.000000  10,000,000.00        0.00  Harbor Fund (10,000,000.00)  nobody
     50,000,000.00     2.000000   2.000000           0.00        0.00  nobody                       nobody
    100,000,000.00     6.437500   6.434953      21,473.41   21,473.41  Early staff (21,473.41)      Founders (11,285.62)
    210,000,000.00    15.078125  15.059853     216,707.12  216,707.13  Later staff (187,983.38)     Founders (107,074.52)
    300,000,000.00    20.703125  20.695876      85,974.67   85,974.68  Later staff (74,579.04)      Founders (42,479.90)

One offer or price on 100,000 rows takes about a second, or a second and a half if they all have caps.

## The cap table
The first line has the headings, which are `holder` and the columns below. A holder may have several
rows, and at least one row has to be of the kind `shares`. The last three columns may be left out, and
then count as empty, but a table with a `participating` row needs a `cap` column, even an empty one.
An `exercise_price` has up to 6 decimal places, the other amounts have up to 2, and `shares` and `rank`
are whole numbers.

| `kind` | `shares` | `exercise_price` | `face_value` | `preference` | `rank` | `cap` |
|-|-|-|-|-|-|-|
| `shares` | how many are held | empty | empty | empty | empty | empty |
| `options` | how many they can buy | for each share | empty | empty | empty | empty |
| `bond` | how many it converts into | empty | what's owed if it's repaid | empty | empty | empty |
| `preferred` | how many it converts into | empty | empty | for the whole row | from 1 up | empty |
| `participating` | how many it converts into | empty | empty | for the whole row | from 1 up | optional, and at least the preference |

Besides a row that doesn't fit those columns, these are refused, and the message gives the line:
- A quoted cell or heading that runs past the end of its line. A ditto mark starts one, and so does a
  name or a note of two lines. Commas and doubled quotes inside quotes are fine.
- Anything but spaces under a blank heading. An unused column is ignored if it has a heading, or is empty.
- A row whose holder is just `Total`, in any case. `Total Capital` is a holder like any other.
- A number above its limit. If it's in plain digits, the message says `too large`, as it does for any
  such offer or price. Amounts go up to 92,233,720,368,547,758.07, prices to 9,223,372,036,854.775807,
  and `shares` and `rank` to 9,223,372,036,854,775,807.

Some slips can't be told from what was meant, so these are taken as written, with no warning:
- A repeated row, which is paid twice.
- A total under any other name, such as `Sum` or `Grand total`, which is paid as a holder.
- `250.000` meant as thousands, which is 250.00.
- `30,000` spilling into an unused column that has a heading, which is 30.00.
- Caps under another heading beside an empty `cap` column, so that those rows have no cap.
- A file cut short in its last cell.

## Preferred shares
Preferred shares have a preference, which is an amount that they're paid ahead of ordinary shares.
What they get depends on the row's share value, which is its shares times the price.

| `kind` | When | It's paid | Outcome |
|-|-|-|-|
| `preferred` | its share value is more than its preference | its share value | converted |
| | otherwise | its preference | preference |
| `participating` | its share value is more than its cap | its share value | converted |
| | or else, its preference plus its share value is more than its cap | its cap | capped |
| | otherwise | its preference plus its share value | participated |

If the offer is less than all face values and preferences together, the price is 0. The bonds are
paid first, and then each rank from the lowest. Where the money runs out, the bonds share what's left by
face value, or the rank's rows share it by preference.

The old function knows nothing of preferences. It's given each `preferred` or `participating` row as
that many ordinary shares, so the comparison shows what ignoring preferences costs each holder.
examples/preferred.csv has both kinds:

    $ cat examples/preferred.csv
    holder,kind,shares,exercise_price,face_value,preference,rank,cap
    Founders,shares,6000000,,,,,
    Staff,options,1500000,1.25,,,,
    Seed Fund,preferred,2000000,,,2000000,2,
    Series A,preferred,1000000,,,12000000,2,
    Series B,participating,2500000,,,20000000,1,40000000

The first offer here runs out in rank 2, and the second takes Series B to its cap.

    $ tmp/main examples/preferred.csv 2.7e7 1.5e8
    Offer 27,000,000.00: exact price 0.000000, old price 2.221114
    Holder     Holding                                                                       Outcome                Payment  Old outcome    Old payment                 Old error
    Founders   6,000,000 shares                                                              sold                      0.00  sold         13,326,682.28    13,326,682.28 too much
    Staff      1,500,000 options at 1.25                                                     lapsed                    0.00  exercised     1,457,192.30     1,457,192.30 too much
    Seed Fund  preference of 2,000,000.00 (rank 2) or 2,000,000 shares                       part preference   1,000,000.00  sold          4,442,227.43     3,442,227.43 too much
    Series A   preference of 12,000,000.00 (rank 2) or 1,000,000 shares                      part preference   6,000,000.00  sold          2,221,113.71   3,778,886.29 too little
    Series B   preference of 20,000,000.00 (rank 1) and 2,500,000 shares, cap 40,000,000.00  participated     20,000,000.00  sold          5,552,784.28  14,447,215.72 too little
    Total                                                                                                     27,000,000.00               27,000,000.00                      none

    Offer 150,000,000.00: exact price 10.513158 (99,875,000 / 9,500,000), old price 11.682690
    Holder     Holding                                                                       Outcome            Payment  Old outcome     Old payment                 Old error
    Founders   6,000,000 shares                                                              sold         63,078,947.37  sold          70,096,139.56     7,017,192.19 too much
    Staff      1,500,000 options at 1.25                                                     exercised    13,894,736.84  exercised     15,649,065.84     1,754,329.00 too much
    Seed Fund  preference of 2,000,000.00 (rank 2) or 2,000,000 shares                       converted    21,026,315.79  sold          23,365,379.85     2,339,064.06 too much
    Series A   preference of 12,000,000.00 (rank 2) or 1,000,000 shares                      preference   12,000,000.00  sold          11,682,689.93     317,310.07 too little
    Series B   preference of 20,000,000.00 (rank 1) and 2,500,000 shares, cap 40,000,000.00  capped       40,000,000.00  sold          29,206,724.82  10,793,275.18 too little
    Total                                                                                                150,000,000.00               150,000,000.00                      none

             Offer  Exact price  Old price       Too much     Too little  Most overpaid             Most underpaid
     27,000,000.00     0.000000   2.221114  18,226,102.01  18,226,102.01  Founders (13,326,682.28)  Series B (14,447,215.72)
    150,000,000.00    10.513158  11.682690  11,110,585.25  11,110,585.25  Founders (7,017,192.19)   Series B (10,793,275.18)

## Starting from a price per share
With `--per-share`, each number is a price per share, and the command works out what the whole deal
costs. A price can't be negative, and has up to 6 decimal places. `--summary` works here too.

    $ tmp/main --per-share examples/deal.csv 14.50
    Offer 201,750,000.00: exact price 14.500000, old price 14.481488
    Holder       Holding                                    Outcome           Payment  Old outcome     Old payment              Old error
    Founders     6,000,000 shares                           sold        87,000,000.00  sold          86,888,926.59  111,073.41 too little
    Founders     500,000 options at 2.5                     exercised    6,000,000.00  exercised      6,001,110.73      1,110.73 too much
    Founders     in all                                                 93,000,000.00                92,890,037.32  109,962.68 too little
    Investors    4,000,000 shares                           sold        58,000,000.00  sold          57,925,951.06   74,048.94 too little
    Early staff  1,500,000 options at 4                     exercised   15,750,000.00  exercised     15,771,992.53     21,992.53 too much
    Later staff  2,000,000 options at 12                    exercised    5,000,000.00  exercised      5,162,019.08    162,019.08 too much
    Harbor Fund  bond of 30,000,000.00 or 2,000,000 shares  repaid      30,000,000.00  repaid        30,000,000.00                   none
    Total                                                              201,750,000.00               201,749,999.99        0.01 too little

             Offer  Exact price  Old price    Too much  Too little  Most overpaid             Most underpaid
    201,750,000.00    14.500000  14.481488  184,011.61  184,011.62  Later staff (162,019.08)  Founders (109,962.68)

Each row has its usual outcome at just that price, and the bonds and preferences are all covered,
even at 0. The offer is what the rows are due together, to the nearest cent, with a half going up.
The old function is given that offer. If any price makes an offer above 92,233,720,368,547,758.07,
the command prints no tables, says that the offer would be too large, and exits with 2.

## Rounding
Every outcome is decided at the unrounded price, and then the payments are rounded to cents that add up
to the offer. Each holder's total is rounded down, and the cents that are left go to the holders who
lost the most by that, or to the first listed of those who tie. A holder's total is then shared among
their rows in the same way.

So an offer that's a cent higher can pay a holder a cent less. Of three holders with 6, 6 and 2 shares,
the third is paid 2.02 from an offer of 14.10, and 2.01 from an offer of 14.11.

With `--per-share`, this pays each holder their nearest cent, unless the payments then wouldn't add up
to the offer. In that case those nearest to half a cent are rounded the other way, until they do. Two
holders of one share each, at 1.005, make an offer of 2.01, and are paid 1.01 and 1.00.

## Exit codes
| Code | When |
|-|-|
| 0 | Every table was printed. |
| 1 | The old function failed. |
| 2 | The command line or the cap table was refused, a price made too large an offer, or tmp/main.foreign is missing. |
| 101 | The output couldn't be written, or Python's process was killed during a call. |

## What's proved
The proofs start from a cap table that has been read and accepted, and stop at the figures that are
handed over to be printed. They hold for every such table and every offer or price.

In this section "the exact price" and what's "due" are unrounded, and a payment is in whole cents. So
an option at 10 can be exercised at a price that's printed as 10.000000.

Of the exact answer:
- The payments add up to the offer, to the cent. None is negative, and no number overflows on the way.
- An option is exercised just when the exact price is above its exercise price. Otherwise it gets nothing.
- If the offer covers the bonds and every preference:
  - What everyone is due at the exact price adds up to just the offer, and no other price does that.
    With `--per-share` the offer is rounded instead, as described below.
  - A bond is converted if its shares are worth more than its face value, and is paid for those shares
    alone. Otherwise it's paid exactly its face value.
  - A `preferred` or `participating` row has the outcome in the table above, and is due what that says.
  - No such row is due less than its preference or its share value. One that converts is paid for its
    shares alone, and one that doesn't is never paid above its cap, even by rounding.
  - Each row's payment is less than a cent from what it's due.
- If it doesn't, the price is 0. The bonds, and then each rank in turn, get exactly what they're owed
  until the money runs out. The bonds or the rank where it runs out share what's left by face value or
  preference, each row to within a cent. Later ranks get nothing.
- Either way, each holder's total is less than a cent from what they're due, however many rows they have.
- Each holder's total is rounded down, and the cents left over go, one each, to the holders who lost
  the most by that. A holder's total is shared among their rows in the same way. The first listed wins
  a tie.
- No rank is paid while any bond or row of an earlier rank gets less than it's owed, and no ordinary
  share or option is paid while any bond or preferred row of either kind does.

With `--per-share`, also:
- The exact price is the one that was given, so every outcome above is decided at that price.
- The offer is what all the rows are due, to the nearest cent, with a half going up. It covers the
  bonds and every preference, and is refused as too large just when it's above the largest amount.
- Each holder is paid their nearest cent, with a half going up, whenever those add up to the offer.

Of the comparison, whatever the old function returns:
- The Python is handed the same rows and offer, and its answer changes neither the exact price nor any
  exact payment. If it gives one payment a row, those are used unchanged as the old payments.
- Each row's exact and old payments go to that row's holder, once, and to nobody else. Holders come in
  the order of their first rows, and are named as they are there.
- The holders' totals add up to the offer, and their old totals add up to all that the old function assigned.
- A row's or a holder's error is the old payment less the exact payment, both in whole cents. "Too
  much" adds up the holders' errors above zero, and "too little" those below. The gap between those
  two is just what the old function paid out above or below the offer.
- The most overpaid holder has the largest error above zero, and the most underpaid the largest
  below. The first listed wins a tie, and nobody is named only if nobody is off in that direction.

## What's checked as it runs
- The old function has to give one payment a row, or the command exits with 1.
- The comparison's sums have 128 bits, and aren't proved to fit. If the old function returned amounts
  too large for that, the command would panic, and not print a wrong sum.

## What's only tested
- Reading the CSV and the command line, and refusing what's wrong in them.
- That every accepted table and offer gets a comparison. The proofs say that its figures are right
  when there is one.
- That an offer that's too large stops the tables of all the other prices, and exits with 2.
- Which names are the same holder. The proofs take that from the library's `unicode.name_key`.
- The printing: which figure goes in which column, rounding the prices, and the words "too much"
  and "too little". That includes the error on an "in all" or "Total" line, which is worked out there.
- That the price's fraction is over just the shares that take part, and is left out for a price that
  was given. Its value is proved.
- All of the Python, which runs in a sandbox. That includes converting to and from its floats, and
  giving the old function preferred rows as ordinary shares.

test/reference.py checks every figure that the built program prints against a separate solution in
exact fractions, on random deals, offers beside each threshold and rank, prices beside each threshold,
and 100,000 rows. It gets the old figures by calling the old function, which test/analysts.py pins to
cases worked by hand. test/readme.py runs the examples on this page.

## Where things are
NOTES.md has the rules that must always hold, and the choices that were made where the spec is silent.
A run goes through the code in this order:

- src/main.stet reads the command line.
- src/sheet.stet cleans up the CSV, and src/cap_table.stet says what each row means or why it's refused.
  src/number_limit.stet tells whether an argument or a cell is too large.
- src/offers.stet works out the offer that each argument makes.
- src/holders.stet gathers each holder's rows, and src/partition.stet says that none is lost or shared.
- src/settlement.stet shares an offer out. src/solver.stet finds the price, and src/ranks.stet finds
  whether the offer runs out. Then src/in_full.stet or src/short.stet pays the rows, and src/cents.stet
  rounds the payments.
- src/old_method.stet and src/old_method.py call the old function, which is analysts/three_passes.py.
- src/comparison.stet compares the two answers, and src/report.stet lays them out.

src/deal_terms.stet states the terms that the payments are proved to meet, and src/proofs/ has the
lemmas. A spec function is kept apart from the code that it checks, however alike they look, and a
function named `compute_x` is the one that runs for the spec function `x`.

Each module's tests are beside it, the whole command's are in src/main.tests and src/command/, and the
scripts in test/ run the built program. To check a change, run `stet prove --thorough` and then
`stet test --thorough --scripts`.
