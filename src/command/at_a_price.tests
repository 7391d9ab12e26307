// What the command prints with --per-share.
import server/scenarios
import ../main { example_deal, example_preferred, printed, refused, run }
import ../old_method { ThreePasses }

// ## Outcomes

test "a price per share gives the whole deal's cost" with scenarios {
  tables = """
    Offer 201,750,000.00: exact price 14.500000, old price 14.481488
    Holder       Holding                                    Outcome           Payment  Old outcome     Old payment              Old error
    Founders     6,000,000 shares                           sold        87,000,000.00  sold          86,888,926.59  111,073.41 too little
    Founders     500,000 options at 2.5                     exercised    6,000,000.00  exercised      6,001,110.73      1,110.73 too much
    Founders     in all                                                 93,000,000.00                92,890,037.32  109,962.68 too little
    Investors    4,000,000 shares                           sold        58,000,000.00  sold          57,925,951.06   74,048.94 too little
    Early staff  1,500,000 options at 4                     exercised   15,750,000.00  exercised     15,771,992.53     21,992.53 too much
    Later staff  2,000,000 options at 12                    exercised    5,000,000.00  exercised      5,162,019.08    162,019.08 too much
    Harbor Fund  bond of 30,000,000.00 or 2,000,000 shares  repaid      30,000,000.00  repaid        30,000,000.00                   none
    Total                                                              201,750,000.00               201,749,999.99        0.01 too little

             Offer  Exact price  Old price    Too much  Too little  Most overpaid             Most underpaid
    201,750,000.00    14.500000  14.481488  184,011.61  184,011.62  Later staff (162,019.08)  Founders (109,962.68)
    """
  expect run(example_deal, "--per-share deal.csv 14.50") == printed(tables)
}

test "prices come in the order given, and at a threshold nothing changes yet" with scenarios {
  deal = """
    holder,kind,shares,exercise_price,face_value
    Ann,shares,300,,
    Staff,options,100,2,
    Bank,bond,100,,500
    """
  tables = """
    Offer 2,305.00: exact price 5.010000, old price 5.008306
    Holder  Holding                       Outcome     Payment  Old outcome  Old payment        Old error
    Ann     300 shares                    sold       1,503.00  sold            1,502.49  0.51 too little
    Staff   100 options at 2              exercised    301.00  exercised         301.68    0.68 too much
    Bank    bond of 500.00 or 100 shares  converted    501.00  converted         500.83  0.17 too little
    Total                                            2,305.00                  2,305.00             none

    Offer 500.00: exact price 0.000000, old price 0.000000
    Holder  Holding                       Outcome  Payment  Old outcome  Old payment  Old error
    Ann     300 shares                    sold        0.00  sold                0.00       none
    Staff   100 options at 2              lapsed      0.00  lapsed              0.00       none
    Bank    bond of 500.00 or 100 shares  repaid    500.00  repaid            500.00       none
    Total                                           500.00                    500.00       none

    Offer 1,100.00: exact price 2.000000, old price 2.000000
    Holder  Holding                       Outcome   Payment  Old outcome  Old payment  Old error
    Ann     300 shares                    sold       600.00  sold              600.00       none
    Staff   100 options at 2              lapsed       0.00  lapsed              0.00       none
    Bank    bond of 500.00 or 100 shares  repaid     500.00  repaid            500.00       none
    Total                                          1,100.00                  1,100.00       none

    Offer 2,300.00: exact price 5.000000, old price 4.998539
    Holder  Holding                       Outcome     Payment  Old outcome  Old payment        Old error
    Ann     300 shares                    sold       1,500.00  sold            1,499.56  0.44 too little
    Staff   100 options at 2              exercised    300.00  exercised         300.58    0.58 too much
    Bank    bond of 500.00 or 100 shares  repaid       500.00  converted         499.85  0.15 too little
    Total                                            2,300.00                  2,299.99  0.01 too little

       Offer  Exact price  Old price  Too much  Too little  Most overpaid  Most underpaid
    2,305.00     5.010000   5.008306      0.68        0.68  Staff (0.68)   Ann (0.51)
      500.00     0.000000   0.000000      0.00        0.00  nobody         nobody
    1,100.00     2.000000   2.000000      0.00        0.00  nobody         nobody
    2,300.00     5.000000   4.998539      0.58        0.59  Staff (0.58)   Ann (0.44)
    """
  expect run(deal, "--per-share deal.csv 5.01 0 2 5") == printed(tables)
}

test "each price has its usual outcomes for preferred shares, even at 0" with scenarios {
  deal = """
    holder,kind,shares,exercise_price,face_value,preference,rank,cap
    Ann,shares,300,,,,,
    Seed,preferred,100,,,500,2,
    Fund,participating,100,,,400,1,1000
    """
  tables = """
    Offer 900.00: exact price 0.000000, old price 1.800000
    Holder  Holding                                                     Outcome       Payment  Old outcome  Old payment          Old error
    Ann     300 shares                                                  sold             0.00  sold              540.00    540.00 too much
    Seed    preference of 500.00 (rank 2) or 100 shares                 preference     500.00  sold              180.00  320.00 too little
    Fund    preference of 400.00 (rank 1) and 100 shares, cap 1,000.00  participated   400.00  sold              180.00  220.00 too little
    Total                                                                              900.00                    900.00               none

    Offer 3,400.00: exact price 6.000000, old price 6.800000
    Holder  Holding                                                     Outcome        Payment  Old outcome  Old payment          Old error
    Ann     300 shares                                                  sold          1,800.00  sold            2,040.00    240.00 too much
    Seed    preference of 500.00 (rank 2) or 100 shares                 converted       600.00  sold              680.00     80.00 too much
    Fund    preference of 400.00 (rank 1) and 100 shares, cap 1,000.00  participated  1,000.00  sold              680.00  320.00 too little
    Total                                                                             3,400.00                  3,400.00               none

    Offer 4,200.00: exact price 8.000000, old price 8.400000
    Holder  Holding                                                     Outcome     Payment  Old outcome  Old payment          Old error
    Ann     300 shares                                                  sold       2,400.00  sold            2,520.00    120.00 too much
    Seed    preference of 500.00 (rank 2) or 100 shares                 converted    800.00  sold              840.00     40.00 too much
    Fund    preference of 400.00 (rank 1) and 100 shares, cap 1,000.00  capped     1,000.00  sold              840.00  160.00 too little
    Total                                                                          4,200.00                  4,200.00               none

    Offer 5,250.00: exact price 10.500000, old price 10.500000
    Holder  Holding                                                     Outcome     Payment  Old outcome  Old payment  Old error
    Ann     300 shares                                                  sold       3,150.00  sold            3,150.00       none
    Seed    preference of 500.00 (rank 2) or 100 shares                 converted  1,050.00  sold            1,050.00       none
    Fund    preference of 400.00 (rank 1) and 100 shares, cap 1,000.00  converted  1,050.00  sold            1,050.00       none
    Total                                                                          5,250.00                  5,250.00       none

       Offer  Exact price  Old price  Too much  Too little  Most overpaid  Most underpaid
      900.00     0.000000   1.800000    540.00      540.00  Ann (540.00)   Seed (320.00)
    3,400.00     6.000000   6.800000    320.00      320.00  Ann (240.00)   Fund (320.00)
    4,200.00     8.000000   8.400000    160.00      160.00  Ann (120.00)   Fund (160.00)
    5,250.00    10.500000  10.500000      0.00        0.00  nobody         nobody
    """
  expect run(deal, "--per-share deal.csv 0 6 8 10.5") == printed(tables)
}

test "the summary has a line for each price" with scenarios {
  tables = """
             Offer  Exact price  Old price       Too much     Too little  Most overpaid             Most underpaid
     45,125,000.00     1.250000   3.615364  22,471,225.21  22,471,225.22  Founders (14,192,185.33)  Series B (14,086,589.44)
    126,125,000.00     8.000000   9.846151  17,538,473.11  17,538,473.11  Founders (11,076,903.23)  Series B (15,384,623.65)
    164,125,000.00    12.000000  12.769229   8,076,928.08   8,076,928.09  Founders (4,615,372.59)   Series B (8,076,928.09)
    209,375,000.00    16.250000  16.249999          14.42          14.42  Staff (14.42)             Founders (7.52)
    """
  expect run(example_preferred, "--per-share --summary deal.csv 1.25 8 12 16.25") == printed(tables)
}

// ## The offer that a price makes

test "a price may have fractions of a cent" with scenarios {
  deal = """
    holder,kind,shares,exercise_price,face_value
    Ann,shares,7,,
    Bo,shares,2,,
    Staff,options,10,1.2345,
    Ann,options,2,1,
    """
  tables = """
    Offer 11.58: exact price 1.234500, old price 1.221374
    Holder  Holding               Outcome    Payment  Old outcome  Old payment        Old error
    Ann     7 shares              sold          8.64  sold                8.55  0.09 too little
    Ann     2 options at 1        exercised     0.47  exercised           0.48    0.01 too much
    Ann     in all                              9.11                      9.03  0.08 too little
    Bo      2 shares              sold          2.47  sold                2.44  0.03 too little
    Staff   10 options at 1.2345  lapsed        0.00  exercised           0.11    0.11 too much
    Total                                      11.58                     11.58             none

    Offer  Exact price  Old price  Too much  Too little  Most overpaid  Most underpaid
    11.58     1.234500   1.221374      0.11        0.11  Staff (0.11)   Ann (0.08)
    """
  expect run(deal, "--per-share deal.csv 1.2345") == printed(tables)
}

test "an offer is rounded to the nearest cent, and the price stays as it was given" with scenarios {
  deal = """
    holder,kind,shares,exercise_price,face_value
    Ann,shares,5,,
    """
  tables = """
    Offer 5.01: exact price 1.001000, old price 1.002000
    Holder  Holding   Outcome  Payment  Old outcome  Old payment  Old error
    Ann     5 shares  sold        5.01  sold                5.01       none
    Total                         5.01                      5.01       none

    Offer 5.00: exact price 1.000999, old price 1.000000
    Holder  Holding   Outcome  Payment  Old outcome  Old payment  Old error
    Ann     5 shares  sold        5.00  sold                5.00       none
    Total                         5.00                      5.00       none

    Offer  Exact price  Old price  Too much  Too little  Most overpaid  Most underpaid
     5.01     1.001000   1.002000      0.00        0.00  nobody         nobody
     5.00     1.000999   1.000000      0.00        0.00  nobody         nobody
    """
  expect run(deal, "--per-share deal.csv 1.001 1.000999") == printed(tables)
}

test "no table is printed if any price makes too large an offer" with scenarios {
  expect run(example_deal, "--per-share deal.csv 14.50 1000000000000")
    == refused("at a price of 1,000,000,000,000, the offer would be too large")
  expect ThreePasses.allocate.calls.is_empty()
}

test "holders give up their nearest cent so that the payments add up to the offer" with scenarios {
  deal = """
    holder,kind,shares,exercise_price,face_value
    Ann,shares,1,,
    Bo,shares,1,,
    Cy,shares,1,,
    """
  tables = """
    Offer 3.01: exact price 1.004000, old price 1.003333
    Holder  Holding  Outcome  Payment  Old outcome  Old payment        Old error
    Ann     1 share  sold        1.01  sold                1.00  0.01 too little
    Bo      1 share  sold        1.00  sold                1.00             none
    Cy      1 share  sold        1.00  sold                1.00             none
    Total                        3.01                      3.00  0.01 too little

    Offer 3.02: exact price 1.005000, old price 1.006667
    Holder  Holding  Outcome  Payment  Old outcome  Old payment      Old error
    Ann     1 share  sold        1.01  sold                1.01           none
    Bo      1 share  sold        1.01  sold                1.01           none
    Cy      1 share  sold        1.00  sold                1.01  0.01 too much
    Total                        3.02                      3.03  0.01 too much

    Offer  Exact price  Old price  Too much  Too little  Most overpaid  Most underpaid
     3.01     1.004000   1.003333      0.00        0.01  nobody         Ann (0.01)
     3.02     1.005000   1.006667      0.01        0.00  Cy (0.01)      nobody
    """
  expect run(deal, "--per-share deal.csv 1.004 1.005") == printed(tables)
}
