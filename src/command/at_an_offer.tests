// What the command prints for an offer.
import server/scenarios
import ../main { printed, run }

// ## Preferred shares

test "preferred shares convert a cent past their preference" with scenarios {
  deal = """
    holder,kind,shares,exercise_price,face_value,preference,rank
    Ann,shares,300,,,,
    Fund,preferred,100,,,500,1
    """
  tables = """
    Offer 1,100.00: exact price 2.000000 (600 / 300), old price 2.750000
    Holder  Holding                                      Outcome      Payment  Old outcome  Old payment          Old error
    Ann     300 shares                                   sold          600.00  sold              825.00    225.00 too much
    Fund    preference of 500.00 (rank 1) or 100 shares  preference    500.00  sold              275.00  225.00 too little
    Total                                                            1,100.00                  1,100.00               none

    Offer 2,000.00: exact price 5.000000 (1,500 / 300), old price 5.000000
    Holder  Holding                                      Outcome      Payment  Old outcome  Old payment  Old error
    Ann     300 shares                                   sold        1,500.00  sold            1,500.00       none
    Fund    preference of 500.00 (rank 1) or 100 shares  preference    500.00  sold              500.00       none
    Total                                                            2,000.00                  2,000.00       none

    Offer 2,000.04: exact price 5.000100 (2,000.04 / 400), old price 5.000100
    Holder  Holding                                      Outcome     Payment  Old outcome  Old payment  Old error
    Ann     300 shares                                   sold       1,500.03  sold            1,500.03       none
    Fund    preference of 500.00 (rank 1) or 100 shares  converted    500.01  sold              500.01       none
    Total                                                           2,000.04                  2,000.04       none

       Offer  Exact price  Old price  Too much  Too little  Most overpaid  Most underpaid
    1,100.00     2.000000   2.750000    225.00      225.00  Ann (225.00)   Fund (225.00)
    2,000.00     5.000000   5.000000      0.00        0.00  nobody         nobody
    2,000.04     5.000100   5.000100      0.00        0.00  nobody         nobody
    """
  expect run(deal, "deal.csv 1100 2000 2000.04") == printed(tables)
}

test "participating shares are paid beside options" with scenarios {
  deal = """
    holder,kind,shares,exercise_price,face_value,preference,rank,cap
    Ann,shares,300,,,,,
    Fund,participating,100,,,500,1,
    Staff,options,100,2,,,,
    """
  tables = """
    Offer 1,300.00: exact price 2.000000 (800 / 400), old price 2.999160
    Holder  Holding                                       Outcome        Payment  Old outcome  Old payment          Old error
    Ann     300 shares                                    sold            600.00  sold              899.75    299.75 too much
    Fund    preference of 500.00 (rank 1) and 100 shares  participated    700.00  sold              299.92  400.08 too little
    Staff   100 options at 2                              lapsed            0.00  exercised         100.34    100.34 too much
    Total                                                               1,300.00                  1,300.01      0.01 too much

    Offer 2,300.00: exact price 4.000000 (2,000 / 500), old price 4.999571
    Holder  Holding                                       Outcome        Payment  Old outcome  Old payment          Old error
    Ann     300 shares                                    sold          1,200.00  sold            1,499.87    299.87 too much
    Fund    preference of 500.00 (rank 1) and 100 shares  participated    900.00  sold              499.96  400.04 too little
    Staff   100 options at 2                              exercised       200.00  exercised         300.17    100.17 too much
    Total                                                               2,300.00                  2,300.00               none

       Offer  Exact price  Old price  Too much  Too little  Most overpaid  Most underpaid
    1,300.00     2.000000   2.999160    400.09      400.08  Ann (299.75)   Fund (400.08)
    2,300.00     4.000000   4.999571    400.04      400.04  Ann (299.87)   Fund (400.04)
    """
  expect run(deal, "deal.csv 1300 2300") == printed(tables)
}

test "capped shares participate, stop and then convert" with scenarios {
  deal = """
    holder,kind,shares,exercise_price,face_value,preference,rank,cap
    Ann,shares,300,,,,,
    Fund,participating,100,,,500,1,1500
    """
  tables = """
    Offer 4,500.00: exact price 10.000000 (4,000 / 400), old price 11.250000
    Holder  Holding                                                     Outcome        Payment  Old outcome  Old payment          Old error
    Ann     300 shares                                                  sold          3,000.00  sold            3,375.00    375.00 too much
    Fund    preference of 500.00 (rank 1) and 100 shares, cap 1,500.00  participated  1,500.00  sold            1,125.00  375.00 too little
    Total                                                                             4,500.00                  4,500.00               none

    Offer 4,500.03: exact price 10.000100 (3,000.03 / 300), old price 11.250075
    Holder  Holding                                                     Outcome   Payment  Old outcome  Old payment          Old error
    Ann     300 shares                                                  sold     3,000.03  sold            3,375.02    374.99 too much
    Fund    preference of 500.00 (rank 1) and 100 shares, cap 1,500.00  capped   1,500.00  sold            1,125.01  374.99 too little
    Total                                                                        4,500.03                  4,500.03               none

    Offer 6,000.00: exact price 15.000000 (4,500 / 300), old price 15.000000
    Holder  Holding                                                     Outcome   Payment  Old outcome  Old payment  Old error
    Ann     300 shares                                                  sold     4,500.00  sold            4,500.00       none
    Fund    preference of 500.00 (rank 1) and 100 shares, cap 1,500.00  capped   1,500.00  sold            1,500.00       none
    Total                                                                        6,000.00                  6,000.00       none

    Offer 6,400.00: exact price 16.000000 (6,400 / 400), old price 16.000000
    Holder  Holding                                                     Outcome     Payment  Old outcome  Old payment  Old error
    Ann     300 shares                                                  sold       4,800.00  sold            4,800.00       none
    Fund    preference of 500.00 (rank 1) and 100 shares, cap 1,500.00  converted  1,600.00  sold            1,600.00       none
    Total                                                                          6,400.00                  6,400.00       none

       Offer  Exact price  Old price  Too much  Too little  Most overpaid  Most underpaid
    4,500.00    10.000000  11.250000    375.00      375.00  Ann (375.00)   Fund (375.00)
    4,500.03    10.000100  11.250075    374.99      374.99  Ann (374.99)   Fund (374.99)
    6,000.00    15.000000  15.000000      0.00        0.00  nobody         nobody
    6,400.00    16.000000  16.000000      0.00        0.00  nobody         nobody
    """
  expect run(deal, "deal.csv 4500 4500.03 6000 6400") == printed(tables)
}

test "the summary shows what ignoring preferences costs" with scenarios {
  deal = """
    holder,kind,shares,exercise_price,face_value,preference,rank,cap
    Founders,shares,6000000,,,,,
    Staff,options,1500000,1.25,,,,
    Staff,options,500000,9,,,,
    Seed Fund,preferred,2000000,,,2000000,2,
    Series A,preferred,3000000,,,12000000,2,
    Series B,participating,2500000,,,20000000,1,40000000
    Harbor Fund,bond,500000,,6000000,,,
    """
  tables = """
             Offer  Exact price  Old price       Too much     Too little  Most overpaid             Most underpaid
     30,000,000.00     0.000000   1.724816  15,687,960.06  15,687,960.06  Founders (10,348,895.85)  Series B (15,687,960.06)
     40,000,000.00     0.000000   2.391589  18,846,258.69  18,846,258.69  Founders (14,349,535.98)  Series B (14,021,026.68)
     60,000,000.00     1.989583   3.724975  16,486,597.17  16,486,597.17  Founders (10,412,348.55)  Series B (15,661,521.44)
    150,000,000.00     8.470000   9.701506  15,746,234.69  15,746,234.70  Founders (7,389,036.73)   Series B (15,746,234.70)
    200,000,000.00    12.324074  12.898383   7,754,041.33   7,754,041.34  Founders (3,445,856.35)   Series B (7,754,041.34)
    300,000,000.00    19.148438  19.148412         355.82         355.82  Staff (355.82)            Founders (152.49)
    """
  expect run(deal, "--summary deal.csv 3e7 4e7 6e7 1.5e8 2e8 3e8") == printed(tables)
}

// ## Offers that run out

test "bonds share an offer that doesn't cover them" with scenarios {
  deal = """
    holder,kind,shares,exercise_price,face_value
    Ann,shares,100,,
    Bank,bond,10,,100
    Fund,bond,90,,200
    """
  tables = """
    Offer 0.00: exact price 0.000000, old price 0.000000
    Holder  Holding                      Outcome      Payment  Old outcome  Old payment        Old error
    Ann     100 shares                   sold            0.00  sold                0.00             none
    Bank    bond of 100.00 or 10 shares  part repaid     0.00  repaid            100.00  100.00 too much
    Fund    bond of 200.00 or 90 shares  part repaid     0.00  repaid            200.00  200.00 too much
    Total                                                0.00                    300.00  300.00 too much

    Offer 100.00: exact price 0.000000, old price 0.000000
    Holder  Holding                      Outcome      Payment  Old outcome  Old payment        Old error
    Ann     100 shares                   sold            0.00  sold                0.00             none
    Bank    bond of 100.00 or 10 shares  part repaid    33.33  repaid            100.00   66.67 too much
    Fund    bond of 200.00 or 90 shares  part repaid    66.67  repaid            200.00  133.33 too much
    Total                                              100.00                    300.00  200.00 too much

     Offer  Exact price  Old price  Too much  Too little  Most overpaid  Most underpaid
      0.00     0.000000   0.000000    300.00        0.00  Fund (200.00)  nobody
    100.00     0.000000   0.000000    200.00        0.00  Fund (133.33)  nobody
    """
  expect run(deal, "deal.csv 0 100") == printed(tables)
}

test "an offer runs out among the bonds, and then rank by rank" with scenarios {
  deal = """
    holder,kind,shares,exercise_price,face_value,preference,rank,cap
    Ann,shares,300,,,,,
    Staff,options,50,0,,,,
    Seed,preferred,100,,,100,5,
    Bo,participating,100,,,200,2,
    Cy,preferred,100,,,100,2,
    Bank,bond,10,,400,,,
    Late,participating,50,,,250,1,600
    """
  tables = """
    Offer 300.00: exact price 0.000000, old price 0.000000
    Holder  Holding                                                  Outcome          Payment  Old outcome  Old payment        Old error
    Ann     300 shares                                               sold                0.00  sold                0.00             none
    Staff   50 options at 0                                          lapsed              0.00  lapsed              0.00             none
    Seed    preference of 100.00 (rank 5) or 100 shares              part preference     0.00  sold                0.00             none
    Bo      preference of 200.00 (rank 2) and 100 shares             part preference     0.00  sold                0.00             none
    Cy      preference of 100.00 (rank 2) or 100 shares              part preference     0.00  sold                0.00             none
    Bank    bond of 400.00 or 10 shares                              part repaid       300.00  repaid            400.00  100.00 too much
    Late    preference of 250.00 (rank 1) and 50 shares, cap 600.00  part preference     0.00  sold                0.00             none
    Total                                                                              300.00                    400.00  100.00 too much

    Offer 650.00: exact price 0.000000, old price 0.357143
    Holder  Holding                                                  Outcome          Payment  Old outcome  Old payment          Old error
    Ann     300 shares                                               sold                0.00  sold              107.14    107.14 too much
    Staff   50 options at 0                                          lapsed              0.00  exercised          17.86     17.86 too much
    Seed    preference of 100.00 (rank 5) or 100 shares              part preference     0.00  sold               35.71     35.71 too much
    Bo      preference of 200.00 (rank 2) and 100 shares             part preference     0.00  sold               35.71     35.71 too much
    Cy      preference of 100.00 (rank 2) or 100 shares              part preference     0.00  sold               35.71     35.71 too much
    Bank    bond of 400.00 or 10 shares                              repaid            400.00  repaid            400.00               none
    Late    preference of 250.00 (rank 1) and 50 shares, cap 600.00  participated      250.00  sold               17.86  232.14 too little
    Total                                                                              650.00                    649.99    0.01 too little

    Offer 750.00: exact price 0.000000, old price 0.500000
    Holder  Holding                                                  Outcome          Payment  Old outcome  Old payment          Old error
    Ann     300 shares                                               sold                0.00  sold              150.00    150.00 too much
    Staff   50 options at 0                                          lapsed              0.00  exercised          25.00     25.00 too much
    Seed    preference of 100.00 (rank 5) or 100 shares              part preference     0.00  sold               50.00     50.00 too much
    Bo      preference of 200.00 (rank 2) and 100 shares             part preference    66.67  sold               50.00   16.67 too little
    Cy      preference of 100.00 (rank 2) or 100 shares              part preference    33.33  sold               50.00     16.67 too much
    Bank    bond of 400.00 or 10 shares                              repaid            400.00  repaid            400.00               none
    Late    preference of 250.00 (rank 1) and 50 shares, cap 600.00  participated      250.00  sold               25.00  225.00 too little
    Total                                                                              750.00                    750.00               none

    Offer 1,050.00: exact price 0.000000, old price 0.928571
    Holder  Holding                                                  Outcome        Payment  Old outcome  Old payment          Old error
    Ann     300 shares                                               sold              0.00  sold              278.57    278.57 too much
    Staff   50 options at 0                                          lapsed            0.00  exercised          46.43     46.43 too much
    Seed    preference of 100.00 (rank 5) or 100 shares              preference      100.00  sold               92.86    7.14 too little
    Bo      preference of 200.00 (rank 2) and 100 shares             participated    200.00  sold               92.86  107.14 too little
    Cy      preference of 100.00 (rank 2) or 100 shares              preference      100.00  sold               92.86    7.14 too little
    Bank    bond of 400.00 or 10 shares                              repaid          400.00  repaid            400.00               none
    Late    preference of 250.00 (rank 1) and 50 shares, cap 600.00  participated    250.00  sold               46.43  203.57 too little
    Total                                                                          1,050.00                  1,050.01      0.01 too much

       Offer  Exact price  Old price  Too much  Too little  Most overpaid  Most underpaid
      300.00     0.000000   0.000000    100.00        0.00  Bank (100.00)  nobody
      650.00     0.000000   0.357143    232.13      232.14  Ann (107.14)   Late (232.14)
      750.00     0.000000   0.500000    241.67      241.67  Ann (150.00)   Late (225.00)
    1,050.00     0.000000   0.928571    325.00      324.99  Ann (278.57)   Late (203.57)
    """
  expect run(deal, "deal.csv 300 650 750 1050") == printed(tables)
}

// ## Spare cents

test "spare cents go by holder when preferred shares are among their rows" with scenarios {
  deal = """
    holder,kind,shares,exercise_price,face_value,preference,rank,cap
    Ann,shares,1,,,,,
    Bo,participating,1,,,10,1,
    ann,participating,1,,,5,1,100
    Cy,preferred,3,,,0,2,
    """
  tables = """
    Offer 16.00: exact price 0.166667 (1 / 6), old price 2.666667
    Holder  Holding                                              Outcome       Payment  Old outcome  Old payment        Old error
    Ann     1 share                                              sold             0.17  sold                2.67    2.50 too much
    Ann     preference of 5.00 (rank 1) and 1 share, cap 100.00  participated     5.16  sold                2.67  2.49 too little
    Ann     in all                                                                5.33                      5.34    0.01 too much
    Bo      preference of 10.00 (rank 1) and 1 share             participated    10.17  sold                2.67  7.50 too little
    Cy      preference of 0.00 (rank 2) or 3 shares              converted        0.50  sold                8.00    7.50 too much
    Total                                                                        16.00                     16.01    0.01 too much

    Offer  Exact price  Old price  Too much  Too little  Most overpaid  Most underpaid
    16.00     0.166667   2.666667      7.51        7.50  Cy (7.50)      Bo (7.50)
    """
  expect run(deal, "deal.csv 16") == printed(tables)
}

test "an offer that's a cent higher can pay a holder a cent less" with scenarios {
  deal = """
    holder,kind,shares,exercise_price,face_value
    Ann,shares,6,,
    Bo,shares,6,,
    Cy,shares,2,,
    """
  tables = """
    Offer 14.10: exact price 1.007143 (14.1 / 14), old price 1.007143
    Holder  Holding   Outcome  Payment  Old outcome  Old payment        Old error
    Ann     6 shares  sold        6.04  sold                6.04             none
    Bo      6 shares  sold        6.04  sold                6.04             none
    Cy      2 shares  sold        2.02  sold                2.01  0.01 too little
    Total                        14.10                     14.09  0.01 too little

    Offer 14.11: exact price 1.007857 (14.11 / 14), old price 1.007857
    Holder  Holding   Outcome  Payment  Old outcome  Old payment      Old error
    Ann     6 shares  sold        6.05  sold                6.05           none
    Bo      6 shares  sold        6.05  sold                6.05           none
    Cy      2 shares  sold        2.01  sold                2.02  0.01 too much
    Total                        14.11                     14.12  0.01 too much

    Offer  Exact price  Old price  Too much  Too little  Most overpaid  Most underpaid
    14.10     1.007143   1.007143      0.00        0.01  nobody         Cy (0.01)
    14.11     1.007857   1.007857      0.01        0.00  Cy (0.01)      nobody
    """
  expect run(deal, "deal.csv 14.10 14.11") == printed(tables)
}
