// These tests run the real main, and the real Python, on a simulated machine.
import decimal
import server/scenarios { CommandResult, run_command }
import ./old_method { Estimate, ThreePasses }

const header = "holder,kind,shares,exercise_price,face_value\n"

const example_deal: Str = embed "../examples/deal.csv"
const example_preferred: Str = embed "../examples/preferred.csv"
const one_share = "{header}Ann,shares,1,,\n"
const shares_and_options = "{header}Ann,shares,1000,,\nBo,options,3000,10,\n"

// Runs the command on a machine whose only file is deal.csv, which holds `deal`.
fn run(deal: Str, arguments: Str) -> CommandResult {
  files: List<(Str, [u8])> = [("deal.csv", deal.bytes)]
  var outcome = CommandResult {}
  scenarios.run(main, autostart: false, files: files, () => { outcome = run_command(arguments) })
  outcome
}

fn printed(lines: Str) -> CommandResult { CommandResult { stdout: "{lines}\n" } }

fn refused(message: Str) -> CommandResult {
  CommandResult { exit_code: 2, stderr: "share-price: {message}\n" }
}

const details = """
  Offer 20,000.00: exact price 12.500000 (50,000 / 4,000), old price 8.000000
  Holder  Holding              Outcome      Payment  Old outcome  Old payment            Old error
  Ann     1,000 shares         sold       12,500.00  sold            8,000.00  4,500.00 too little
  Bo      3,000 options at 10  exercised   7,500.00  exercised      12,000.00    4,500.00 too much
  Total                                   20,000.00                 20,000.00                 none

  Offer 0.00: exact price 0.000000, old price 0.000000
  Holder  Holding              Outcome  Payment  Old outcome  Old payment  Old error
  Ann     1,000 shares         sold        0.00  sold                0.00       none
  Bo      3,000 options at 10  lapsed      0.00  lapsed              0.00       none
  Total                                    0.00                      0.00       none
  """

const summary = """
      Offer  Exact price  Old price  Too much  Too little  Most overpaid  Most underpaid
  20,000.00    12.500000   8.000000  4,500.00    4,500.00  Bo (4,500.00)  Ann (4,500.00)
       0.00     0.000000   0.000000      0.00        0.00  nobody         nobody
  """

test "it prints each offer's payments in the order given, and then the summary" with scenarios {
  expect run(shares_and_options, "deal.csv 2e4 0") == printed("{details}\n\n{summary}")
  expect run(shares_and_options, "--summary deal.csv 20000.00 0") == printed(summary)
}

test "a bad offer is refused before anything is printed" with scenarios {
  expect run(one_share, "deal.csv 1 -1") == refused("OFFER: can't be negative (see --help)")
  expect run(one_share, "deal.csv 1 1.001")
    == refused("OFFER has to be a number with at most 2 decimal places (see --help)")
  expect run(one_share, "deal.csv").exit_code == 2
}

test "a number that's too large is reported first, and otherwise the first bad one is"
    with scenarios {
  expect run(one_share, "deal.csv x -1 1e17") == refused("OFFER: too large (see --help)")
  expect run(one_share, "deal.csv -1 x") == refused("OFFER: can't be negative (see --help)")
  expect run(one_share, "deal.csv x -1")
    == refused("OFFER has to be a number with at most 2 decimal places (see --help)")
}

test "a bad cap table is refused with the reason" with scenarios {
  expect run(one_share, "missing 1") == refused("missing: no such file or folder")
  expect run("{header}Bo,options,3000,10,\n", "deal.csv 1")
    == refused("deal.csv: no row has the kind shares, so there's no share to price")
  expect run("{header}Ann,shares,1000,,\nBo,options,3000,,\n", "deal.csv 1")
    == refused("deal.csv: options need an exercise_price, and take no face_value, on line 3")
}

test "a holder's name can't control the terminal or forge a line" with scenarios {
  hostile = "{header}\"A\x1b[2J\x0bB\",shares,1,,\n"
  expect run(hostile, "deal.csv 1").stdout.contains("\nA\u{fffd}[2J\u{fffd}B  1 share")
}

test "a failure of the old function exits with 1" with scenarios {
  ThreePasses.allocate.answer_next(Estimate { price: 1.0, payments: [] })
  expect run(shares_and_options, "deal.csv 1") == CommandResult {
    exit_code: 1,
    stderr: "share-price: the old function didn't give one payment for each row\n",
  }
}

test "preferred shares convert a cent past their preference" with scenarios {
  deal = """
    holder,kind,shares,exercise_price,face_value,preference,rank
    Ann,shares,300,,,,
    Fund,preferred,100,,,500,1
    """
  tables = """
    Offer 1,100.00: exact price 2.000000 (600 / 300), old price 2.750000
    Holder  Holding                                      Outcome      Payment  Old outcome  Old payment          Old error
    Ann     300 shares                                   sold          600.00  sold              825.00    225.00 too much
    Fund    preference of 500.00 (rank 1) or 100 shares  preference    500.00  sold              275.00  225.00 too little
    Total                                                            1,100.00                  1,100.00               none

    Offer 2,000.00: exact price 5.000000 (1,500 / 300), old price 5.000000
    Holder  Holding                                      Outcome      Payment  Old outcome  Old payment  Old error
    Ann     300 shares                                   sold        1,500.00  sold            1,500.00       none
    Fund    preference of 500.00 (rank 1) or 100 shares  preference    500.00  sold              500.00       none
    Total                                                            2,000.00                  2,000.00       none

    Offer 2,000.04: exact price 5.000100 (2,000.04 / 400), old price 5.000100
    Holder  Holding                                      Outcome     Payment  Old outcome  Old payment  Old error
    Ann     300 shares                                   sold       1,500.03  sold            1,500.03       none
    Fund    preference of 500.00 (rank 1) or 100 shares  converted    500.01  sold              500.01       none
    Total                                                           2,000.04                  2,000.04       none

       Offer  Exact price  Old price  Too much  Too little  Most overpaid  Most underpaid
    1,100.00     2.000000   2.750000    225.00      225.00  Ann (225.00)   Fund (225.00)
    2,000.00     5.000000   5.000000      0.00        0.00  nobody         nobody
    2,000.04     5.000100   5.000100      0.00        0.00  nobody         nobody
    """
  expect run(deal, "deal.csv 1100 2000 2000.04") == printed(tables)
}

test "an offer runs out among the bonds, and then rank by rank" with scenarios {
  deal = """
    holder,kind,shares,exercise_price,face_value,preference,rank,cap
    Ann,shares,300,,,,,
    Staff,options,50,0,,,,
    Seed,preferred,100,,,100,5,
    Bo,participating,100,,,200,2,
    Cy,preferred,100,,,100,2,
    Bank,bond,10,,400,,,
    Late,participating,50,,,250,1,600
    """
  tables = """
    Offer 300.00: exact price 0.000000, old price 0.000000
    Holder  Holding                                                  Outcome          Payment  Old outcome  Old payment        Old error
    Ann     300 shares                                               sold                0.00  sold                0.00             none
    Staff   50 options at 0                                          lapsed              0.00  lapsed              0.00             none
    Seed    preference of 100.00 (rank 5) or 100 shares              part preference     0.00  sold                0.00             none
    Bo      preference of 200.00 (rank 2) and 100 shares             part preference     0.00  sold                0.00             none
    Cy      preference of 100.00 (rank 2) or 100 shares              part preference     0.00  sold                0.00             none
    Bank    bond of 400.00 or 10 shares                              part repaid       300.00  repaid            400.00  100.00 too much
    Late    preference of 250.00 (rank 1) and 50 shares, cap 600.00  part preference     0.00  sold                0.00             none
    Total                                                                              300.00                    400.00  100.00 too much

    Offer 650.00: exact price 0.000000, old price 0.357143
    Holder  Holding                                                  Outcome          Payment  Old outcome  Old payment          Old error
    Ann     300 shares                                               sold                0.00  sold              107.14    107.14 too much
    Staff   50 options at 0                                          lapsed              0.00  exercised          17.86     17.86 too much
    Seed    preference of 100.00 (rank 5) or 100 shares              part preference     0.00  sold               35.71     35.71 too much
    Bo      preference of 200.00 (rank 2) and 100 shares             part preference     0.00  sold               35.71     35.71 too much
    Cy      preference of 100.00 (rank 2) or 100 shares              part preference     0.00  sold               35.71     35.71 too much
    Bank    bond of 400.00 or 10 shares                              repaid            400.00  repaid            400.00               none
    Late    preference of 250.00 (rank 1) and 50 shares, cap 600.00  participated      250.00  sold               17.86  232.14 too little
    Total                                                                              650.00                    649.99    0.01 too little

    Offer 750.00: exact price 0.000000, old price 0.500000
    Holder  Holding                                                  Outcome          Payment  Old outcome  Old payment          Old error
    Ann     300 shares                                               sold                0.00  sold              150.00    150.00 too much
    Staff   50 options at 0                                          lapsed              0.00  exercised          25.00     25.00 too much
    Seed    preference of 100.00 (rank 5) or 100 shares              part preference     0.00  sold               50.00     50.00 too much
    Bo      preference of 200.00 (rank 2) and 100 shares             part preference    66.67  sold               50.00   16.67 too little
    Cy      preference of 100.00 (rank 2) or 100 shares              part preference    33.33  sold               50.00     16.67 too much
    Bank    bond of 400.00 or 10 shares                              repaid            400.00  repaid            400.00               none
    Late    preference of 250.00 (rank 1) and 50 shares, cap 600.00  participated      250.00  sold               25.00  225.00 too little
    Total                                                                              750.00                    750.00               none

    Offer 1,050.00: exact price 0.000000, old price 0.928571
    Holder  Holding                                                  Outcome        Payment  Old outcome  Old payment          Old error
    Ann     300 shares                                               sold              0.00  sold              278.57    278.57 too much
    Staff   50 options at 0                                          lapsed            0.00  exercised          46.43     46.43 too much
    Seed    preference of 100.00 (rank 5) or 100 shares              preference      100.00  sold               92.86    7.14 too little
    Bo      preference of 200.00 (rank 2) and 100 shares             participated    200.00  sold               92.86  107.14 too little
    Cy      preference of 100.00 (rank 2) or 100 shares              preference      100.00  sold               92.86    7.14 too little
    Bank    bond of 400.00 or 10 shares                              repaid          400.00  repaid            400.00               none
    Late    preference of 250.00 (rank 1) and 50 shares, cap 600.00  participated    250.00  sold               46.43  203.57 too little
    Total                                                                          1,050.00                  1,050.01      0.01 too much

       Offer  Exact price  Old price  Too much  Too little  Most overpaid  Most underpaid
      300.00     0.000000   0.000000    100.00        0.00  Bank (100.00)  nobody
      650.00     0.000000   0.357143    232.13      232.14  Ann (107.14)   Late (232.14)
      750.00     0.000000   0.500000    241.67      241.67  Ann (150.00)   Late (225.00)
    1,050.00     0.000000   0.928571    325.00      324.99  Ann (278.57)   Late (203.57)
    """
  expect run(deal, "deal.csv 300 650 750 1050") == printed(tables)
}

test "participating shares are paid beside options" with scenarios {
  deal = """
    holder,kind,shares,exercise_price,face_value,preference,rank,cap
    Ann,shares,300,,,,,
    Fund,participating,100,,,500,1,
    Staff,options,100,2,,,,
    """
  tables = """
    Offer 1,300.00: exact price 2.000000 (800 / 400), old price 2.999160
    Holder  Holding                                       Outcome        Payment  Old outcome  Old payment          Old error
    Ann     300 shares                                    sold            600.00  sold              899.75    299.75 too much
    Fund    preference of 500.00 (rank 1) and 100 shares  participated    700.00  sold              299.92  400.08 too little
    Staff   100 options at 2                              lapsed            0.00  exercised         100.34    100.34 too much
    Total                                                               1,300.00                  1,300.01      0.01 too much

    Offer 2,300.00: exact price 4.000000 (2,000 / 500), old price 4.999571
    Holder  Holding                                       Outcome        Payment  Old outcome  Old payment          Old error
    Ann     300 shares                                    sold          1,200.00  sold            1,499.87    299.87 too much
    Fund    preference of 500.00 (rank 1) and 100 shares  participated    900.00  sold              499.96  400.04 too little
    Staff   100 options at 2                              exercised       200.00  exercised         300.17    100.17 too much
    Total                                                               2,300.00                  2,300.00               none

       Offer  Exact price  Old price  Too much  Too little  Most overpaid  Most underpaid
    1,300.00     2.000000   2.999160    400.09      400.08  Ann (299.75)   Fund (400.08)
    2,300.00     4.000000   4.999571    400.04      400.04  Ann (299.87)   Fund (400.04)
    """
  expect run(deal, "deal.csv 1300 2300") == printed(tables)
}

test "capped shares participate, stop and then convert" with scenarios {
  deal = """
    holder,kind,shares,exercise_price,face_value,preference,rank,cap
    Ann,shares,300,,,,,
    Fund,participating,100,,,500,1,1500
    """
  tables = """
    Offer 4,500.00: exact price 10.000000 (4,000 / 400), old price 11.250000
    Holder  Holding                                                     Outcome        Payment  Old outcome  Old payment          Old error
    Ann     300 shares                                                  sold          3,000.00  sold            3,375.00    375.00 too much
    Fund    preference of 500.00 (rank 1) and 100 shares, cap 1,500.00  participated  1,500.00  sold            1,125.00  375.00 too little
    Total                                                                             4,500.00                  4,500.00               none

    Offer 4,500.03: exact price 10.000100 (3,000.03 / 300), old price 11.250075
    Holder  Holding                                                     Outcome   Payment  Old outcome  Old payment          Old error
    Ann     300 shares                                                  sold     3,000.03  sold            3,375.02    374.99 too much
    Fund    preference of 500.00 (rank 1) and 100 shares, cap 1,500.00  capped   1,500.00  sold            1,125.01  374.99 too little
    Total                                                                        4,500.03                  4,500.03               none

    Offer 6,000.00: exact price 15.000000 (4,500 / 300), old price 15.000000
    Holder  Holding                                                     Outcome   Payment  Old outcome  Old payment  Old error
    Ann     300 shares                                                  sold     4,500.00  sold            4,500.00       none
    Fund    preference of 500.00 (rank 1) and 100 shares, cap 1,500.00  capped   1,500.00  sold            1,500.00       none
    Total                                                                        6,000.00                  6,000.00       none

    Offer 6,400.00: exact price 16.000000 (6,400 / 400), old price 16.000000
    Holder  Holding                                                     Outcome     Payment  Old outcome  Old payment  Old error
    Ann     300 shares                                                  sold       4,800.00  sold            4,800.00       none
    Fund    preference of 500.00 (rank 1) and 100 shares, cap 1,500.00  converted  1,600.00  sold            1,600.00       none
    Total                                                                          6,400.00                  6,400.00       none

       Offer  Exact price  Old price  Too much  Too little  Most overpaid  Most underpaid
    4,500.00    10.000000  11.250000    375.00      375.00  Ann (375.00)   Fund (375.00)
    4,500.03    10.000100  11.250075    374.99      374.99  Ann (374.99)   Fund (374.99)
    6,000.00    15.000000  15.000000      0.00        0.00  nobody         nobody
    6,400.00    16.000000  16.000000      0.00        0.00  nobody         nobody
    """
  expect run(deal, "deal.csv 4500 4500.03 6000 6400") == printed(tables)
}

test "spare cents go by holder when preferred shares are among their rows" with scenarios {
  deal = """
    holder,kind,shares,exercise_price,face_value,preference,rank,cap
    Ann,shares,1,,,,,
    Bo,participating,1,,,10,1,
    ann,participating,1,,,5,1,100
    Cy,preferred,3,,,0,2,
    """
  tables = """
    Offer 16.00: exact price 0.166667 (1 / 6), old price 2.666667
    Holder  Holding                                              Outcome       Payment  Old outcome  Old payment        Old error
    Ann     1 share                                              sold             0.17  sold                2.67    2.50 too much
    Ann     preference of 5.00 (rank 1) and 1 share, cap 100.00  participated     5.16  sold                2.67  2.49 too little
    Ann     in all                                                                5.33                      5.34    0.01 too much
    Bo      preference of 10.00 (rank 1) and 1 share             participated    10.17  sold                2.67  7.50 too little
    Cy      preference of 0.00 (rank 2) or 3 shares              converted        0.50  sold                8.00    7.50 too much
    Total                                                                        16.00                     16.01    0.01 too much

    Offer  Exact price  Old price  Too much  Too little  Most overpaid  Most underpaid
    16.00     0.166667   2.666667      7.51        7.50  Cy (7.50)      Bo (7.50)
    """
  expect run(deal, "deal.csv 16") == printed(tables)
}

test "the summary shows what ignoring preferences costs" with scenarios {
  deal = """
    holder,kind,shares,exercise_price,face_value,preference,rank,cap
    Founders,shares,6000000,,,,,
    Staff,options,1500000,1.25,,,,
    Staff,options,500000,9,,,,
    Seed Fund,preferred,2000000,,,2000000,2,
    Series A,preferred,3000000,,,12000000,2,
    Series B,participating,2500000,,,20000000,1,40000000
    Harbor Fund,bond,500000,,6000000,,,
    """
  tables = """
             Offer  Exact price  Old price       Too much     Too little  Most overpaid             Most underpaid
     30,000,000.00     0.000000   1.724816  15,687,960.06  15,687,960.06  Founders (10,348,895.85)  Series B (15,687,960.06)
     40,000,000.00     0.000000   2.391589  18,846,258.69  18,846,258.69  Founders (14,349,535.98)  Series B (14,021,026.68)
     60,000,000.00     1.989583   3.724975  16,486,597.17  16,486,597.17  Founders (10,412,348.55)  Series B (15,661,521.44)
    150,000,000.00     8.470000   9.701506  15,746,234.69  15,746,234.70  Founders (7,389,036.73)   Series B (15,746,234.70)
    200,000,000.00    12.324074  12.898383   7,754,041.33   7,754,041.34  Founders (3,445,856.35)   Series B (7,754,041.34)
    300,000,000.00    19.148438  19.148412         355.82         355.82  Staff (355.82)            Founders (152.49)
    """
  expect run(deal, "--summary deal.csv 3e7 4e7 6e7 1.5e8 2e8 3e8") == printed(tables)
}

test "a cap below the preference is refused" with scenarios {
  deal = """
    holder,kind,shares,exercise_price,face_value,preference,rank,cap
    Ann,shares,300,,,,,
    Fund,participating,100,,,500,1,499.99
    """
  expect run(deal, "deal.csv 1000")
    == refused("deal.csv: the cap can't be less than the preference, on line 3")
}

test "preferred shares with no rank column are refused" with scenarios {
  deal = """
    holder,kind,shares,exercise_price,face_value,preference
    Ann,shares,300,,,
    Fund,preferred,100,,,500
    """
  expect run(deal, "deal.csv 1000")
    == refused("deal.csv: preferred and participating rows need a rank, on line 3")
}

test "a price per share makes an offer, and is shown with no fraction" with scenarios {
  tables = "{details}\n\n{summary}"
  expect run(shares_and_options, "--per-share deal.csv 12.5 0")
    == printed(tables.replace(" (50,000 / 4,000)", ""))
  expect run(shares_and_options, "deal.csv 1.25e1 0 -s --per-share") == printed(summary)
}

test "a bad price is refused before anything is printed" with scenarios {
  expect run(one_share, "--per-share deal.csv 1 -0.000001")
    == refused("PRICE: can't be negative (see --help)")
  for price in ["1.0000001", "1,000", "x", "--summary"] {
    expect run(one_share, "--per-share deal.csv 1 -- {price}")
      == refused("PRICE has to be a number with at most 6 decimal places (see --help)")
  }

  expect run(one_share, "--per-share deal.csv 1 -- 9223372036854.775808")
    == refused("PRICE: too large (see --help)")
  expect run(one_share, "--per-share deal.csv")
    == refused("too few arguments for CAP_TABLE OFFER...: expected at least 2 (see --help)")
}

test "an offer may still be larger than any price" with scenarios {
  expect run(one_share, "deal.csv 92233720368547758.07").stdout
    .starts_with("Offer 92,233,720,368,547,758.07: ")
}

test "the help describes --per-share" with scenarios {
  help = run(one_share, "--help").stdout.lines().map(line => copy line)
  expect help.any(line => line.contains("--per-share") and line.contains("a price per share"))
}

test "a price per share gives the whole deal's cost" with scenarios {
  tables = """
    Offer 201,750,000.00: exact price 14.500000, old price 14.481488
    Holder       Holding                                    Outcome           Payment  Old outcome     Old payment              Old error
    Founders     6,000,000 shares                           sold        87,000,000.00  sold          86,888,926.59  111,073.41 too little
    Founders     500,000 options at 2.5                     exercised    6,000,000.00  exercised      6,001,110.73      1,110.73 too much
    Founders     in all                                                 93,000,000.00                92,890,037.32  109,962.68 too little
    Investors    4,000,000 shares                           sold        58,000,000.00  sold          57,925,951.06   74,048.94 too little
    Early staff  1,500,000 options at 4                     exercised   15,750,000.00  exercised     15,771,992.53     21,992.53 too much
    Later staff  2,000,000 options at 12                    exercised    5,000,000.00  exercised      5,162,019.08    162,019.08 too much
    Harbor Fund  bond of 30,000,000.00 or 2,000,000 shares  repaid      30,000,000.00  repaid        30,000,000.00                   none
    Total                                                              201,750,000.00               201,749,999.99        0.01 too little

             Offer  Exact price  Old price    Too much  Too little  Most overpaid             Most underpaid
    201,750,000.00    14.500000  14.481488  184,011.61  184,011.62  Later staff (162,019.08)  Founders (109,962.68)
    """
  expect run(example_deal, "--per-share deal.csv 14.50") == printed(tables)
}

test "prices come in the order given, and at a threshold nothing changes yet" with scenarios {
  deal = """
    holder,kind,shares,exercise_price,face_value
    Ann,shares,300,,
    Staff,options,100,2,
    Bank,bond,100,,500
    """
  tables = """
    Offer 2,305.00: exact price 5.010000, old price 5.008306
    Holder  Holding                       Outcome     Payment  Old outcome  Old payment        Old error
    Ann     300 shares                    sold       1,503.00  sold            1,502.49  0.51 too little
    Staff   100 options at 2              exercised    301.00  exercised         301.68    0.68 too much
    Bank    bond of 500.00 or 100 shares  converted    501.00  converted         500.83  0.17 too little
    Total                                            2,305.00                  2,305.00             none

    Offer 500.00: exact price 0.000000, old price 0.000000
    Holder  Holding                       Outcome  Payment  Old outcome  Old payment  Old error
    Ann     300 shares                    sold        0.00  sold                0.00       none
    Staff   100 options at 2              lapsed      0.00  lapsed              0.00       none
    Bank    bond of 500.00 or 100 shares  repaid    500.00  repaid            500.00       none
    Total                                           500.00                    500.00       none

    Offer 1,100.00: exact price 2.000000, old price 2.000000
    Holder  Holding                       Outcome   Payment  Old outcome  Old payment  Old error
    Ann     300 shares                    sold       600.00  sold              600.00       none
    Staff   100 options at 2              lapsed       0.00  lapsed              0.00       none
    Bank    bond of 500.00 or 100 shares  repaid     500.00  repaid            500.00       none
    Total                                          1,100.00                  1,100.00       none

    Offer 2,300.00: exact price 5.000000, old price 4.998539
    Holder  Holding                       Outcome     Payment  Old outcome  Old payment        Old error
    Ann     300 shares                    sold       1,500.00  sold            1,499.56  0.44 too little
    Staff   100 options at 2              exercised    300.00  exercised         300.58    0.58 too much
    Bank    bond of 500.00 or 100 shares  repaid       500.00  converted         499.85  0.15 too little
    Total                                            2,300.00                  2,299.99  0.01 too little

       Offer  Exact price  Old price  Too much  Too little  Most overpaid  Most underpaid
    2,305.00     5.010000   5.008306      0.68        0.68  Staff (0.68)   Ann (0.51)
      500.00     0.000000   0.000000      0.00        0.00  nobody         nobody
    1,100.00     2.000000   2.000000      0.00        0.00  nobody         nobody
    2,300.00     5.000000   4.998539      0.58        0.59  Staff (0.58)   Ann (0.44)
    """
  expect run(deal, "--per-share deal.csv 5.01 0 2 5") == printed(tables)
}

test "each price has its usual outcomes for preferred shares, even at 0" with scenarios {
  deal = """
    holder,kind,shares,exercise_price,face_value,preference,rank,cap
    Ann,shares,300,,,,,
    Seed,preferred,100,,,500,2,
    Fund,participating,100,,,400,1,1000
    """
  tables = """
    Offer 900.00: exact price 0.000000, old price 1.800000
    Holder  Holding                                                     Outcome       Payment  Old outcome  Old payment          Old error
    Ann     300 shares                                                  sold             0.00  sold              540.00    540.00 too much
    Seed    preference of 500.00 (rank 2) or 100 shares                 preference     500.00  sold              180.00  320.00 too little
    Fund    preference of 400.00 (rank 1) and 100 shares, cap 1,000.00  participated   400.00  sold              180.00  220.00 too little
    Total                                                                              900.00                    900.00               none

    Offer 3,400.00: exact price 6.000000, old price 6.800000
    Holder  Holding                                                     Outcome        Payment  Old outcome  Old payment          Old error
    Ann     300 shares                                                  sold          1,800.00  sold            2,040.00    240.00 too much
    Seed    preference of 500.00 (rank 2) or 100 shares                 converted       600.00  sold              680.00     80.00 too much
    Fund    preference of 400.00 (rank 1) and 100 shares, cap 1,000.00  participated  1,000.00  sold              680.00  320.00 too little
    Total                                                                             3,400.00                  3,400.00               none

    Offer 4,200.00: exact price 8.000000, old price 8.400000
    Holder  Holding                                                     Outcome     Payment  Old outcome  Old payment          Old error
    Ann     300 shares                                                  sold       2,400.00  sold            2,520.00    120.00 too much
    Seed    preference of 500.00 (rank 2) or 100 shares                 converted    800.00  sold              840.00     40.00 too much
    Fund    preference of 400.00 (rank 1) and 100 shares, cap 1,000.00  capped     1,000.00  sold              840.00  160.00 too little
    Total                                                                          4,200.00                  4,200.00               none

    Offer 5,250.00: exact price 10.500000, old price 10.500000
    Holder  Holding                                                     Outcome     Payment  Old outcome  Old payment  Old error
    Ann     300 shares                                                  sold       3,150.00  sold            3,150.00       none
    Seed    preference of 500.00 (rank 2) or 100 shares                 converted  1,050.00  sold            1,050.00       none
    Fund    preference of 400.00 (rank 1) and 100 shares, cap 1,000.00  converted  1,050.00  sold            1,050.00       none
    Total                                                                          5,250.00                  5,250.00       none

       Offer  Exact price  Old price  Too much  Too little  Most overpaid  Most underpaid
      900.00     0.000000   1.800000    540.00      540.00  Ann (540.00)   Seed (320.00)
    3,400.00     6.000000   6.800000    320.00      320.00  Ann (240.00)   Fund (320.00)
    4,200.00     8.000000   8.400000    160.00      160.00  Ann (120.00)   Fund (160.00)
    5,250.00    10.500000  10.500000      0.00        0.00  nobody         nobody
    """
  expect run(deal, "--per-share deal.csv 0 6 8 10.5") == printed(tables)
}

test "a price may have fractions of a cent" with scenarios {
  deal = """
    holder,kind,shares,exercise_price,face_value
    Ann,shares,7,,
    Bo,shares,2,,
    Staff,options,10,1.2345,
    Ann,options,2,1,
    """
  tables = """
    Offer 11.58: exact price 1.234500, old price 1.221374
    Holder  Holding               Outcome    Payment  Old outcome  Old payment        Old error
    Ann     7 shares              sold          8.64  sold                8.55  0.09 too little
    Ann     2 options at 1        exercised     0.47  exercised           0.48    0.01 too much
    Ann     in all                              9.11                      9.03  0.08 too little
    Bo      2 shares              sold          2.47  sold                2.44  0.03 too little
    Staff   10 options at 1.2345  lapsed        0.00  exercised           0.11    0.11 too much
    Total                                      11.58                     11.58             none

    Offer  Exact price  Old price  Too much  Too little  Most overpaid  Most underpaid
    11.58     1.234500   1.221374      0.11        0.11  Staff (0.11)   Ann (0.08)
    """
  expect run(deal, "--per-share deal.csv 1.2345") == printed(tables)
}

test "an offer is rounded to the nearest cent, and the price stays as it was given" with scenarios {
  deal = """
    holder,kind,shares,exercise_price,face_value
    Ann,shares,5,,
    """
  tables = """
    Offer 5.01: exact price 1.001000, old price 1.002000
    Holder  Holding   Outcome  Payment  Old outcome  Old payment  Old error
    Ann     5 shares  sold        5.01  sold                5.01       none
    Total                         5.01                      5.01       none

    Offer 5.00: exact price 1.000999, old price 1.000000
    Holder  Holding   Outcome  Payment  Old outcome  Old payment  Old error
    Ann     5 shares  sold        5.00  sold                5.00       none
    Total                         5.00                      5.00       none

    Offer  Exact price  Old price  Too much  Too little  Most overpaid  Most underpaid
     5.01     1.001000   1.002000      0.00        0.00  nobody         nobody
     5.00     1.000999   1.000000      0.00        0.00  nobody         nobody
    """
  expect run(deal, "--per-share deal.csv 1.001 1.000999") == printed(tables)
}

test "the summary has a line for each price" with scenarios {
  tables = """
             Offer  Exact price  Old price       Too much     Too little  Most overpaid             Most underpaid
     45,125,000.00     1.250000   3.615364  22,471,225.21  22,471,225.22  Founders (14,192,185.33)  Series B (14,086,589.44)
    126,125,000.00     8.000000   9.846151  17,538,473.11  17,538,473.11  Founders (11,076,903.23)  Series B (15,384,623.65)
    164,125,000.00    12.000000  12.769229   8,076,928.08   8,076,928.09  Founders (4,615,372.59)   Series B (8,076,928.09)
    209,375,000.00    16.250000  16.249999          14.42          14.42  Staff (14.42)             Founders (7.52)
    """
  expect run(example_preferred, "--per-share --summary deal.csv 1.25 8 12 16.25") == printed(tables)
}

test "no table is printed if any price makes too large an offer" with scenarios {
  expect run(example_deal, "--per-share deal.csv 14.50 1000000000000")
    == refused("at a price of 1,000,000,000,000, the offer would be too large")
  expect ThreePasses.allocate.calls.is_empty()
}

test "a cap under another heading is refused, and not lost" with scenarios {
  deal = example_preferred.replace("rank,cap", "rank,Cap ($)")
  expect run(deal, "deal.csv 1.5e8")
    == refused("deal.csv: participating rows need a cap column, even an empty one, on line 6")
}

test "participating shares need a cap column even if none has a cap" with scenarios {
  deal = """
    holder,kind,shares,exercise_price,face_value,preference,rank
    Ann,shares,300,,,,
    Fund,participating,100,,,500,1
    Staff,options,100,2,,,
    """
  expect run(deal, "deal.csv 1300 2300")
    == refused("deal.csv: participating rows need a cap column, even an empty one, on line 3")
}

test "ditto marks are refused, and don't hide a row" with scenarios {
  message = "deal.csv: a quote isn't closed, or its cell has a line break"
  in_notes = "{header.trim()},note\nA,shares,100,,,\"\nB,shares,100,,,\"\nC,shares,100,,,\n"
  expect run(in_notes, "deal.csv 900") == refused("{message}, on line 2")

  as_holders = "{header}A,shares,100,,\n\",options,50,1,\n\",shares,20,,\n".replace("\n", "\r\n")
  expect run(as_holders, "--summary deal.csv 1000") == refused("{message}, on line 3")
}

test "a cell with no heading is refused, and not dropped" with scenarios {
  deal = """
    holder,kind,shares,exercise_price,face_value,
    A,shares,100,,,
    B,bond,10,,30,000
    """
  expect run(deal, "deal.csv 50000")
    == refused("deal.csv: a cell is filled in under a blank heading, on line 3")
}

test "a total row is refused, and not paid" with scenarios {
  deal = """
    holder,kind,shares,exercise_price,face_value
    A,shares,100,,
    B,shares,100,,
    TOTAL,shares,200,,
    """
  expect run(deal, each("deal.csv 1000", "--per-share deal.csv 5"))
    == refused("deal.csv: a row called Total isn't a holding, so leave it out, on line 4")
}

test "quotes, spare columns and a name that starts with Total are still read" with scenarios {
  deal = """
    holder,kind,shares,exercise_price,face_value,preference,rank,cap,note,
    "Lee, Ann",shares,300,,,,,,"the ""A"" class",
    Total Capital,participating,100,,,500,1,,no cap,\x20
    Staff,options,100,2,,,,,,
    """
  tables = """
    Offer 1,300.00: exact price 2.000000 (800 / 400), old price 2.999160
    Holder         Holding                                       Outcome        Payment  Old outcome  Old payment          Old error
    Lee, Ann       300 shares                                    sold            600.00  sold              899.75    299.75 too much
    Total Capital  preference of 500.00 (rank 1) and 100 shares  participated    700.00  sold              299.92  400.08 too little
    Staff          100 options at 2                              lapsed            0.00  exercised         100.34    100.34 too much
    Total                                                                      1,300.00                  1,300.01      0.01 too much

    Offer 2,300.00: exact price 4.000000 (2,000 / 500), old price 4.999571
    Holder         Holding                                       Outcome        Payment  Old outcome  Old payment          Old error
    Lee, Ann       300 shares                                    sold          1,200.00  sold            1,499.87    299.87 too much
    Total Capital  preference of 500.00 (rank 1) and 100 shares  participated    900.00  sold              499.96  400.04 too little
    Staff          100 options at 2                              exercised       200.00  exercised         300.17    100.17 too much
    Total                                                                      2,300.00                  2,300.00               none

       Offer  Exact price  Old price  Too much  Too little  Most overpaid      Most underpaid
    1,300.00     2.000000   2.999160    400.09      400.08  Lee, Ann (299.75)  Total Capital (400.08)
    2,300.00     4.000000   4.999571    400.04      400.04  Lee, Ann (299.87)  Total Capital (400.04)
    """
  expect run(deal, "deal.csv 1300 2300") == printed(tables)
}

test "a number that's too large is refused for that reason" with scenarios {
  deal = "{header}Ann,shares,300,,\n"
  expect run(deal, "deal.csv 1000 1e17") == refused("OFFER: too large (see --help)")
  expect run(deal, "--per-share deal.csv 1e13") == refused("PRICE: too large (see --help)")
  expect run("{deal}Bo,bond,1,,100000000000000000\n", "deal.csv 1000")
    == refused("deal.csv: face_value: too large, on line 3")
}

// Every limit is 2^63 - 1 of the smallest unit. Numbers that pass get as far as the missing table.
test "an offer or a price is too large just when it's above its limit" (gap: u32) with scenarios {
  (option, name, places) = each(("", "OFFER", 2), ("--per-share", "PRICE", 6))
  limit: i128 = 9_223_372_036_854_775_807
  within = limit - gap
  above = limit + 1 + gap
  for number in [decimal.text(within, places), "{within}e-{places}"] {
    expect run(one_share, "{option} missing {number}") == refused("missing: no such file or folder")
  }

  for number in [
    decimal.text(above, places),
    "{above}e-{places}",
    "{decimal.text(limit, places)}1",
    "1E+{above}",
  ] {
    expect run(one_share, "{option} missing 1 {number}")
      == refused("{name}: too large (see --help)")
  }

  for number in ["-{above}", "1e-{above}", "{above}x"] {
    expect run(one_share, "{option} missing -- {number}")
      == refused("{name} has to be a number with at most {places} decimal places (see --help)")
  }
}
