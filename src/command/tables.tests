// Which cap tables the command reads, and how it refuses the others. cap_table.tests and
// sheet.tests have the details of each rule.
import server/scenarios
import ../main { example_preferred, header, one_share, printed, refused, run }

test "a bad cap table is refused with the reason" with scenarios {
  expect run(one_share, "missing 1") == refused("missing: no such file or folder")
  no_shares = each("Bo,options,3000,10,\n", "Staff,options,100,2,\nBank,bond,100,,500\n")
  expect run(header + no_shares, "deal.csv 1000")
    == refused("deal.csv: no row has the kind shares, so there's no share to price")
  expect run("{header}Ann,shares,1000,,\nBo,options,3000,,\n", "deal.csv 1")
    == refused("deal.csv: options need an exercise_price, and take no face_value, on line 3")
}

// ## Rows

test "a total row is refused, and not paid" with scenarios {
  deal = """
    holder,kind,shares,exercise_price,face_value
    A,shares,100,,
    B,shares,100,,
    TOTAL,shares,200,,
    """
  expect run(deal, each("deal.csv 1000", "--per-share deal.csv 5"))
    == refused("deal.csv: a row called Total isn't a holding, so leave it out, on line 4")
}

test "preferred shares with no rank column are refused" with scenarios {
  deal = """
    holder,kind,shares,exercise_price,face_value,preference
    Ann,shares,300,,,
    Fund,preferred,100,,,500
    """
  expect run(deal, "deal.csv 1000")
    == refused("deal.csv: preferred and participating rows need a rank, on line 3")
}

test "a cap below the preference is refused" with scenarios {
  deal = """
    holder,kind,shares,exercise_price,face_value,preference,rank,cap
    Ann,shares,300,,,,,
    Fund,participating,100,,,500,1,499.99
    """
  expect run(deal, "deal.csv 1000")
    == refused("deal.csv: the cap can't be less than the preference, on line 3")
}

test "a cap under another heading is refused, and not lost" with scenarios {
  deal = example_preferred.replace("rank,cap", "rank,Cap ($)")
  expect run(deal, "deal.csv 1.5e8")
    == refused("deal.csv: participating rows need a cap column, even an empty one, on line 6")
}

test "participating shares need a cap column even if none has a cap" with scenarios {
  deal = """
    holder,kind,shares,exercise_price,face_value,preference,rank
    Ann,shares,300,,,,
    Fund,participating,100,,,500,1
    Staff,options,100,2,,,
    """
  expect run(deal, "deal.csv 1300 2300")
    == refused("deal.csv: participating rows need a cap column, even an empty one, on line 3")
}

test "a cell that's too large is refused for that reason" with scenarios {
  expect run("{one_share}Bo,bond,1,,100000000000000000\n", "deal.csv 1000")
    == refused("deal.csv: face_value: too large, on line 3")
  expect run("{header}Ann,shares,300,,\nStaff,options,100,9223372036854.775808,\n", "deal.csv 1000")
    == refused("deal.csv: exercise_price: too large, on line 3")
}

test "a repeated row, a total called Sum and 250.000 are taken as written" with scenarios {
  deal = """
    holder,kind,shares,exercise_price,face_value
    Ann,shares,100,,
    Ann,shares,100,,
    Sum,shares,200,,
    Bank,bond,1,,250.000
    """
  tables = """
    Offer 1,050.00: exact price 2.000000 (800 / 400), old price 2.000000
    Holder  Holding                    Outcome   Payment  Old outcome  Old payment  Old error
    Ann     100 shares                 sold       200.00  sold              200.00       none
    Ann     100 shares                 sold       200.00  sold              200.00       none
    Ann     in all                                400.00                    400.00       none
    Sum     200 shares                 sold       400.00  sold              400.00       none
    Bank    bond of 250.00 or 1 share  repaid     250.00  repaid            250.00       none
    Total                                       1,050.00                  1,050.00       none

       Offer  Exact price  Old price  Too much  Too little  Most overpaid  Most underpaid
    1,050.00     2.000000   2.000000      0.00        0.00  nobody         nobody
    """
  expect run(deal, "deal.csv 1050") == printed(tables)
}

// ## Layout

test "ditto marks are refused, and don't hide a row" with scenarios {
  message = "deal.csv: a quote isn't closed, or its cell has a line break"
  in_notes = "{header.trim()},note\nA,shares,100,,,\"\nB,shares,100,,,\"\nC,shares,100,,,\n"
  expect run(in_notes, "deal.csv 900") == refused("{message}, on line 2")

  as_holders = "{header}A,shares,100,,\n\",options,50,1,\n\",shares,20,,\n".replace("\n", "\r\n")
  expect run(as_holders, "--summary deal.csv 1000") == refused("{message}, on line 3")
}

test "a cell with no heading is refused, and not dropped" with scenarios {
  deal = """
    holder,kind,shares,exercise_price,face_value,
    A,shares,100,,,
    B,bond,10,,30,000
    """
  expect run(deal, "deal.csv 50000")
    == refused("deal.csv: a cell is filled in under a blank heading, on line 3")
}

test "quotes, spare columns and a name that starts with Total are still read" with scenarios {
  deal = """
    holder,kind,shares,exercise_price,face_value,preference,rank,cap,note,
    "Lee, Ann",shares,300,,,,,,"the ""A"" class",
    Total Capital,participating,100,,,500,1,,no cap,\x20
    Staff,options,100,2,,,,,,
    """
  tables = """
    Offer 1,300.00: exact price 2.000000 (800 / 400), old price 2.999160
    Holder         Holding                                       Outcome        Payment  Old outcome  Old payment          Old error
    Lee, Ann       300 shares                                    sold            600.00  sold              899.75    299.75 too much
    Total Capital  preference of 500.00 (rank 1) and 100 shares  participated    700.00  sold              299.92  400.08 too little
    Staff          100 options at 2                              lapsed            0.00  exercised         100.34    100.34 too much
    Total                                                                      1,300.00                  1,300.01      0.01 too much

    Offer 2,300.00: exact price 4.000000 (2,000 / 500), old price 4.999571
    Holder         Holding                                       Outcome        Payment  Old outcome  Old payment          Old error
    Lee, Ann       300 shares                                    sold          1,200.00  sold            1,499.87    299.87 too much
    Total Capital  preference of 500.00 (rank 1) and 100 shares  participated    900.00  sold              499.96  400.04 too little
    Staff          100 options at 2                              exercised       200.00  exercised         300.17    100.17 too much
    Total                                                                      2,300.00                  2,300.00               none

       Offer  Exact price  Old price  Too much  Too little  Most overpaid      Most underpaid
    1,300.00     2.000000   2.999160    400.09      400.08  Lee, Ann (299.75)  Total Capital (400.08)
    2,300.00     4.000000   4.999571    400.04      400.04  Lee, Ann (299.87)  Total Capital (400.04)
    """
  expect run(deal, "deal.csv 1300 2300") == printed(tables)
}

test "a spreadsheet's export is read, with its columns in any order" with scenarios {
  deal = """
    \u{feff},,,
    Kind, Holder ,Face_Value,SHARES,Exercise_Price
    shares,Zed,,500,
    shares,Ann,,500,

    options,Yan,,1500,10
    options, Bo ,,1500,10

    """.replace("\n", "\r\n")
  tables = """
        Offer  Exact price  Old price  Too much  Too little  Most overpaid   Most underpaid
    20,000.00    12.500000   8.000000  4,500.00    4,500.00  Yan (2,250.00)  Zed (2,250.00)
    """
  expect run(deal, "-s deal.csv 2e4") == printed(tables)
}
