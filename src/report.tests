import ./cap_table { CapTable }
import ./comparison { compare_bid }
import ./securities { Amount, CappedPreference }

const deal = """
  holder,kind,shares,exercise_price,face_value
  Ann,shares,1000,,
  Bo,options,3000,10,
  Fund,bond,250,,5000
  Ann,options,1,12.505,
  """

fn compared(offer: Amount) -> Comparison { compare_bid(CapTable.read(deal), :total(offer)) }

test "the details have each row, and totals for a holder with several" {
  expect details(compared(25_000)) == """
    Offer 25,000.00: exact price 12.500000 (50,000 / 4,000), old price 7.998801
    Holder  Holding                         Outcome      Payment  Old outcome  Old payment            Old error
    Ann     1,000 shares                    sold       12,500.00  sold            7,998.80  4,501.20 too little
    Ann     1 option at 12.505              lapsed          0.00  exercised           3.00        3.00 too much
    Ann     in all                                     12,500.00                  8,001.80  4,498.20 too little
    Bo      3,000 options at 10             exercised   7,500.00  exercised      11,998.20    4,498.20 too much
    Fund    bond of 5,000.00 or 250 shares  repaid      5,000.00  repaid          5,000.00                 none
    Total                                              25,000.00                 25,000.00                 none

    """
}

test "a price that was given is shown with no fraction" {
  at_price = compare_bid(CapTable.read(deal), :per_share(12.5))
  expect details(at_price).lines()[0]
    == "Offer 25,000.00: exact price 12.500000, old price 7.998801"
  expect details(at_price).lines()[1..] == details(compared(25_000)).lines()[1..]
}

test "the summary has a row for each offer" {
  var summary = Summary()
  summary.add(compared(3_000))
  summary.add(compared(14_000))
  summary.add(compared(25_000))
  expect summary.text() == """
        Offer  Exact price  Old price  Too much  Too little  Most overpaid    Most underpaid
     3,000.00     0.000000   0.000000  2,000.00        0.00  Fund (2,000.00)  nobody
    14,000.00     9.000000   9.000000      0.00        0.00  nobody           nobody
    25,000.00    12.500000   7.998801  4,498.20    4,498.20  Bo (4,498.20)    Ann (4,498.20)

    """
}

test "a holding of preferred shares shows its terms" {
  preference = Preference { amount: 1_500, rank: 1_000 }
  expect describe(:preferred(1, preference)) == "preference of 1,500.00 (rank 1000) or 1 share"
  expect describe(:participating(2_000, preference))
    == "preference of 1,500.00 (rank 1000) and 2,000 shares"
  expect describe(:participating_to_cap(2, CappedPreference { preference, cap: 4_500.5 }))
    == "preference of 1,500.00 (rank 1000) and 2 shares, cap 4,500.50"
}
