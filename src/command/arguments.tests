// Which command lines are accepted, and which are refused.
import decimal
import server/scenarios
import ../main { one_share, printed, refused, run }

test "the help describes --per-share" with scenarios {
  help = run(one_share, "--help").stdout.lines().map(line => copy line)
  expect help.any(line => line.contains("--per-share") and line.contains("a price per share"))
}

test "a bad offer is refused before anything is printed" with scenarios {
  expect run(one_share, "deal.csv 1 -1") == refused("OFFER: can't be negative (see --help)")
  expect run(one_share, "deal.csv 1 1.001")
    == refused("OFFER has to be a number with at most 2 decimal places (see --help)")
  expect run(one_share, "deal.csv").exit_code == 2
}

test "a bad price is refused before anything is printed" with scenarios {
  expect run(one_share, "--per-share deal.csv 1 -0.000001")
    == refused("PRICE: can't be negative (see --help)")
  for price in ["1.0000001", "1,000", "x", "--summary"] {
    expect run(one_share, "--per-share deal.csv 1 -- {price}")
      == refused("PRICE has to be a number with at most 6 decimal places (see --help)")
  }

  expect run(one_share, "--per-share deal.csv 1 -- 9223372036854.775808")
    == refused("PRICE: too large (see --help)")
  expect run(one_share, "--per-share deal.csv")
    == refused("too few arguments for CAP_TABLE OFFER...: expected at least 2 (see --help)")
}

// ## Limits

test "the largest offer is accepted, though it's larger than any price" with scenarios {
  tables = """
                        Offer                    Exact price                      Old price  Too much  Too little  Most overpaid  Most underpaid
    92,233,720,368,547,758.07  92,233,720,368,547,758.070000  92,233,720,368,547,760.000000      1.93        0.00  Ann (1.93)     nobody
    """
  expect run(one_share, "deal.csv 92233720368547758.07").stdout
    .starts_with("Offer 92,233,720,368,547,758.07: ")

  expect run(one_share, "--summary deal.csv 92233720368547758.07") == printed(tables)
}

test "an offer or a price that's too large is refused for that reason" with scenarios {
  expect run(one_share, "deal.csv 1000 1e17") == refused("OFFER: too large (see --help)")
  expect run(one_share, "--per-share deal.csv 1e13") == refused("PRICE: too large (see --help)")
}

test "a number that's too large is reported first, and otherwise the first bad one is"
    with scenarios {
  expect run(one_share, "deal.csv x -1 1e17") == refused("OFFER: too large (see --help)")
  expect run(one_share, "deal.csv -1 x") == refused("OFFER: can't be negative (see --help)")
  expect run(one_share, "deal.csv x -1")
    == refused("OFFER has to be a number with at most 2 decimal places (see --help)")
}

// Every limit is 2^63 - 1 of the smallest unit. Numbers that pass get as far as the missing table.
test "an offer or a price is too large just when it's above its limit" (gap: u32) with scenarios {
  (option, name, places) = each(("", "OFFER", 2), ("--per-share", "PRICE", 6))
  limit: i128 = 9_223_372_036_854_775_807
  within = limit - gap
  above = limit + 1 + gap
  for number in [decimal.text(within, places), "{within}e-{places}"] {
    expect run(one_share, "{option} missing {number}") == refused("missing: no such file or folder")
  }

  for number in [
    decimal.text(above, places),
    "{above}e-{places}",
    "{decimal.text(limit, places)}1",
    "1E+{above}",
  ] {
    expect run(one_share, "{option} missing 1 {number}")
      == refused("{name}: too large (see --help)")
  }

  for number in ["-{above}", "1e-{above}", "{above}x"] {
    expect run(one_share, "{option} missing -- {number}")
      == refused("{name} has to be a number with at most {places} decimal places (see --help)")
  }
}
