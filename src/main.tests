// These tests run the real main, and the real Python, on a simulated machine.
import server/scenarios { CommandResult, run_command }
import ./old_method { Estimate, ThreePasses }

const header = "holder,kind,shares,exercise_price,face_value\n"

fn with_tool(scene: fn()) {
  deal = "{header}Ann,shares,1000,,\nBo,options,3000,10,\n"
  no_shares = "{header}Bo,options,3000,10,\n"
  bad_row = "{header}Ann,shares,1000,,\nBo,options,3000,,\n"
  hostile = "{header}\"A\x1b[2J\nB\",shares,1,,\n"
  files: List<(Str, [u8])> = [
    ("deal", deal.bytes),
    ("no-shares", no_shares.bytes),
    ("bad-row", bad_row.bytes),
    ("hostile", hostile.bytes),
  ]
  scenarios.run(main, autostart: false, files: files, scene)
}

fn refused(message: Str) -> CommandResult {
  CommandResult { exit_code: 2, stderr: "share-price: {message}\n" }
}

const details = """
  Offer 20,000.00: exact price 12.500000 (50,000 / 4,000), old price 8.000000
  Holder  Holding              Outcome      Payment  Old outcome  Old payment            Old error
  Ann     1,000 shares         sold       12,500.00  sold            8,000.00  4,500.00 too little
  Bo      3,000 options at 10  exercised   7,500.00  exercised      12,000.00    4,500.00 too much
  Total                                   20,000.00                 20,000.00                 none

  Offer 0.00: exact price 0.000000, old price 0.000000
  Holder  Holding              Outcome  Payment  Old outcome  Old payment  Old error
  Ann     1,000 shares         sold        0.00  sold                0.00       none
  Bo      3,000 options at 10  lapsed      0.00  lapsed              0.00       none
  Total                                    0.00                      0.00       none
  """

const summary = """
      Offer  Exact price  Old price  Too much  Too little  Most overpaid  Most underpaid
  20,000.00    12.500000   8.000000  4,500.00    4,500.00  Bo (4,500.00)  Ann (4,500.00)
       0.00     0.000000   0.000000      0.00        0.00  nobody         nobody
  """

test "it prints each offer's payments in the order given, and then the summary" with scenarios {
  with_tool(() => {
    expect run_command("deal 2e4 0") == CommandResult { stdout: "{details}\n\n{summary}\n" }
    expect run_command("--summary deal 20000.00 0") == CommandResult { stdout: "{summary}\n" }
  })
}

test "a bad offer is refused before anything is printed" with scenarios {
  with_tool(() => {
    expect run_command("deal 1 -1") == refused("OFFER: can't be negative (see --help)")
    expect run_command("deal 1 1.001")
      == refused("OFFER has to be a number with at most 2 decimal places (see --help)")
    expect run_command("deal").exit_code == 2
  })
}

test "a bad cap table is refused with the reason" with scenarios {
  with_tool(() => {
    expect run_command("missing 1") == refused("missing: no such file or folder")
    expect run_command("no-shares 1")
      == refused("no-shares: no row has the kind shares, so there's no share to price")
    expect run_command("bad-row 1")
      == refused("bad-row: options need an exercise_price, and take no face_value, on line 3")
  })
}

test "a holder's name can't control the terminal or forge a line" with scenarios {
  with_tool(
    () => expect run_command("hostile 1").stdout.contains("\nA\u{fffd}[2J\u{fffd}B  1 share")
  )
}

test "a failure of the old function exits with 1" with scenarios {
  ThreePasses.allocate.answer_next(Estimate { price: 1.0, payments: [] })
  with_tool(() => {
    expect run_command("deal 1") == CommandResult {
      exit_code: 1,
      stderr: "share-price: the old function didn't give one payment for each row\n",
    }
  })
}
