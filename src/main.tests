// These tests run the real main, and the real Python, on a simulated machine. So do those in
// command/, which have a file for each subject, and use the helpers here.
import server/scenarios { CommandResult, run_command }
import ./old_method { Estimate, ThreePasses }

pub const header = "holder,kind,shares,exercise_price,face_value\n"
pub const example_deal: Str = embed "../examples/deal.csv"
pub const example_preferred: Str = embed "../examples/preferred.csv"
pub const one_share = "{header}Ann,shares,1,,\n"
const shares_and_options = "{header}Ann,shares,1000,,\nBo,options,3000,10,\n"

// Runs the command on a machine whose only file is deal.csv, which holds `deal`.
pub fn run(deal: Str, arguments: Str) -> CommandResult {
  files: List<(Str, [u8])> = [("deal.csv", deal.bytes)]
  var outcome = CommandResult {}
  scenarios.run(main, autostart: false, files: files, () => { outcome = run_command(arguments) })
  outcome
}

pub fn printed(lines: Str) -> CommandResult { CommandResult { stdout: "{lines}\n" } }

pub fn refused(message: Str) -> CommandResult {
  CommandResult { exit_code: 2, stderr: "share-price: {message}\n" }
}

const details = """
  Offer 20,000.00: exact price 12.500000 (50,000 / 4,000), old price 8.000000
  Holder  Holding              Outcome      Payment  Old outcome  Old payment            Old error
  Ann     1,000 shares         sold       12,500.00  sold            8,000.00  4,500.00 too little
  Bo      3,000 options at 10  exercised   7,500.00  exercised      12,000.00    4,500.00 too much
  Total                                   20,000.00                 20,000.00                 none

  Offer 0.00: exact price 0.000000, old price 0.000000
  Holder  Holding              Outcome  Payment  Old outcome  Old payment  Old error
  Ann     1,000 shares         sold        0.00  sold                0.00       none
  Bo      3,000 options at 10  lapsed      0.00  lapsed              0.00       none
  Total                                    0.00                      0.00       none
  """

const summary = """
      Offer  Exact price  Old price  Too much  Too little  Most overpaid  Most underpaid
  20,000.00    12.500000   8.000000  4,500.00    4,500.00  Bo (4,500.00)  Ann (4,500.00)
       0.00     0.000000   0.000000      0.00        0.00  nobody         nobody
  """

test "it prints each offer's payments in the order given, and then the summary" with scenarios {
  expect run(shares_and_options, "deal.csv 2e4 0") == printed("{details}\n\n{summary}")
  expect run(shares_and_options, "--summary deal.csv 20000.00 0") == printed(summary)
}

test "a price per share makes an offer, and is shown with no fraction" with scenarios {
  tables = "{details}\n\n{summary}"
  expect run(shares_and_options, "--per-share deal.csv 12.5 0")
    == printed(tables.replace(" (50,000 / 4,000)", ""))
  expect run(shares_and_options, "deal.csv 1.25e1 0 -s --per-share") == printed(summary)
}

test "a holder's name can't control the terminal or forge a line" with scenarios {
  hostile = "{header}\"A\x1b[2J\x0bB\",shares,1,,\n"
  expect run(hostile, "deal.csv 1").stdout.contains("\nA\u{fffd}[2J\u{fffd}B  1 share")
}

test "a failure of the old function exits with 1" with scenarios {
  ThreePasses.allocate.answer_next(Estimate { price: 1.0, payments: [] })
  expect run(shares_and_options, "deal.csv 1") == CommandResult {
    exit_code: 1,
    stderr: "share-price: the old function didn't give one payment for each row\n",
  }
}
