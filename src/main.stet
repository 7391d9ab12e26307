// share-price [--summary] CAP_TABLE OFFER...
import cli
import io
import system
import ./cap_table { CapTable }
import ./comparison
import ./report { Summary }
import ./securities { Amount }

type Offers = List<Amount> where it.size > 0

// Works out a takeover's exact price per share, and shows where the old three-pass function is off.
data Options {
  // a CSV file of holder,kind,shares,exercise_price,face_value[,preference,rank,cap]
  cap_table: cli.File,
  offers: Offers,  // each total to be paid to all holders, such as 250000000 or 2.5e8
  summary: Bool,   // print only the table with a line for each offer
}

Options is cli.Cli {
  cap_table as "CAP_TABLE", offers as "OFFER", summary as "-s --summary"
}

fn print_comparisons(table: CapTable, options: Options) {
  var summary = Summary()
  for offer in options.offers {
    compared = comparison.compare(table, :total(offer))
    if not options.summary { Console.print(report.details(compared)) }
    summary.add(compared)
  }

  Console.print(summary.text().trim_end())
}

fn stop(code: u8, message: Str) -> u8 {
  io.report(code, "share-price: {system.unquoted_line(message)}")
}

fn main() -> u8 {
  options = cli.read<Options>("share-price") catch e { return cli.report(e) }
  text = io.read_text(options.cap_table.path()) catch e { return stop(2, e.unquoted()) }
  table = CapTable.read(text) catch e { return stop(2, "{options.cap_table.text()}: {e}") }
  print_comparisons(table, options) catch e { return stop(1, "{e}") }
  0
}
