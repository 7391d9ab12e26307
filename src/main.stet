// share-price [--summary] CAP_TABLE OFFER...
// share-price [--summary] --per-share CAP_TABLE PRICE...
import cli
import io
import system
import ./cap_table { CapTable }
import ./comparison
import ./number_limit { is_too_large }
import ./offers { Bid, TooLarge, offer_of }
import ./old_method
import ./report { Summary }
import ./securities { Money, PerShare }

type Numbers = List<Text> where it.size > 0

// Works out a takeover's exact price per share, and shows where the old three-pass function is off.
data Options {
  // a CSV file of holder,kind,shares,exercise_price,face_value[,preference,rank,cap]
  cap_table: cli.File,
  numbers: Numbers,  // each total to be paid to all holders, such as 250000000 or 2.5e8
  per_share: Bool,   // read each OFFER as a price per share, such as 14.50, and work out the total
  summary: Bool,     // print only the table with a line for each offer
}

Options is cli.Cli {
  cap_table as "CAP_TABLE", numbers as "OFFER", summary as "-s --summary"
}

// The numbers come as text, since `per_share` decides their type, and neither type can hold all of
// the other's values.
fn Options.bids(self) -> List<Bid> {
  if @per_share {
    read_numbers<PerShare>(@numbers, "PRICE").map(price => Bid.per_share(price))
  } else {
    read_numbers<Money>(@numbers, "OFFER").map(offer => Bid.total(offer))
  }
}

// `name` is what a message calls them. One that's too large is reported ahead of any other mistake.
fn read_numbers<D: Decimal>(texts: [Text], name: LogLine) -> List<D> {
  if texts.any(text => is_too_large(text, D.places)) { fail usage_error("{name}: too large") }

  texts.map(text => {
    number = D.read(text)
      else fail usage_error("{name} has to be a number with at most {D.places} decimal places")
    if number.units < 0 { fail usage_error("{name}: can't be negative") }
    number
  })
}

fn usage_error(message: LogLine) -> cli.Error { cli.invalid("share-price", message) }

fn print_comparisons(table: CapTable, bids: [Bid], only_summary: Bool) {
  // Every offer is worked out first, so that no table is printed if any is too large.
  securities = table.securities()
  offers = bids.map(bid => offer_of(securities, bid))

  var summary = Summary()
  for offer in offers {
    compared = comparison.compare(table, offer)
    if not only_summary { Console.print(report.details(compared)) }
    summary.add(compared)
  }

  Console.print(summary.text().trim_end())
}

fn stop(code: u8, message: Str) -> u8 {
  io.report(code, "share-price: {system.unquoted_line(message)}")
}

fn main() -> u8 {
  options = cli.read<Options>("share-price") catch e { return cli.report(e) }
  bids = options.bids() catch e { return cli.report(e) }
  text = io.read_text(options.cap_table.path()) catch e { return stop(2, e.unquoted()) }
  table = CapTable.read(text) catch e { return stop(2, "{options.cap_table.text()}: {e}") }
  print_comparisons(table, bids, options.summary) catch e {
    return match e {
      TooLarge(refusal) => stop(2, "{refusal}")
      old_method.Failure(failure) => stop(1, "{failure}")
    }
  }

  0
}
