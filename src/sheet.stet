// Reads CSV as people type it and spreadsheets export it, and refuses a layout that could hide a
// row or a cell. It knows nothing of what the cells mean.
import csv
import unicode

pub data BadLine { line: Size, reason: Text }

pub BadLine is Shown {
  fn text(self) -> Text { "{@reason}, on line {@line}" }
}

// Calls `handle` on each row below the headings that isn't blank. The headings are in lower case,
// and no heading or cell has spaces around it.
pub fn for_each_row<E>(text: Str, handle: fn(csv.Reader) fails E) {
  leniency = csv.Leniency { trim_around_quotes: true, allow_lone_cr: true }
  strict = csv.repair(text.trim_prefix("\u{feff}"), ',', leniency)
  refuse_open_quotes(strict)

  trimmed = rewrite_trimmed(strict)
  var reader = csv.named_reader(trimmed, ',')
  reader.rename_columns(name => name.lower_ascii())
  while reader.next() {
    refuse_cells_with_no_heading(reader)
    handle(reader)
  }
}

// CSV lets a quoted cell run on, so two ditto marks would make one cell of the rows between them.
// Each line is read by itself here. Its other mistakes are left for the reader of the whole table.
fn refuse_open_quotes(text: Str) {
  for index, line in text.replace("\r\n", "\n").replace("\r", "\n").lines() {
    if not line.has('"') { continue }
    _ = csv.rows(line, ',') catch e {
      if e.kind is :unclosed_quote {
        fail BadLine {
          line: index + 1,
          reason: "a quote isn't closed, or its cell has a line break",
        }
      }
    }
  }
}

// Returns the same CSV with no spaces around its cells, and an empty line for each blank row, so
// that every row stays on its line. It fails if `text` isn't CSV.
//
// The result has to be parsed again, since the library decodes a record only from its own reader.
// That trims just spaces and tabs, and would take a blank row for the headings or for a short row.
fn rewrite_trimmed(text: Str) -> Text {
  var reader = csv.reader(text, ','), trimmed = "", line = 1
  while reader.next() {
    if reader.row.all(cell => cell.is_blank()) { continue }

    trimmed.add("\n".repeat(reader.line - line))
    csv.add_exact_row(edit trimmed, reader.row.map(cell => copy unicode.trim(cell)), ',')
    line = reader.line + 1
  }

  trimmed
}

// Such a cell may be the rest of a number that was split at its comma.
fn refuse_cells_with_no_heading(reader: csv.Reader) {
  for column, cell in reader.row {
    if not cell.is_blank() and reader.names[column].is_blank() {
      fail BadLine { line: reader.line, reason: "a cell is filled in under a blank heading" }
    }
  }
}
