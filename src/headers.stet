// Finds a file's separator from its header. The rows have no say, since a note can hold anything.
import csv

const known_separators: [csv.Separator; 4] = [',', ';', '\t', '|']

// How well the header reads with one separator.
data Fit { columns_found: Int, is_valid_csv: Bool }

// The separator that finds the most of `columns`. Of two that find as many, one with which the
// header is valid CSV comes first, and then the earlier in `known_separators`.
pub fn find_separator(text: Str, columns: [Str]) -> csv.Separator {
  best = known_separators.max_by(separator => {
    Fit { columns_found, is_valid_csv } = fit(text, columns, separator)
    (columns_found, is_valid_csv)
  })

  best else panic("there are separators to try")
}

// The columns are counted even if the header isn't valid CSV, so that a stray quote isn't reported
// as a missing column.
fn fit(text: Str, columns: [Str], separator: csv.Separator) -> Fit {
  var reader = csv.reader(text, separator)
  is_valid_csv = reader.next() catch _ { false }
  names = if is_valid_csv {
    reader.row.map(column_name)
  } else {
    text.trim_start().cut('\n').0.replace("\"", "").split(separator).map(column_name)
  }

  Fit { columns_found: columns.count(column => names.has(column)), is_valid_csv }
}

pub fn column_name(heading: Str) -> Text { heading.trim().lower_ascii() }
