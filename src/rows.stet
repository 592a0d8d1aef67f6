// Reads the rows of a CSV file, and their cells, with errors that name the line.
import csv
import unicode
import ./clock { Minutes, Time }
import ./headers
import ./names { Name }
import ./stray_quotes

pub data BadRow { line: Int, message: Text }

pub BadRow is Shown {
  fn text(self) -> Text { "line {@line}: {@message}" }
}

pub type Row { pub readonly line: Int, cells: Map<Text, Text> }

// `positions` says where each of the needed columns is among the headings.
data Header { line: Int, headings: List<Text>, positions: List<Size> }

// Passes each row that isn't blank to `handle`. The header has to have all of `columns`, even those
// whose cells may be blank, so that a misspelled heading can't hide a closure or a passenger's
// need.
pub fn each_row<E>(text: Str, columns: [Str], handle: fn(Row) fails E) {
  separator = headers.find_separator(text, columns)
  var reader = csv.reader(text, separator)
  header = read_header(edit reader, separator, columns)

  var has_rows = false
  while (reader.next() catch e { fail malformed(e) }) {
    has_rows = true
    if reader.row.size != header.headings.size {
      fail malformed(csv.ParseError { line: reader.line, kind: :wrong_cell_count })
    }

    if stray_quotes.have_joined_rows(reader.row, separator) { fail joined_rows(reader.line) }
    if reader.row.all(cell => cell.is_blank()) { continue }
    var cells = Map<Text, Text>()
    for at, column in columns {
      cells[column] = unicode.trim(reader.row[header.positions[at]])
    }

    handle(Row { line: reader.line, cells })
  }

  if not has_rows { header.check_hides_no_rows(separator) }
}

fn read_header(edit reader: csv.Reader, separator: csv.Separator, columns: [Str]) -> Header {
  _ = reader.next() catch e { fail malformed(e) }
  if stray_quotes.have_joined_rows(reader.row, separator) { fail joined_rows(reader.line) }

  names = reader.row.map(headers.column_name)
  positions = columns.map(column => find_column(names, column, reader.line))
  Header { line: reader.line, headings: reader.row, positions }
}

// A file may have no rows, or only seem to because a quote in its header runs to the last of them.
fn Header.check_hides_no_rows(self, separator: csv.Separator) {
  last_needed = @positions.max() else return
  if stray_quotes.have_hidden_every_row(@headings, separator, last_needed) {
    fail joined_rows(@line)
  }
}

fn find_column(names: [Text], column: Str, line: Int) -> Size {
  if names.count(name => name == column) > 1 {
    fail BadRow { line, message: "two columns are called {column}" }
  }

  names.find_where(name => name == column)
    else fail BadRow { line, message: "there's no column called {column}" }
}

fn joined_rows(line: Int) -> BadRow {
  BadRow { line, message: "a quote that opens here takes in the next row" }
}

fn malformed(error: csv.ParseError) -> BadRow {
  BadRow { line: error.line, message: "{error.kind.message()}" }
}

pub fn Row.error(self, message: Str) -> BadRow { BadRow { line: @line, message } }

pub fn Row.cell(self, column: Str) -> Str {
  @cells.get(column) else panic("only the columns that were given to each_row are read")
}

// The error for a cell that doesn't hold what's `wanted`.
pub fn Row.misfit(self, column: Str, wanted: Str) -> BadRow {
  cell = @cell(column)
  found = if cell.is_empty() { "blank" } else { "\"{cell}\"" }
  @error("{column} is {found}, but should be {wanted}")
}

pub fn Row.optional_name(self, column: Str) -> Name? {
  if @cell(column).is_empty() { none } else { Name(@cell(column)) }
}

pub fn Row.name(self, column: Str) -> Name {
  @optional_name(column) else fail @error("{column} is blank")
}

pub fn Row.time(self, column: Str) -> Time {
  clock.parse(@cell(column)) else fail @misfit(column, "a time such as 09:05")
}

pub fn Row.optional_time(self, column: Str) -> Time? {
  if @cell(column).is_empty() { none } else { @time(column) }
}

pub fn Row.minutes(self, column: Str) -> Minutes {
  if @cell(column).to_int() is some(number) and Minutes.of(number) is some(minutes) {
    return minutes
  }

  fail @misfit(column, "a whole number of minutes from 0 to 1440")
}

// There's no default, since guessing "no" could send someone up the stairs.
pub fn Row.yes_or_no(self, column: Str) -> Bool {
  match @cell(column).lower_ascii() {
    "yes" => true
    "no" => false
    else => fail @misfit(column, "yes or no")
  }
}

// Reads a cell that holds either `word` or nothing.
pub fn Row.flag(self, column: Str, word: Str) -> Bool {
  if @cell(column).is_empty() { return false }
  if not @cell(column).equals_no_case_ascii(word) { fail @misfit(column, "{word} or blank") }
  true
}
