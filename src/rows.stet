// Reads the rows of a CSV file, and their cells, with errors that name the line.
import csv
import unicode
import ./clock { Minutes, Time }
import ./headers
import ./names { Name }

pub data BadRow { line: Int, message: Text }

pub BadRow is Shown {
  fn text(self) -> Text { "line {@line}: {@message}" }
}

pub type Row { pub readonly line: Int, cells: Map<Text, Text> }

// Passes each row that isn't blank to `handle`. The header has to have all of `columns`, even those
// whose cells may be blank, so that a misspelled heading can't hide a closure or a passenger's
// need.
pub fn each_row<E>(text: Str, columns: [Str], handle: fn(Row) fails E) {
  separator = headers.find_separator(text, columns)
  var reader = csv.reader(text, separator)
  _ = reader.next() catch e { fail malformed(e) }
  (headings, header_line) = (copy reader.row, copy reader.line)
  check_quotes(headings, header_line, separator, width: headings.size)
  header = headings.map(headers.column_name)
  positions = columns.map(column => find_column(header, column, header_line))

  var has_rows = false
  while (reader.next() catch e { fail malformed(e) }) {
    has_rows = true
    if reader.row.size != header.size {
      fail malformed(csv.ParseError { line: reader.line, kind: :wrong_cell_count })
    }

    check_quotes(reader.row, reader.line, separator, width: header.size)
    if reader.row.all(cell => cell.is_blank()) { continue }
    var cells = Map<Text, Text>()
    for at, column in columns { cells[column] = unicode.trim(reader.row[positions[at]]) }
    handle(Row { line: reader.line, cells })
  }

  // A header that has taken in all of the rows may have more cells than they did. They'd have had
  // the needed columns, and after those the one with the stray quote.
  if not has_rows and positions.max() is some(last) {
    check_quotes(headings, header_line, separator, width: last + 2)
  }
}

fn find_column(header: [Text], column: Str, line: Int) -> Size {
  if header.count(name => name == column) > 1 {
    fail BadRow { line, message: "two columns are called {column}" }
  }

  header.find_where(name => name == column)
    else fail BadRow { line, message: "there's no column called {column}" }
}

// Stray quotes, such as ditto marks, make one valid row of all the lines between them. A whole row
// has `width` cells.
fn check_quotes(cells: [Text], line: Int, separator: csv.Separator, width: Int) {
  if not cells.any(cell => cell.has('\n')) { return }
  if has_two_whole_lines(cells, separator, width) or spans_two_rows(cells, separator, width) {
    fail BadRow { line, message: "a quote that opens here takes in the next row" }
  }
}

fn has_two_whole_lines(cells: [Text], separator: csv.Separator, width: Int) -> Bool {
  lines = cells.join("{Char(separator)}").lines()
  lines.count(line => parts_of(line, separator) >= width) >= 2
}

// Whether one cell's first line ends a whole row, and its last line starts another. Either row may
// have a real note of several lines too, and so be on no one line. Such a note counts as one cell.
fn spans_two_rows(cells: [Text], separator: csv.Separator, width: Int) -> Bool {
  widths = cells.map(cell => if cell.has('\n') { 1 } else { parts_of(cell, separator) })
  for at, cell in cells {
    (first_line, some(rest)) = cell.cut('\n') else continue
    last_line = rest.cut_last('\n').1 else rest
    if widths[..at].sum() + parts_of(first_line, separator) >= width
        and parts_of(last_line, separator) + widths[at + 1..].sum() >= width {
      return true
    }
  }

  false
}

fn parts_of(text: Str, separator: csv.Separator) -> Int {
  1 + text.bytes.count(byte => byte == separator)
}

fn malformed(error: csv.ParseError) -> BadRow {
  BadRow { line: error.line, message: "{error.kind.message()}" }
}

pub fn Row.error(self, message: Str) -> BadRow { BadRow { line: @line, message } }

pub fn Row.cell(self, column: Str) -> Str {
  @cells.get(column) else panic("only the columns that were given to each_row are read")
}

// The error for a cell that doesn't hold what's `wanted`.
pub fn Row.misfit(self, column: Str, wanted: Str) -> BadRow {
  cell = @cell(column)
  found = if cell.is_empty() { "blank" } else { "\"{cell}\"" }
  @error("{column} is {found}, but should be {wanted}")
}

pub fn Row.optional_name(self, column: Str) -> Name? {
  if @cell(column).is_empty() { none } else { Name(@cell(column)) }
}

pub fn Row.name(self, column: Str) -> Name {
  @optional_name(column) else fail @error("{column} is blank")
}

pub fn Row.time(self, column: Str) -> Time {
  clock.parse(@cell(column)) else fail @misfit(column, "a time such as 09:05")
}

pub fn Row.optional_time(self, column: Str) -> Time? {
  if @cell(column).is_empty() { none } else { @time(column) }
}

pub fn Row.minutes(self, column: Str) -> Minutes {
  if @cell(column).to_int() is some(number) and Minutes.of(number) is some(minutes) {
    return minutes
  }

  fail @misfit(column, "a whole number of minutes from 0 to 1440")
}

// There's no default, since guessing "no" could send someone up the stairs.
pub fn Row.yes_or_no(self, column: Str) -> Bool {
  match @cell(column).lower_ascii() {
    "yes" => true
    "no" => false
    else => fail @misfit(column, "yes or no")
  }
}

// Reads a cell that holds either `word` or nothing.
pub fn Row.flag(self, column: Str, word: Str) -> Bool {
  if @cell(column).is_empty() { return false }
  if not @cell(column).equals_no_case_ascii(word) { fail @misfit(column, "{word} or blank") }
  true
}
