// Notices rows that stray quotes have joined, for rule 12 of NOTES.md. A ditto mark opens a cell
// that runs to the next one, so all of the lines between them are read as one valid row.
import csv

// Whether the cells, which are as many as the header's, could be two or more whole rows.
pub fn have_joined_rows(cells: [Text], separator: csv.Separator) -> Bool {
  could_be_two_rows(cells, separator, width: cells.size)
}

// Whether a header with no rows after it could have taken them all in. If so, it may have gained
// cells from them, and its size doesn't say how wide they were. But they had every column up to
// `last_needed`, and then at least the one whose heading has the stray quote.
pub fn have_hidden_every_row(
  headings: [Text],
  separator: csv.Separator,
  last_needed: Size,
) -> Bool {
  stray_column = last_needed + 1
  could_be_two_rows(headings, separator, width: stray_column + 1)
}

// A whole row has `width` cells.
fn could_be_two_rows(cells: [Text], separator: csv.Separator, width: Int) -> Bool {
  if not cells.any(cell => cell.has('\n')) { return false }

  // Both checks are needed. The first misses a row that has a real note of several lines, since
  // that row is on no one line. The second looks only at a cell's first and last lines, so if
  // either is short, it misses the whole rows between them.
  has_two_whole_lines(cells, separator, width) or has_cell_across_rows(cells, separator, width)
}

// Whether two of the lines each have the separators to be a whole row, in quotes or not.
fn has_two_whole_lines(cells: [Text], separator: csv.Separator, width: Int) -> Bool {
  lines = cells.join("{Char(separator)}").lines()
  lines.count(line => parts_of(line, separator) >= width) >= 2
}

// Whether one cell's first line ends a whole row, and its last line starts another. Any other cell
// of several lines is taken for a real note, and counts as one cell.
fn has_cell_across_rows(cells: [Text], separator: csv.Separator, width: Int) -> Bool {
  widths = cells.map(cell => if cell.has('\n') { 1 } else { parts_of(cell, separator) })
  for at, cell in cells {
    (first_line, some(rest)) = cell.cut('\n') else continue
    last_line = rest.cut_last('\n').1 else rest
    if widths[..at].sum() + parts_of(first_line, separator) >= width
        and parts_of(last_line, separator) + widths[at + 1..].sum() >= width {
      return true
    }
  }

  false
}

fn parts_of(text: Str, separator: csv.Separator) -> Int {
  1 + text.bytes.count(byte => byte == separator)
}
