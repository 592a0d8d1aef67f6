import ./rows { BadRow, all_rows }

type GridIndex = Int where 0 <= it < 4
data StrayQuote { row: GridIndex, column: GridIndex, is_before_text: Bool }

test "stray quotes never hide a row" (quotes: [StrayQuote; 2]) {
  separator = each(",", ";")
  line_end = each("\n", "\r\n")
  var grid = List.filled(4, List.filled(4, copy "x"))
  for quote in quotes {
    edit cell = grid[quote.row][quote.column]
    cell = if quote.is_before_text { "\"{cell}" } else { "{cell}\"" }
  }

  text = "notes,a,b,more{line_end}{grid.map(cells => cells.join(",")).join(line_end)}"
  found = all_rows(text.replace(",", separator)) catch _ { return }
  expect found.size == 4
}

// A row of five cells. It has a ditto mark for each bit of `marks`, and may have a real note.
fn row_of_marks(marks: Int, note_at: Int? = none) -> Text {
  cells = List.filled_by(5, at => {
    if note_at == at { "\"two\nlines\"" } else if (marks >> at) % 2 == 1 { "\"" } else { "x" }
  })

  "{cells.join(",")}\n"
}

fn is_read_whole_or_refused(text: Str, row_count: Int) -> Bool {
  found = all_rows(text) catch _ { return true }
  found.size == row_count
}

test "no mix of ditto marks hides a row, even among notes of several lines" {
  separator = each(",", ";", "\t", "|")
  between = each(0, 1)
  note_at: Int? = each(none, some(0), some(2), some(4))
  for marks in 0..1024 {
    lines = row_of_marks(marks % 32, note_at)
      + row_of_marks(0).repeat(between)
      + row_of_marks(marks / 32, note_at)
    expect is_read_whole_or_refused("a,b,c,d,e\n{lines}".replace(",", separator), 2 + between)
  }
}

test "a stray quote in the header never hides a row" {
  heading = each("\",d,e", "c,\"d,e", "c,d,\"")
  below = each(0, 1)
  for marks in 0..32 {
    lines = row_of_marks(marks) + row_of_marks(0).repeat(below)
    expect is_read_whole_or_refused("a,b,{heading}\n{lines}", 1 + below)
  }
}

type Commas = Int where 0 <= it <= 4

test "a note is refused just if it makes two lines that could each be a whole row" (
  first: Commas,
  middle: Commas?,
  last: Commas,
) {
  at = each(0..4)
  commas = [some(first), middle, some(last)].filter_map(count => count)
  note = commas.map(count => "x{", x".repeat(count)}").join(each("\n", "\r\n"))
  row = "{"x,".repeat(at)}\"{note}\"{",x".repeat(3 - at)}"
  text = "a,b,c,d\n1,2,3,4\n{row}\n"
  if row.lines().count(line => line.count(",") >= 3) >= 2 {
    expect all_rows(text) fails BadRow { line: 3, .. }
  } else {
    expect all_rows(text).map(found => found.line) == [2, 3]
  }
}

test "a quoted cell may have several lines, with commas in them" {
  found = all_rows("a,b,notes\n\"1,\n2\",x,\"wide chair, dog, bags\nramp, please\"\n3,y,\n")
  expect found.map(row => "{row.line} {row.cell("a")}") == ["2 1,\n2", "5 3"]
}

test "a file with no rows may have a heading of several lines" {
  expect all_rows(each("a,\"x\ny\",b,c\n", "a,b,\"x\ny\",c\n")).is_empty()
}

test "each of the two checks catches rows that the other misses" {
  beside_a_note: List<Text> = ["x", "two\nlines", ",x\nx,x,", "x"]
  expect has_cell_across_rows(beside_a_note, ',', 4)
  expect not has_two_whole_lines(beside_a_note, ',', 4)

  inside_a_note: List<Text> = ["x", "x", "first\nx,x,x\nlast"]
  expect has_two_whole_lines(inside_a_note, ',', 3)
  expect not has_cell_across_rows(inside_a_note, ',', 3)
}
