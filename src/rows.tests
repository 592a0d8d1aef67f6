// The rows of a file whose needed columns are a and b.
pub fn all_rows(text: Str) -> List<Row> {
  var found = List<Row>()
  each_row(text, ["a", "b"], row => found.push(row))
  found
}

fn row_with(cell: Str) -> Row { all_rows("a,b\n{cell},x\n")[0] }

test "reads a spreadsheet's export, whatever the order of its columns" {
  found = all_rows("\u{feff} B ;other;A\r\n1;x; 2 \r\n;;\r\n\r\n\"3;4\";y;5\r\n")
  expect found.map(row => "{row.line} {row.cell("a")} {row.cell("b")}") == ["2 2 1", "5 5 3;4"]
}

test "refuses a file without a column, or with a broken row" {
  expect all_rows("a,c\n1,2\n") fails BadRow { line: 1, message: "there's no column called b" }
  expect all_rows("") fails BadRow { line: 1, .. }
  expect all_rows("a,b,A\n") fails BadRow { line: 1, .. }
  expect all_rows("a,b\n1,2\r3,4\n") fails BadRow { line: 2, .. }
  expect all_rows(each("a,b\n1,2\n3\n", "a,b\n1,2\n3,4,5\n", "a,b\n1,2\n\"3,4\n")) fails BadRow {
    line: 3,
    ..,
  }
}

test "other columns are ignored, even if two have one name" {
  expect all_rows("notes,a,b,Notes\nx,1,2,y\n").map(row => "{row.cell("a")}{row.cell("b")}")
    == ["12"]
}

type Heading = a | b | notes | other

test "a header is accepted just when it has each wanted column once" (more: [Heading?; 3]) {
  var headings = more.filter_map(heading => heading)
  headings.insert(each(0..=headings.size), :a)
  headings.insert(each(0, headings.size), :b)
  header = headings.map(heading => copy heading.name).join(",")
  text = "{header}\n{header.upper_ascii()}\n"
  if more.any(heading => heading is some(:a | :b)) {
    expect all_rows(text) fails BadRow { line: 1, .. }
  } else {
    expect all_rows(text).map(row => "{row.cell("a")}{row.cell("b")}") == ["AB"]
  }
}

test "reads each kind of cell" {
  expect row_with("09:05").time("a") == 545
  expect row_with("").optional_time("a") is none
  expect row_with("1440").minutes("a") == 1440
  expect row_with("Yes").yes_or_no("a") and not row_with("NO").yes_or_no("a")
  expect row_with("Closed").flag("a", "closed") and not row_with("").flag("a", "closed")
}

test "refuses a cell that doesn't fit, and doesn't guess" {
  expect row_with("9.05").optional_time("a") fails BadRow {
    line: 2,
    message: "a is \"9.05\", but should be a time such as 09:05",
  }

  expect row_with("").yes_or_no("a") fails BadRow {
    line: 2,
    message: "a is blank, but should be yes or no",
  }

  expect row_with(each("", "-1", "1441", "2.5", "99999999999999999999")).minutes("a") fails BadRow {
    line: 2,
    ..,
  }

  expect row_with("shut").flag("a", "closed") fails BadRow { line: 2, .. }
  expect row_with(" ").name("a") fails BadRow { line: 2, message: "a is blank" }
}

type GridIndex = Int where 0 <= it < 4
data StrayQuote { row: GridIndex, column: GridIndex, is_before_text: Bool }

test "stray quotes never hide a row" (quotes: [StrayQuote; 2]) {
  separator = each(",", ";")
  line_end = each("\n", "\r\n")
  var grid = List.filled(4, List.filled(4, copy "x"))
  for quote in quotes {
    edit cell = grid[quote.row][quote.column]
    cell = if quote.is_before_text { "\"{cell}" } else { "{cell}\"" }
  }

  text = "notes,a,b,more{line_end}{grid.map(cells => cells.join(",")).join(line_end)}"
  found = all_rows(text.replace(",", separator)) catch _ { return }
  expect found.size == 4
}

// A row of five cells. It has a ditto mark for each bit of `marks`, and may have a real note.
fn row_of_marks(marks: Int, note_at: Int? = none) -> Text {
  cells = List.filled_by(5, at => {
    if note_at == at { "\"two\nlines\"" } else if (marks >> at) % 2 == 1 { "\"" } else { "x" }
  })

  "{cells.join(",")}\n"
}

fn is_read_whole_or_refused(text: Str, row_count: Int) -> Bool {
  found = all_rows(text) catch _ { return true }
  found.size == row_count
}

test "no mix of ditto marks hides a row, even among notes of several lines" {
  separator = each(",", ";", "\t", "|")
  between = each(0, 1)
  note_at: Int? = each(none, some(0), some(2), some(4))
  for marks in 0..1024 {
    lines = row_of_marks(marks % 32, note_at)
      + row_of_marks(0).repeat(between)
      + row_of_marks(marks / 32, note_at)
    expect is_read_whole_or_refused("a,b,c,d,e\n{lines}".replace(",", separator), 2 + between)
  }
}

test "a stray quote in the header never hides a row" {
  heading = each("\",d,e", "c,\"d,e", "c,d,\"")
  below = each(0, 1)
  for marks in 0..32 {
    lines = row_of_marks(marks) + row_of_marks(0).repeat(below)
    expect is_read_whole_or_refused("a,b,{heading}\n{lines}", 1 + below)
  }
}

type Commas = Int where 0 <= it <= 4

test "a note is refused just if it makes two lines that could each be a whole row" (
  first: Commas,
  middle: Commas?,
  last: Commas,
) {
  at = each(0..4)
  commas = [some(first), middle, some(last)].filter_map(count => count)
  note = commas.map(count => "x{", x".repeat(count)}").join(each("\n", "\r\n"))
  row = "{"x,".repeat(at)}\"{note}\"{",x".repeat(3 - at)}"
  text = "a,b,c,d\n1,2,3,4\n{row}\n"
  if row.lines().count(line => line.count(",") >= 3) >= 2 {
    expect all_rows(text) fails BadRow { line: 3, .. }
  } else {
    expect all_rows(text).map(found => found.line) == [2, 3]
  }
}

test "a quoted cell may have several lines, with commas in them" {
  found = all_rows("a,b,notes\n\"1,\n2\",x,\"wide chair, dog, bags\nramp, please\"\n3,y,\n")
  expect found.map(row => "{row.line} {row.cell("a")}") == ["2 1,\n2", "5 3"]
}

test "a file with no rows may have a heading of several lines" {
  expect all_rows(each("a,\"x\ny\",b,c\n", "a,b,\"x\ny\",c\n")).is_empty()
}
