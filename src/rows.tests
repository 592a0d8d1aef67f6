// The rows of a file whose needed columns are a and b.
pub fn all_rows(text: Str) -> List<Row> {
  var found = List<Row>()
  each_row(text, ["a", "b"], row => found.push(row))
  found
}

fn row_with(cell: Str) -> Row { all_rows("a,b\n{cell},x\n")[0] }

test "reads a spreadsheet's export, whatever the order of its columns" {
  found = all_rows("\u{feff} B ;other;A\r\n1;x; 2 \r\n;;\r\n\r\n\"3;4\";y;5\r\n")
  expect found.map(row => "{row.line} {row.cell("a")} {row.cell("b")}") == ["2 2 1", "5 5 3;4"]
}

test "refuses a file without a column, or with a broken row" {
  expect all_rows("a,c\n1,2\n") fails BadRow { line: 1, message: "there's no column called b" }
  expect all_rows("") fails BadRow { line: 1, .. }
  expect all_rows("a,b,A\n") fails BadRow { line: 1, .. }
  expect all_rows("a,b\n1,2\r3,4\n") fails BadRow { line: 2, .. }
  expect all_rows(each("a,b\n1,2\n3\n", "a,b\n1,2\n3,4,5\n", "a,b\n1,2\n\"3,4\n")) fails BadRow {
    line: 3,
    ..,
  }
}

test "other columns are ignored, even if two have one name" {
  expect all_rows("notes,a,b,Notes\nx,1,2,y\n").map(row => "{row.cell("a")}{row.cell("b")}")
    == ["12"]
}

type Heading = a | b | notes | other

test "a header is accepted just when it has each wanted column once" (more: [Heading?; 3]) {
  var headings = more.filter_map(heading => heading)
  headings.insert(each(0..=headings.size), :a)
  headings.insert(each(0, headings.size), :b)
  header = headings.map(heading => copy heading.name).join(",")
  text = "{header}\n{header.upper_ascii()}\n"
  if more.any(heading => heading is some(:a | :b)) {
    expect all_rows(text) fails BadRow { line: 1, .. }
  } else {
    expect all_rows(text).map(row => "{row.cell("a")}{row.cell("b")}") == ["AB"]
  }
}

test "reads each kind of cell" {
  expect row_with("09:05").time("a") == 545
  expect row_with("").optional_time("a") is none
  expect row_with("1440").minutes("a") == 1440
  expect row_with("Yes").yes_or_no("a") and not row_with("NO").yes_or_no("a")
  expect row_with("Closed").flag("a", "closed") and not row_with("").flag("a", "closed")
}

test "refuses a cell that doesn't fit, and doesn't guess" {
  expect row_with("9.05").optional_time("a") fails BadRow {
    line: 2,
    message: "a is \"9.05\", but should be a time such as 09:05",
  }

  expect row_with("").yes_or_no("a") fails BadRow {
    line: 2,
    message: "a is blank, but should be yes or no",
  }

  expect row_with(each("", "-1", "1441", "2.5", "99999999999999999999")).minutes("a") fails BadRow {
    line: 2,
    ..,
  }

  expect row_with("shut").flag("a", "closed") fails BadRow { line: 2, .. }
  expect row_with(" ").name("a") fails BadRow { line: 2, message: "a is blank" }
}
