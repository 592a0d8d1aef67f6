import random
import ./rows { all_rows }

const separators = [",", ";", "\t", "|"]

fn refusal_of(text: Str) -> Text? {
  _ = all_rows(text) catch e { return e.message }
  none
}

// Lines of a note or a heading, each with one or two of any separator but the file's.
fn draw_note(edit rng: random.Rng, own: Str) -> Text {
  other = separators.filter(separator => separator != own)[rng.below(3)]
  note = List.filled(1 + rng.below(3), "x{other}".repeat(1 + rng.below(2)) + "x").join("\n")
  if note.has('\n') or rng.below(2) == 0 { "\"{note}\"" } else { note }
}

test "a file is read by its header's separator, and only a missing column is called missing" (
  seed: u64,
) {
  var rng = random.new(seed)
  separator = each(separators)
  missing = each("", "a", "b")
  quote = ["", "\""][rng.below(2)]
  var columns: List<Text> = ["a", "b", "", ""]
  rng.shuffle(edit columns)

  var text = ["", "\u{feff}", "\r\n"][rng.below(3)] + ""
  row_count = rng.below(4)
  for _ in 0..=row_count {
    var cells = List<Text>()
    for column in columns {
      is_note = column == "" or column == missing
      cells.push(if is_note { draw_note(edit rng, separator) } else { "{quote}{column}{quote}" })
    }

    text.add("{cells.join(separator)}\n")
  }

  if missing == "" {
    expect all_rows(text).map(row => "{row.cell("a")}{row.cell("b")}").join("")
      == "ab".repeat(row_count)
  } else {
    expect refusal_of(text) == "there's no column called {missing}"
  }
}

// Each of these would be valid CSV if the other separator were the file's.
test "a header that isn't valid CSV is refused as that, and not for a missing column" {
  own = each(separators)
  other = each(separators.filter(separator => separator != own))
  header = each("a{own}b{own}x{other}\"y\"", "\"x\"{other}y{own}a{own}b")
  expect refusal_of("{header}\n") is some(message) and message.contains("quote")
}
