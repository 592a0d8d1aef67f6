// Ways to read back what the command printed.

// The meeting sheet, and all that comes after the call list's heading.
pub fn sheet_and_calls(output: Str) -> (Str, Str) {
  (sheet, some(calls)) = output.cut_text("\nCALL LIST for ") else panic("there's no call list")
  (sheet, calls)
}

// The first line of each entry, after its time.
pub fn titles(part: Str) -> List<Text> {
  part.lines()
    .filter(line => line.starts_with("  ") and not line.starts_with("   "))
    .map(line => copy line[9..])
}

// Each entry of a meeting sheet on one line, after its station.
pub fn entries(sheet: Str) -> List<Text> {
  var found = List<Text>(), station = ""
  for line in sheet.lines()[1..] {
    words = line.words().list().join(" ")
    if line.starts_with("   ") {
      found[found.size - 1].add(" {words}")
    } else if line.starts_with("  ") {
      found.push("{station} {words}")
    } else {
      station = words
    }
  }

  found
}

// A run's sentences, without their wrapping or their full stops.
pub fn sentences(output: Str) -> List<Text> {
  output.words().list().join(" ").split_text(". ").map(sentence => copy sentence)
}

pub fn is_about_offers(sentence: Str) -> Bool {
  ["OFFER: ", "EARLIER OFFER: ", "NO OFFER: ", "Take ", "ROUTE NOT CHECKED at "].any(
    start => sentence.starts_with(start)
  )
}
