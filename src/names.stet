// Names of stations, places, trains and bookings, which different files may spell in different
// case or with different spaces.
import unicode

// `text` is for showing, and `key` is for comparing.
pub type Name { pub readonly text: Text, pub readonly key: Text }

pub fn Name.new(text: Str) -> Name {
  Name { text, key: unicode.name_key(unicode.words(text).join(" ")) }
}

pub Name is Shown {
  fn text(self) -> Text { @text }
}

expect Name("Évry Central").key == Name("évry CENTRAL").key
expect Name("4a").key != Name("4b").key

type Space = Int where 0 <= it < 5

test "names match if they have the same words, however those are spaced" (
  first: Space,
  more: [Space?; 2],
) {
  spaces = [" ", "\t", "\n", "\u{a0}", "\u{3000}"]
  gap = spaces[first] + more.filter_map(at => at).map(at => copy spaces[at]).join("")
  expect Name("Évry{gap}Old{gap}Town").key == Name("évry old town").key
  expect Name("1{gap}2").key != Name("12").key
}
