// Names of stations, places, trains and bookings, which different files may spell in different
// case.
import unicode

// `text` is for showing, and `key` is for comparing.
pub type Name { pub readonly text: Text, pub readonly key: Text }

pub fn Name.new(text: Str) -> Name { Name { text, key: unicode.name_key(text) } }

pub Name is Shown {
  fn text(self) -> Text { @text }
}

expect Name("Évry Central").key == Name("évry CENTRAL").key
expect Name("4a").key != Name("4b").key
