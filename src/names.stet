// The rules for the players' names: which are allowed, which count as the same, and which the
// computer plays under.
import unicode

// There are enough of these for a full table, even if people have taken some of them.
const computer_names: List<Text> = ["Eddy", "Brook", "Rill", "Beck"]

pub type Name = Text where is_name(it), "can't be blank or have control characters"

pub fn are_distinct(names: [Text]) -> Bool {
  Set.of(names.map(name => name_key(name))).size == names.size
}

// The computer's names that none of these people has, in the order that it uses them.
pub fn free_computer_names(people: [Text]) -> List<Text> {
  taken = people.map(name => name_key(name))
  computer_names.filter(name => not taken.has(name_key(name)))
}

fn is_name(text: Str) -> Bool {
  not is_blank_name(text) and not text.chars.any(char => char.is_unsafe_to_print())
}

// Names with the same key can't be told apart on the board.
fn name_key(name: Str) -> Text { unicode.name_key(as_seen(name)) }

// This can't go by the key, since folding the case turns the combining mark U+0345, the Greek iota
// subscript, into the letter ι.
fn is_blank_name(name: Str) -> Bool {
  as_seen(name).chars.all(char => {
    char.is_space() or unicode.category(char) is :nonspacing_mark | :spacing_mark | :enclosing_mark
  })
}

// The name without its invisible characters, and with a space for each braille blank.
fn as_seen(name: Str) -> Text {
  var visible = ""
  for char in name.chars {
    if not unicode.is_default_ignorable(char) { visible.push_char(char) }
  }

  visible.replace("\u{2800}", " ")
}
