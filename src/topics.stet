// Topics are free text, so each is brought to one spelling before it's stored or compared.
import unicode

// A topic as a member typed it.
pub type TypedTopic = Text
  where it.char_count() <= 50 and is_readable(it), "must be 1 to 50 printable characters"

fn is_readable(text: Str) -> Bool {
  not unicode.trim(text).is_empty() and not text.char_list().any(c => c.is_unsafe_to_print())
}

pub type Topic = distinct Text

// Returns the topics in lower case and in order, without repeats.
pub fn normalize(typed: [TypedTopic]) -> List<Topic> {
  var names = typed.map(name => unicode.name_key(name)).sorted()
  names.dedup()
  names.map(name => Topic(name))
}
