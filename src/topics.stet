// Topics are free text, so each is brought to one spelling before it's stored or compared.
import unicode

const max_chars = 50

// A topic as a member typed it. Its saved spelling may be longer, and has to fit too, or they
// couldn't send it back.
pub type TypedTopic = Text
  where it.char_count() <= max_chars and is_readable(it), "must be 1 to 50 printable characters",
    unicode.name_key(it).char_count() <= max_chars,
    "must be at most 50 characters once it's in lower case, where a letter such as ß counts as two"

fn is_readable(text: Str) -> Bool {
  not unicode.trim(text).is_empty() and not text.char_list().any(c => c.is_unsafe_to_print())
}

pub type Topic = distinct Text

// Returns the topics in lower case and in order, without repeats.
pub fn normalize(typed: [TypedTopic]) -> List<Topic> {
  var names = typed.map(name => unicode.name_key(name)).sorted()
  names.dedup()
  names.map(name => Topic(name))
}
