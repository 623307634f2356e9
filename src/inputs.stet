// Kinds of field that several routes read.
import unicode

pub type Name = Text where is_filled(it, 200), "must have 1 to 200 characters"

fn is_filled(text: Str, max_chars: Int) -> Bool {
  not unicode.trim(text).is_empty() and text.char_count() <= max_chars
}
