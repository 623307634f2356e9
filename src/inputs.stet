// Kinds of field that several routes read.
import time { Date }
import unicode

pub type Day = Date where 2000 <= it.year <= 2999, "must be in the years 2000 to 2999"
pub type Name = Text where is_filled(it, 200), "must have 1 to 200 characters"
pub type Reason = Text where is_filled(it, 2000), "must have 1 to 2000 characters"

fn is_filled(text: Str, max_chars: Int) -> Bool {
  not unicode.trim(text).is_empty() and text.char_count() <= max_chars
}
