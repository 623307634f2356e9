// Kinds of field, and of body, that several routes read.
import json { Json }
import time { Date }
import unicode
import server/http

pub type Day = Date where 2000 <= it.year <= 2999, "must be in the years 2000 to 2999"
pub type Name = Text where is_filled(it, 200), "must have 1 to 200 characters"
pub type Reason = Text where is_filled(it, 2000), "must have 1 to 2000 characters"

fn is_filled(text: Str, max_chars: Int) -> Bool {
  not unicode.trim(text).is_empty() and text.char_count() <= max_chars
}

// The body of a write that only takes a reason.
pub data Why is Json { reason: Reason }

// A write that takes no body has one of these, or the library would ignore whatever was sent.
pub type NoBody {}

data NoFields is Json {}

pub NoBody is http.Input {
  source = :body
  fn read(request: http.Request, _name: Str) -> NoBody {
    sent = request.any_sent()
    if not sent.body().is_empty() { _ = sent.read<NoFields>() }
    NoBody {}
  }
}
