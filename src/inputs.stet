// The kinds of input that several routes read.
import unicode
import server/owned

// For every route but an import.
pub const max_body = 65_536

// Reads a list's `after` and `limit` from the query string.
pub type Paging = owned.Wanted<100>

// A name or a title.
pub type Line = Text where is_line(it), "must have 1 to 300 characters, and not be blank"

fn is_line(text: Str) -> Bool {
  text.char_count() <= 300 and not unicode.trim(text).is_empty()
}
