// Inputs that several routes take.
import unicode
import server/owned

// Reads a list's `after` and `limit` from the query string.
pub type Paging = owned.Wanted<100>

pub type Name = Text where is_filled_in(it, 200), "must be 1 to 200 characters, and not blank"
pub type Reason = Text where is_filled_in(it, 2000), "must be 1 to 2000 characters, and not blank"

fn is_filled_in(text: Str, max_characters: Int) -> Bool {
  not unicode.trim(text).is_empty() and text.char_count() <= max_characters
}
