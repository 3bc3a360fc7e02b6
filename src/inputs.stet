// Inputs that several routes take.
import unicode
import server/account
import server/owned

// Reads a list's `after` and `limit` from the query string.
pub type Paging = owned.Wanted<100>

pub type Name = Text where is_filled_in(it, 200), "must be 1 to 200 characters, and not blank"
pub type Reason = Text where is_filled_in(it, 2000), "must be 1 to 2000 characters, and not blank"

// A cow's tag or a tank's name. With an invisible character, one could pass for another.
pub type Label = Name
  where account.is_visible_name(unicode.trim(it)), "can't have invisible characters"

fn is_filled_in(text: Str, max_characters: Int) -> Bool {
  not unicode.trim(text).is_empty() and text.char_count() <= max_characters
}
