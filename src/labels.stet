// When two cows' tags match, or two tanks' names. Both are labels, and have the same rules. If
// "a12" and "A12 " were two cows, a treatment of one wouldn't withhold the milk of the other.
//
// Each row has two keys:
// - Its name key ignores case, and spaces at either end. The server works that out, and stores it
//   in `tag_key` or `name_key`. It's unique, since it was all that the first versions compared.
// - Its `label_key` ignores more, and is what decides a match. The database works it out from the
//   name key, and has rules that refuse a write whose key another row has.
//
// Labels with one name key have one label key, so the unique constraint refuses nothing that the
// rules would accept. But it's checked before they are, and its 409 only says "it already exists".
// So an insert avoids it by `on conflict do nothing`, and then gives the rules' own message.
import sql
import unicode

pub fn name_key(label: Str) -> Text { unicode.name_key(label) }

// These three are part of migrations that have run, so a new rule or wording needs a new constant.
pub const tag_is_taken: Literal = "Another cow has that tag."
pub const name_is_taken: Literal = "Another tank has that name."

// This is the body of the database's function `label_key_of`. It takes a `name_key`, drops its
// joiners, and makes ı and İ an i. An İ has become an i and a dot by then, and any marks below the
// letter come between those. It's SQL so that old rows, new rows and searches all have it from one
// place.
pub const label_key: Sql = """
  btrim(regexp_replace(
    normalize(translate(name_key, 'ı\u{200c}\u{200d}', 'i'), nfd),
    '(?<=i[\u{316}-\u{33c}]*)\u{307}+', '', 'g'))
  """

pub type LabelKey {}

// A statement can't call `label_key_of` without the opt-out `tables.any_views_and_functions`, as a
// function could read any table. So this has its body, and a row of one column for its parameter.
pub fn label_key_of(label: Str) -> sql.Fragment<LabelKey> {
  "(select {label_key} from (select {name_key(label)}::text) parameter (name_key))"
}
