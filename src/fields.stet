// The rules for all text that callers send, and the other inputs that several routes share.
import unicode
import server/owned

// Any text that a caller sends is one of these, since Postgres can't store or look up a NUL.
type Storable = Text where not it.contains("\0"), "can't hold a NUL"

// What people call something: a machine, a part, a type of part, a shelf or a person.
pub type Name = Storable
  where it.char_count() <= 200 and not is_blank(it),
    "must have 1 to 200 characters, and not be blank"

const longest_note = 2_000

// What a swap or a recall is for. It may be blank.
pub type Note = Storable where it.char_count() <= longest_note

// Why a home was corrected. It isn't built on Note, which has other words for text that's too long.
pub type Reason = Storable
  where it.char_count() <= longest_note and not is_blank(it),
    "must have 1 to 2,000 characters, and not be blank"

// Any of Unicode's white space counts, but an invisible character such as U+200B doesn't.
fn is_blank(text: Str) -> Bool { unicode.trim(text).is_empty() }

// A list's `after` and `limit`, from the query string.
pub type Paging = owned.Wanted<200>
