// Types for what callers send, which several routes share.
import unicode
import server/owned

// Any text that a caller sends is one of these, since Postgres can't store or look up a NUL.
pub type Storable = Text where not it.contains("\0"), "can't hold a NUL"

// What people call something: a machine, a part, a type of part, a shelf or a person.
pub type Name = Storable
  where it.char_count() <= 200 and not unicode.trim(it).is_empty(),
    "must have 1 to 200 characters, and not be blank"

// A list's `after` and `limit`, from the query string.
pub type Paging = owned.Wanted<200>
