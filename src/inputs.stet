// Inputs that several routes share.
import unicode
import server/owned

// A list's `after` and `limit`, from the query string.
pub type Paging = owned.Wanted<50>

// A space at either end would make two names look alike, and still differ.
pub type Name = Text
  where 1 <= it.char_count() <= 200 and unicode.trim(it) == it,
    "must have 1 to 200 characters, with no space at either end"
