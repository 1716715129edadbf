// The kinds of text that people send.
import unicode

// A space at either end would make two names look alike, and still differ.
pub type Name = Text
  where 1 <= it.char_count() <= 200 and unicode.trim(it) == it,
    "must have 1 to 200 characters, with no space at either end"
