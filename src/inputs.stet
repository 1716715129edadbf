// Inputs that several routes share.
import error
import unicode
import server/owned

// A list's `after` and `limit`, from the query string.
pub type Paging = owned.Wanted<50>

// A space at either end would make two names look alike, and still differ.
pub type Name = Text
  where 1 <= it.char_count() <= 200 and unicode.trim(it) == it,
    "must have 1 to 200 characters, with no space at either end"

pub type Remark = Text
  where it.char_count() <= 2_000 and not it.is_blank(), "must have 1 to 2,000 characters"

// How far a caller's clock may be ahead of ours.
const clock_skew = 5m

// The shop may record an event long after it happened, but not beforehand.
pub fn check_has_happened(at: Moment) {
  if not (Moment.epoch() <= at <= Clock.now() + clock_skew) {
    fail error.with_field(error.bad_request("must be between 1970 and now"), "at")
  }
}
