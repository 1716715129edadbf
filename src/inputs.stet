// Inputs that several routes share.
import error
import format
import json { Json }
import unicode
import url
import server/http
import server/owned

// A list's `after` and `limit`, from the query string.
pub type Paging = owned.Wanted<50>

// For a list whose filters are F's fields. It refuses any other query parameter but the paging's,
// which the library would ignore.
pub type Only<F> {}

pub data NoFilter is http.Query {}

const query_names<F: http.Query>: List<Str> =
  format.names_of<F, http.InQuery>() + format.names_of<Paging, http.InQuery>()

pub Only<F: http.Query> is http.Input {
  source = :request

  fn read(request: http.Request, _name: Str) -> Only<F> {
    (_, query) = request.target().cut('?')
    for param in url.parse_query(query else "") {
      if not query_names<F>.has(param.name) {
        unknown = error.bad_request("isn't a parameter of this list", code: "unknown_name")
        fail error.with_field(unknown, param.name)
      }
    }

    Only {}
  }
}

// For a write that takes no body, which would otherwise ignore one. It may be sent nothing, or {}.
pub type NoBody {}

data NoFields is Json {}

pub NoBody is http.Input {
  source = :request

  fn read(request: http.Request, _name: Str) -> NoBody {
    sent = request.any_sent()
    if not sent.body().is_empty() { _ = sent.read<NoFields>() }
    NoBody {}
  }
}

// A space at either end would make two names look alike, and still differ.
pub type Name = distinct Text where 1 <= it.char_count() <= 200 and unicode.trim(it) == it

pub Name is Shown {
  fn text(self) -> Text { Text(self) }
}

// So would an invisible character there, or another encoding of an accent. Nobody can see those to
// mend them, so they're mended here.
pub Name is FromText {
  misfit = "must have 1 to 200 characters, with no space at either end"

  fn read(text: Str) -> Name? {
    Name.of(unicode.nfc(unicode.trim_where(text, is_invisible_end)))
  }
}

// A tab or a line break is a control character too, but at an end it's refused, as a space is.
fn is_invisible_end(c: Char) -> Bool {
  unicode.is_default_ignorable(c) or (unicode.category(c) == :control and not c.is_space())
}

pub type Remark = Text
  where it.char_count() <= 2_000 and not it.is_blank(), "must have 1 to 2,000 characters"

// How far a caller's clock may be ahead of ours.
const clock_skew = 5m

// The shop may record an event long after it happened, but not beforehand.
pub fn check_has_happened(at: Moment) {
  if not (Moment.epoch() <= at <= Clock.now() + clock_skew) {
    fail error.with_field(error.bad_request("must be between 1970 and now"), "at")
  }
}
