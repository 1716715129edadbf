import json
import keys
import random { Rng }
import unicode
import server/scenarios { Reply }
import ./scenes { Mine, add_mine, with_server }

with scenarios
with Keys, keys.KeyChecks = scenes.test_keys()

// Whatever is kept from being entered twice by its name or its reference.
type Named = supplier | truck | order | credit_note

fn Named.add(self, mine: Mine, name: Str) -> Reply {
  body = json.object().put("name", name).finish()
  match self {
    :supplier => scenes.admin().post("/suppliers", body)
    :truck => mine.shop.post("/trucks", body)
    :order => mine.place_order(name)
    :credit_note => mine.credit(1, 100, name)
  }
}

// These have a capital, an accent that's a character of its own, or an invisible one at an end, as
// pasted text may.
const lookalikes: List<Text> = [
  "CAMIÓN 1",
  "Camio\u{301}n 1",
  "Camión 1\u{200b}",
  "\u{feff}Camión 1",
  "\u{202a}Camión 1\u{202c}",
]

test "a name or a reference is taken, however its characters are encoded" {
  named = each(Named.all)
  with_server(() => {
    mine = add_mine()
    _ = mine.wear_out(mine.order(1), "a1", 1_000, :defect)
    expect named.add(mine, "Camión 1").status() == 201
    for name in lookalikes { expect named.add(mine, name).status() == 409 }
    for name in ["\u{200b}", "Camión 1 \u{200b}"] { expect named.add(mine, name).status() == 400 }
    expect named.add(mine, "Camion 1").status() == 201
  })
}

test "a credit note is entered once, whatever a scanner adds to its reference" {
  scenes.with_new_tire(mine => {
    _ = mine.report(1, :defect)
    expect mine.credit(1, 1_000, "CN-1").status() == 201
    for reference in ["CN-1\u{1d}", "\u{2}CN-1", "CN-1\u{7f}", "CN-\u{200b}1"] {
      expect mine.credit(1, 1_000, reference).text_at("code") == "reference_taken"
    }

    for reference in ["\u{1}", "CN-1\n"] { expect mine.credit(1, 1_000, reference).status() == 400 }
    expect mine.credit(1, 1_000, "CN-2\u{1d}").text_at("reference") == "CN-2"
    expect mine.buyer.get("/lines/1").int_at("interim_cents") == 2_000
  })
}

test "a name is taken in capitals, even if those don't match its letters one for one" {
  named = each(Named.supplier, Named.truck)
  with_server(() => {
    mine = add_mine()
    for (name, capitals) in [("Άρης", "ΆΡΗΣ"), ("Straße", "STRASSE")] {
      expect named.add(mine, name).status() == 201
      expect named.add(mine, capitals).text_at("code") == "name_taken"
    }
  })
}

test "case follows Unicode's default rules, so a dotless i isn't the lower case of I" {
  with_server(() => {
    mine = add_mine()
    for name in ["Işık", "IŞIK"] { expect Named.truck.add(mine, name).status() == 201 }
  })
}

test "an order's reference is taken for every supplier, and a credit note's only for its own" {
  with_server(() => {
    (mine, rival) = (add_mine(), add_mine("rival"))
    expect Named.order.add(mine, "Straße").status() == 201
    refused = Named.order.add(rival, "STRASSE")
    expect (refused.status(), refused.text_at("code")) == (409, "reference_taken")

    rivals_line = rival.order(1, "R-1")
    _ = (mine.wear_out(1, "a1", 1_000, :defect), rival.wear_out(rivals_line, "r1", 1_000, :defect))
    expect mine.credit(1, 100, "Straße").status() == 201
    expect rival.credit(rivals_line, 100, "STRASSE").status() == 201
  })
}

fn char_of(code: Int) -> Char { Char.of(u32(code)) else panic("it's a character") }

// It's any letter that has a case, or one whose capital or accents take several characters.
fn draw_letter(edit rng: Rng) -> Char {
  cased = rng.choice(unicode.case_pairs()) else panic("there are some")
  awkward = rng.choice("ßẞςİŉǰΐᾳῷﬁﬄևẚóệ한-1".char_list()) else panic("there are some")
  if rng.chance(0.5) { char_of(cased) } else { awkward }
}

// Postgres can't store a NUL, and a space at an end is refused, so each has its place.
fn draw_invisible(edit rng: Rng, is_at_end: Bool) -> Text {
  ranges = unicode.property_ranges(if rng.chance(0.5) { "Cc" } else { "DI" })
    else panic("both are properties")
  at = 2 * rng.below(ranges.size / 2)
  c = char_of(rng.between(ranges[at], ranges[at + 1]))
  is_allowed = if is_at_end { not c.is_space() } else { Int(c) != 0 }
  if is_allowed and rng.chance(0.4) { "{c}" } else { "" }
}

// Changes the name's case and its encoding, and adds invisible characters anywhere.
fn draw_spelling(edit rng: Rng, letters: [Char]) -> Text {
  recased = letters.map(c => ["{c}", unicode.upper("{c}"), unicode.lower("{c}")][rng.below(3)])
  var spelling = draw_invisible(edit rng, is_at_end: true)
  chars =
    (if rng.chance(0.5) { unicode.nfd(recased.join("")) } else { recased.join("") }).char_list()
  for i, c in chars {
    spelling.add("{c}{draw_invisible(edit rng, is_at_end: i == chars.size - 1)}")
  }

  spelling
}

test "a name is taken in every spelling, and takes no other name" (seed: u32) {
  set_time_limit(10m)
  var rng = random.new(seed)
  with_server(() => {
    mine = add_mine()
    _ = mine.wear_out(mine.order(1), "a1", 1_000, :defect)

    // Each sort has names of its own, so they can all take the same one.
    letters = List.filled_by(1 + rng.below(6), _ => draw_letter(edit rng))
    for named in Named.all {
      for ending in ["e", "é", " e"] {
        name = letters + ending.char_list()
        expect named.add(mine, draw_spelling(edit rng, name)).status() == 201
        for _ in 0..3 {
          expect named.add(mine, draw_spelling(edit rng, name)).status() == 409
        }
      }
    }
  })
}

test "a control character is dropped from a name's ends, unless it's a tab or a line break" {
  c = char_of(each(List.filled_by(32, code => code) + List.filled_by(33, i => 127 + i)))
  is_refused = c is '\t'..='\r' | '\u{85}'
  for text in ["{c}a", "a{c}", "\u{200b}{c}a{c}\u{1}"] {
    expect Name.read(text).map(name => name.text()) == if is_refused { none } else { some("a") }
  }

  expect Name.read("{c}") is none
}

test "of two spellings at once, one is taken" {
  named = each(Named.all)
  with_server(() => {
    mine = add_mine()
    _ = mine.wear_out(mine.order(1), "a1", 1_000, :defect)
    statuses = scenes.race(() => named.add(mine, "Straße"), () => named.add(mine, "STRAS\u{1d}SE"))
    expect statuses is (201, 409) | (409, 201)
  })
}

test "a list refuses a filter that it doesn't have" {
  scenes.with_new_tire(mine => {
    for (path, name) in [
      ("/tires?supplier_id=999", "supplier_id"),
      ("/failures?line_id=999", "line_id"),
      ("/balances?supplier_id=999", "supplier_id"),
      ("/lines?suplier_id=1", "suplier_id"),
    ] {
      reply = mine.buyer.get(path)
      expect reply.status() == 400 and reply.text_at("error").contains(name)
    }

    expect mine.buyer.get("/tires?line_id=1&status=in_stock&limit=1").int_at("items.0.id") == 1
  })
}
