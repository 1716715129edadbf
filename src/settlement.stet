// How much a supplier may credit on a line, and when and for how much the line settles.
import ./guarantee { Life, Terms }

// No line is worth more than this.
pub const max_cents = 100_000_000_000_000

pub type Cents = Int where 0 <= it <= max_cents

pub data TooMuch { room_cents: Int }

// `interim_cents` is the sum of the line's earlier interim credits.
pub fn check_interim(terms: Terms, tires: [Life], interim_cents: Cents, cents: Cents) {
  require tires.size <= terms.quantity
  claim succeeds == (interim_cents + cents <= guarantee.totals(terms, tires).credit_cents)

  // Nothing is credited before a tire has failed early, and never more than the line cost.
  claim if succeeds and cents > 0 { guarantee.has_early_failure(terms, tires) }
  claim if succeeds {
    interim_cents + cents <= terms.quantity * terms.unit_price_cents
  }

  // This is negative if the shortfall has shrunk since the earlier credits.
  room_cents = guarantee.totals(terms, tires).credit_cents - interim_cents
  if cents > room_cents { fail TooMuch { room_cents: max(room_cents, 0) } }
}

pub type Unready = undelivered | unretired | undecided

// `final_cents` is what's left to credit. It's negative if the interim credits were too much.
pub data Settlement { credit_cents: Int, final_cents: Int }

pub fn settle(terms: Terms, tires: [Life], interim_cents: Cents) -> Settlement {
  require tires.size <= terms.quantity
  claim succeeds
    == (tires.size == terms.quantity
      and every tire in tires { tire.cause is not none and tire.is_decided })

  claim if succeeds {
    result.credit_cents == guarantee.totals(terms, tires).credit_cents
  }

  claim if succeeds { interim_cents + result.final_cents == result.credit_cents }

  // A settlement rests only on hours that were worked, and takes back no more than was credited.
  claim if succeeds { guarantee.totals(terms, tires).expected_hours == 0 }
  claim if succeeds { result.final_cents >= -interim_cents }

  if tires.size < terms.quantity { fail Unready.undelivered }
  if tires.any(tire => tire.cause is none) { fail Unready.unretired }
  if tires.any(tire => not tire.is_decided) { fail Unready.undecided }

  credit_cents = guarantee.totals(terms, tires).credit_cents
  Settlement { credit_cents, final_cents: credit_cents - interim_cents }
}
