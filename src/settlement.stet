// How much a supplier may credit on a line.
import ./guarantee { Life, Terms }

// No line is worth more than this.
pub type Cents = Int where 0 <= it <= 100_000_000_000_000

pub data TooMuch { room_cents: Int }

// `interim_cents` is the sum of the line's earlier interim credits.
pub fn check_interim(terms: Terms, tires: [Life], interim_cents: Cents, cents: Cents) {
  require tires.size <= terms.quantity
  claim succeeds == (interim_cents + cents <= guarantee.totals(terms, tires).credit_cents)

  // Nothing is credited before a tire has failed early, and never more than the line cost.
  claim if succeeds and cents > 0 { guarantee.has_early_failure(terms, tires) }
  claim if succeeds {
    interim_cents + cents <= terms.quantity * terms.unit_price_cents
  }

  // This is negative if the shortfall has shrunk since the earlier credits.
  room_cents = guarantee.totals(terms, tires).credit_cents - interim_cents
  if cents > room_cents { fail TooMuch { room_cents: max(room_cents, 0) } }
}
