// What an order line's guarantee is worth, given the lives of its tires.
import json { Json }
import sql { Row }
import ./tread { Tread }

pub const max_quantity = 1_000

pub type Quantity = Int where 0 <= it <= max_quantity
pub type Price = Int where 1 <= it <= 100_000_000_000
pub type GuaranteedHours = Int where 1 <= it <= 100_000

// No tire comes near the top of this range, since a meter can't outrun the clock.
pub type Hours = Int where 0 <= it <= 1_000_000_000

// A forecast can be ten times the hours that it's made from.
pub type LifeHours = Int where 0 <= it <= 10_000_000_000

// The promise is that the tires will last `guaranteed_hours` on average.
pub data Terms is Json, Row {
  quantity: Quantity,
  unit_price_cents: Price,
  guaranteed_hours: GuaranteedHours,
}

pub type Cause = wear | defect | accident
pub Cause is Json
pub Cause is Row

// A delivered tire. Once it's retired it has a cause, and may have a tread. Those are the shop's
// until they're decided.
pub data Life { hours: LifeHours, cause: Cause?, is_decided: Bool, tread: Tread? = none }

pub data Totals is Json {
  promised_hours: Int,
  // What was taken off the promise, for tread that the mine didn't use.
  waived_hours: Int,
  achieved_hours: Int,
  // What the tires that aren't retired still have to work to reach their guarantee.
  expected_hours: Int,
  shortfall_hours: Int,
  credit_cents: Int,
}

spec fn counted(tires: [Life]) -> [Life] { tires.filter(tire => tire.cause != :accident) }

pub spec fn has_early_failure(terms: Terms, tires: [Life]) -> Bool {
  any tire in tires {
    tire.cause is some(:wear | :defect) and tire.hours < terms.guaranteed_hours
  }
}

spec fn undelivered(terms: Terms, tires: [Life]) -> Int { terms.quantity - tires.size }

pub spec fn waived(guaranteed_hours: Int, tire: Life) -> Int {
  if tire.cause == :wear and tire.tread is some(tread) and tread.tread_mm > tread.worn_mm {
    guaranteed_hours * (tread.tread_mm - tread.worn_mm) / (tread.new_mm - tread.worn_mm)
  } else {
    0
  }
}

fn Life.waived_hours(self, guaranteed_hours: GuaranteedHours) -> Int {
  claim result == waived(guaranteed_hours, self)

  // A tire can't waive more than was promised of it.
  claim 0 <= result <= guaranteed_hours

  if @cause != :wear { return 0 }
  tread = @tread else return 0
  guaranteed_hours * tread.unused_mm() / tread.usable_mm()
}

// What one tire adds to its line's shortfall. It's negative for a tire that outlives its guarantee.
spec fn missing_hours(guaranteed_hours: Int, tire: Life) -> Int {
  match tire.cause {
    some(:accident) => 0
    some(:wear | :defect) => guaranteed_hours - waived(guaranteed_hours, tire) - tire.hours
    none => min(guaranteed_hours - tire.hours, 0)
  }
}

// The totals are provisional until every tire is retired and decided. An undelivered tire counts as
// one that hasn't worked yet.
pub fn totals(terms: Terms, tires: [Life]) -> Totals {
  require tires.size <= terms.quantity
  claim never panics

  // An excluded tire leaves both totals, and waived hours leave only the promise.
  claim result.waived_hours == tires.sum(tire => waived(terms.guaranteed_hours, tire))
  claim result.promised_hours + result.waived_hours
    == terms.guaranteed_hours * (counted(tires).size + undelivered(terms, tires))
  claim result.achieved_hours == counted(tires).sum(tire => tire.hours)

  claim result.expected_hours
    == terms.guaranteed_hours * undelivered(terms, tires)
      + tires
        .filter(tire => tire.cause is none)
        .sum(tire => max(terms.guaranteed_hours - tire.hours, 0))
  claim result.shortfall_hours
    == max(result.promised_hours - result.achieved_hours - result.expected_hours, 0)

  // The same, tire by tire, which is how the database's check works it out.
  claim result.shortfall_hours
    == max(tires.sum(tire => missing_hours(terms.guaranteed_hours, tire)), 0)

  // The credit is the shortfall's share of the price, to the nearest cent, and a half rounds up.
  claim -terms.guaranteed_hours
    < 2 * (
      result.credit_cents * terms.guaranteed_hours - terms.unit_price_cents * result.shortfall_hours
    )
    <= terms.guaranteed_hours

  // The mine never pays for extra hours, and the supplier never pays for hours that it delivered,
  // or more than it was paid for the tires that count.
  claim 0 <= result.credit_cents <= terms.unit_price_cents * counted(tires).size
  claim if result.achieved_hours >= result.promised_hours { result.credit_cents == 0 }
  claim if result.credit_cents > 0 { has_early_failure(terms, tires) }

  guaranteed: Int = terms.guaranteed_hours
  var promised_hours = guaranteed * (terms.quantity - tires.size)
  var expected_hours = promised_hours, achieved_hours = 0, waived_hours = 0
  for at, tire in tires {
    invariant if promised_hours > achieved_hours + expected_hours {
      has_early_failure(terms, tires)
    }

    invariant promised_hours - achieved_hours - expected_hours
      == tires[..at].sum(seen => missing_hours(guaranteed, seen))

    // The achieved hours are those of the tires so far that count.
    invariant achieved_hours == counted(tires[..at]).sum(seen => seen.hours)
    invariant promised_hours - achieved_hours - expected_hours
      <= guaranteed * counted(tires[..at]).size

    if tire.cause == :accident { continue }
    waiver = tire.waived_hours(terms.guaranteed_hours)
    waived_hours += waiver
    promised_hours += guaranteed - waiver
    achieved_hours += tire.hours
    if tire.cause is none { expected_hours += max(guaranteed - tire.hours, 0) }
  }

  shortfall_hours = max(promised_hours - achieved_hours - expected_hours, 0)
  credit_cents = terms.unit_price_cents.mul_div(shortfall_hours, guaranteed, :half_up)
    else panic("a credit is at most the line's price")
  prove shortfall_hours <= guaranteed * counted(tires).size
  prove terms.unit_price_cents * shortfall_hours
    <= terms.unit_price_cents * guaranteed * counted(tires).size
  prove credit_cents <= terms.unit_price_cents * counted(tires).size
  Totals {
    promised_hours,
    waived_hours,
    achieved_hours,
    expected_hours,
    shortfall_hours,
    credit_cents,
  }
}

// A line that loses a tire to an accident stands as if that tire had never been ordered.
pub proof fn accident_changes_nothing(
  terms: Terms,
  tires: [Life],
  more: Terms,
  with_lost: [Life],
  lost: Life,
) {
  require tires.size <= terms.quantity and more.quantity == terms.quantity + 1
  require more.unit_price_cents == terms.unit_price_cents
  require more.guaranteed_hours == terms.guaranteed_hours
  require lost.cause == :accident and with_lost == tires + [lost]
  claim totals(more, with_lost) == totals(terms, tires)
}

// The mine can't gain or lose credit by canceling tires, or by taking delivery of them.
pub proof fn unused_tires_change_no_credit(
  terms: Terms,
  tires: [Life],
  quantity: Quantity,
  delivered: [Life],
  unused: [Life],
) {
  require tires.size <= terms.quantity and delivered.size <= quantity
  require delivered == tires + unused
  require every tire in unused { tire.hours == 0 and tire.cause is none }
  claim totals(Terms { ..terms, quantity }, delivered).credit_cents
    == totals(terms, tires).credit_cents

  spec shortfall = totals(terms, tires).shortfall_hours

  // The unused tires add nothing to the sum of the missing hours.
  sum_join(tires, unused, tire => missing_hours(terms.guaranteed_hours, tire))
  prove unused.sum(tire => missing_hours(terms.guaranteed_hours, tire)) == 0
  prove totals(Terms { ..terms, quantity }, delivered).shortfall_hours == shortfall
}

// If no tire of `better` misses more hours than its like in `worse`, its line is owed no more.
proof fn fewer_missing_hours_earn_less(terms: Terms, better: [Life], worse: [Life]) {
  require better.size == worse.size <= terms.quantity
  require every i in 0..better.size {
    missing_hours(terms.guaranteed_hours, better[i])
      <= missing_hours(terms.guaranteed_hours, worse[i])
  }

  claim totals(terms, better).credit_cents <= totals(terms, worse).credit_cents

  prove better.sum(tire => missing_hours(terms.guaranteed_hours, tire))
    <= worse.sum(tire => missing_hours(terms.guaranteed_hours, tire))
}

// A supplier never owes more because its tires worked longer.
pub proof fn more_hours_never_raise_credit(terms: Terms, tires: [Life], longer: [Life]) {
  require tires.size == longer.size <= terms.quantity
  require every i in 0..tires.size {
    longer[i].cause == tires[i].cause
      and longer[i].tread == tires[i].tread
      and longer[i].hours >= tires[i].hours
  }

  claim totals(terms, longer).credit_cents <= totals(terms, tires).credit_cents
}

// Whether the first tire has the second's tread or more. One that wasn't measured has none.
spec fn has_as_much_tread(first: Life, second: Life) -> Bool {
  less = second.tread else return true
  first.tread is some(more)
    and (more.new_mm, more.worn_mm) == (less.new_mm, less.worn_mm)
    and more.tread_mm >= less.tread_mm
}

// A supplier never owes more because its tires were measured, or were found to have more tread.
pub proof fn unused_tread_never_raises_credit(terms: Terms, tires: [Life], deeper: [Life]) {
  require tires.size == deeper.size <= terms.quantity
  require every i in 0..tires.size {
    deeper[i].cause == tires[i].cause
      and deeper[i].hours == tires[i].hours
      and has_as_much_tread(deeper[i], tires[i])
  }

  claim totals(terms, deeper).credit_cents <= totals(terms, tires).credit_cents

  fewer_missing_hours_earn_less(terms, deeper, tires)
}

// The mine can't earn a credit by scrapping new tires as worn.
pub proof fn new_tires_scrapped_earn_nothing(terms: Terms, tires: [Life]) {
  require tires.size <= terms.quantity
  require every tire in tires {
    tire.cause == :wear and tire.tread is some(tread) and tread.tread_mm == tread.new_mm
  }

  claim totals(terms, tires).credit_cents == 0
}

// A provisional credit only falls if a tire passes its guarantee, with any hours that it waives, or
// if a retired tire's cause, hours or tread change. Whatever else becomes of the running tires, it
// stands.
pub proof fn provisional_credit_stands(terms: Terms, tires: [Life], later: [Life]) {
  require tires.size == later.size <= terms.quantity
  require every i in 0..tires.size {
    if tires[i].cause is none {
      later[i].hours + waived(terms.guaranteed_hours, later[i])
        <= max(terms.guaranteed_hours, tires[i].hours)
    } else {
      later[i].cause == tires[i].cause
        and later[i].hours == tires[i].hours
        and later[i].tread == tires[i].tread
    }
  }

  claim totals(terms, later).credit_cents >= totals(terms, tires).credit_cents

  fewer_missing_hours_earn_less(terms, tires, later)
}
