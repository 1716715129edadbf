// How long a tire will last, going by how fast its tread has worn, and what its line will then be
// owed. Nothing that's credited or saved depends on this module.
import json { Json }
import sql { Row }
import ./guarantee { Hours, Life, LifeHours, Terms }
import ./settlement { Cents }
import ./tread { Tread }

// What an inspection found, and the hours that the tire had earned by then.
pub data Inspected is Row { tread: Tread, hours: Hours }

// `hours` are the tire's, as they're now on record.
pub fn life_hours(latest: Inspected, hours: LifeHours) -> LifeHours? {
  claim never panics
  spec usable = latest.tread.new_mm - latest.tread.worn_mm
  spec gone = latest.tread.new_mm - latest.tread.tread_mm
  claim (result is not none) == (latest.hours > 0 and 10 * gone >= usable)
  claim if result is some(life) { life == max(latest.hours * usable / gone, hours) }

  // A forecast never takes back an hour that was worked, or stretches an inspection over ten times.
  claim if result is some(life) { hours <= life <= max(10 * latest.hours, hours) }

  (usable_mm, gone_mm) = (latest.tread.usable_mm(), latest.tread.gone_mm())
  if latest.hours == 0 or gone_mm * 10 < usable_mm { return none }
  max(latest.hours * usable_mm / gone_mm, hours)
}

// A delivered tire, and its latest inspection.
pub data Prospect { life: Life, latest: Inspected? }

fn Prospect.supposed_life(self) -> Life {
  // A tire with a forecast wears fully out at those hours, so it waives nothing.
  claim if @life.cause is none
      and @latest is some(latest)
      and life_hours(latest, @life.hours) is some(hours) {
    result.hours == hours and result.cause == :wear and result.tread is none
  } else {
    result == @life
  }

  if @life.cause is not none { return @life }
  latest = @latest else return @life
  hours = life_hours(latest, @life.hours) else return @life
  Life { hours, cause: :wear, is_decided: false }
}

// `final_cents` is what would be left to credit. It's negative if the interim credits are too much.
pub data Forecast is Json { shortfall_hours: Int, credit_cents: Int, final_cents: Int }

pub fn of_line(terms: Terms, tires: [Prospect], interim_cents: Cents) -> Forecast {
  require tires.size <= terms.quantity
  spec supposed = guarantee.totals(terms, tires.map(tire => tire.supposed_life()))
  claim result.shortfall_hours == supposed.shortfall_hours
  claim result.credit_cents == supposed.credit_cents
  claim interim_cents + result.final_cents == result.credit_cents

  // Once every tire is retired, or while the rest are uninspected, it's exactly the line's credit.
  claim if every tire in tires { tire.life.cause is not none or tire.latest is none } {
    result.credit_cents == guarantee.totals(terms, tires.map(tire => tire.life)).credit_cents
  }

  claim 0 <= result.credit_cents <= terms.quantity * terms.unit_price_cents

  totals = guarantee.totals(terms, tires.map(tire => tire.supposed_life()))
  Forecast {
    shortfall_hours: totals.shortfall_hours,
    credit_cents: totals.credit_cents,
    final_cents: totals.credit_cents - interim_cents,
  }
}
