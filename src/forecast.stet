// How long a tire will last, going by how fast its tread has worn.
import sql { Row }
import ./guarantee { Hours, LifeHours }
import ./tread { Tread }

// What an inspection found, and the hours that the tire had earned by then.
pub data Inspected is Row { tread: Tread, hours: Hours }

// `hours` are the tire's, as they're now on record.
pub fn life_hours(latest: Inspected, hours: Hours) -> LifeHours? {
  claim never panics
  spec usable = latest.tread.new_mm - latest.tread.worn_mm
  spec gone = latest.tread.new_mm - latest.tread.tread_mm
  claim (result is not none) == (latest.hours > 0 and 10 * gone >= usable)
  claim if result is some(life) { life == max(latest.hours * usable / gone, hours) }

  // A forecast never takes back an hour that was worked, or stretches an inspection over ten times.
  claim if result is some(life) { hours <= life <= max(10 * latest.hours, hours) }

  (usable_mm, gone_mm) = (latest.tread.usable_mm(), latest.tread.gone_mm())
  if latest.hours == 0 or gone_mm * 10 < usable_mm { return none }
  max(latest.hours * usable_mm / gone_mm, hours)
}
