// A tire as the other modules read it, with its status and its hours. Credits rest on this, so it
// has nothing from an inspection. Callers are sent a `shown_tires.ShownTire` instead.
import error
import json { Json }
import sql { Row }
import server/db { Tx }
import server/row_ids { Id }
import ./access { Caller, Lines, Suppliers, Tires }
import ./fittings
import ./guarantee { Cause, Hours }
import ./tread { Depth }

const serial_bytes = ascii_set_where(c => c is 'A'..='Z' | 'a'..='z' | '0'..='9' | '-' | '/' | '.')

// A serial is stored in capitals, so that one tire can't be delivered under two spellings.
pub type Serial = Text
  where 1 <= it.size <= 40 and it.skip(0, serial_bytes) == it.size,
    "must have 1 to 40 letters, digits, dashes, slashes or dots"

pub type Status = in_stock | running | retired
pub Status is Json
pub Status is Row

pub data Tire is Row {
  id: Id<Tires>,
  line_id: Id<Lines>,
  supplier_id: Id<Suppliers>,
  serial: Text,
  delivered_at: Moment,
  status: Status,
  hours: Hours,
  // Only a retired tire has these. They're the shop's, until they're decided.
  cause: Cause?,
  failure_tread_mm: Depth?,
  is_decided: Bool,
}

pub fn Tire.check_not_retired(self) {
  if @status == :retired {
    fail error.conflict("The tire is retired.", code: "tire_retired")
  }
}

pub fn Tire.check_delivered_by(self, at: Moment) {
  if at < @delivered_at {
    fail error.conflict("The tire wasn't delivered until {@delivered_at}.", code: "not_delivered")
  }
}

pub fn with_lives<G>(caller: Caller<G>) -> sql.Rows<Tire> {
  """
    select tire.id, line_id, tire.supplier_id, serial, delivered_at,
      case
        when failure.id is not null then 'retired'
        when exists (select 1 from {access.fittings(caller)}
          where fitting.tire_id = tire.id and removed_at is null) then 'running'
        else 'in_stock'
      end as status,
      (select coalesce(sum(worked.hours), 0)::bigint from {fittings.with_hours(caller)} worked
        where worked.tire_id = tire.id) as hours,
      coalesce(decided_cause, reported_cause) as cause,
      coalesce(decided_tread_mm, reported_tread_mm) as failure_tread_mm,
      decided_cause is not null as is_decided
    from {access.tires(caller)} left join {access.failures(caller)} on failure.tire_id = tire.id
    """
}

pub fn find<G>(caller: Caller<G>, edit tx: Tx, id: Id<Tires>) -> Tire {
  tx.find<Tire>(with_lives(caller), id) else fail error.not_found("There's no such tire.")
}
