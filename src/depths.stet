// The depths that are on record for a tire. Those fix its line's depths, and say which lines it can
// move to.
import sql { Row }
import server/db { Tx }
import server/row
import server/row_ids { Id }
import ./access { Caller, Lines, Tires }
import ./tread { Depth }

// `deepest_mm` is none if the tire has no depth on record.
data Measured is Row { id: Id<Tires>, line_id: Id<Lines>, deepest_mm: Depth? }

// A depth is on record if it was inspected, reported, disputed or decided, even if a ruling has
// since rejected it.
fn on_record<G>(caller: Caller<G>) -> sql.Rows<Measured> {
  """
    select id, line_id, greatest(
        (select max(tread_mm) from {access.inspections(caller)} where inspection.tire_id = tire.id),
        (select greatest(reported_tread_mm, disputed_tread_mm, decided_tread_mm)
          from {access.failures(caller)} where failure.tire_id = tire.id)
      ) as deepest_mm
    from {access.tires(caller)}
    """
}

// The most tread that anyone has put on record for the tire.
pub fn deepest<G>(caller: Caller<G>, edit tx: Tx, id: Id<Tires>) -> Depth? {
  row.required(tx.find<Measured>(on_record(caller), id)).deepest_mm
}

pub fn is_any_measured<G>(caller: Caller<G>, edit tx: Tx, line_id: Id<Lines>) -> Bool {
  row.required(tx.one<Bool>("""
    select exists (select 1 from {on_record(caller)} measured
      where line_id = {line_id} and deepest_mm is not null)
    """))
}
