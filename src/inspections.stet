// The shop measures a tire's tread from time to time, until it's retired. The database refuses a
// depth that would have the tread grow.
import error
import json { Json }
import sql { Row }
import server/db { Page, Tx }
import server/http { Created }
import server/row_ids { Id }
import server/verbs { Verbs }
import ./access { Caller, Everyone, Inspections, Shop, Tires }
import ./forecast { Inspected }
import ./guarantee { Hours }
import ./inputs { NoBody, Only, Paging }
import ./orders
import ./tires
import ./tread { Depth }

pub fn add_routes(edit router: http.Router<access.Bearer>) {
  router.change("POST /tires/:id/inspections", inspect)
  router.change("DELETE /inspections/:id", delete_inspection)
  router.query("GET /inspections", list_inspections)
}

data Inspection is Json, Row {
  id: Id<Inspections>,
  tire_id: Id<Tires>,
  at: Moment,
  tread_mm: Depth,
  hours: Hours,
}

// The hours aren't stored, so that they follow late records and amendments. A fitting that hadn't
// ended by the inspection had earned up to its truck's last reading by then.
fn with_hours<G>(caller: Caller<G>) -> sql.Rows<Inspection> {
  """
    select id, tire_id, at, tread_mm,
      (select coalesce(sum(
          case when removed_at <= inspection.at then removed_meter else (
            select past.meter from {access.past_meters()} past
            where past.truck_id = fitting.truck_id and past.at <= inspection.at
            order by past.at desc limit 1)
          end - fitted_meter), 0)::bigint
        from {access.fittings(caller)}
        where fitting.tire_id = inspection.tire_id and fitted_at <= inspection.at) as hours
    from {access.inspections(caller)}
    """
}

fn find<G>(caller: Caller<G>, edit tx: Tx, id: Id<Inspections>) -> Inspection {
  tx.find<Inspection>(with_hours(caller), id)
    else fail error.not_found("There's no such inspection.")
}

data Latest is Row { tire_id: Id<Tires>, inspected: Inspected }

// The latest inspection of each of these tires that has one.
pub fn latest<G>(caller: Caller<G>, edit tx: Tx, ids: [Id<Tires>]) -> Map<Id<Tires>, Inspected> {
  if ids.is_empty() { return Map() }
  found = tx.all<Latest>("""
    select tire.id as tire_id, new_mm, worn_mm, latest.tread_mm, latest.hours
    from {access.tires(caller)} join {access.lines(caller)} on line.id = tire.line_id,
      lateral (select * from {with_hours(caller)} inspected
        where inspected.tire_id = tire.id order by at desc limit 1) latest
    where tire.id = any({ids}) and new_mm is not null and worn_mm is not null
    """)
  Map.of(found, row => (row.tire_id, row.inspected))
}

// A tire can't be retired with more tread than it was last seen to have.
pub fn check_last_depth(shop: Caller<Shop>, edit tx: Tx, tire_id: Id<Tires>, tread_mm: Depth) {
  last_mm = tx.one<Depth>("""
    select tread_mm from {access.inspections(shop)} where tire_id = {tire_id} order by at desc limit 1
    """)
    else return
  if tread_mm > last_mm {
    fail error.conflict(
      "The tire's latest inspection found {last_mm} mm.",
      code: "above_inspection",
    )
  }
}

data NewInspection is Json { at: Moment, tread_mm: Depth }

fn inspect(
  shop: Caller<Shop>,
  edit tx: Tx,
  id: Id<Tires>,
  new: NewInspection,
) -> Created<Inspection> {
  inputs.check_has_happened(new.at)
  tire = tires.find(shop, edit tx, id)
  tire.check_not_retired()
  tire.check_delivered_by(new.at)
  orders.find_line(shop, edit tx, tire.line_id).check_depth(new.tread_mm)
  added = tx.execute_one<Id<Inspections>>("""
    insert into {access.inspections(shop)} (tire_id, supplier_id, at, tread_mm)
    values ({id}, {tire.supplier_id}, {new.at}, {new.tread_mm})
    on conflict do nothing returning id
    """)
    else fail error.conflict("The tire has an inspection at that time.", code: "already_inspected")
  Created(find(shop, edit tx, added))
}

// For an inspection that was entered by mistake, which could block the true ones.
fn delete_inspection(shop: Caller<Shop>, edit tx: Tx, id: Id<Inspections>, _: NoBody) {
  inspection = find(shop, edit tx, id)
  tires.find(shop, edit tx, inspection.tire_id).check_not_retired()
  tx.must_change("delete from {access.inspections(shop)} where id = {id}")
}

data Filter is http.Query { tire_id: Id<Tires>? }

fn list_inspections(
  caller: Caller<Everyone>,
  edit tx: Tx,
  _: Only<Filter>,
  filter: Filter,
  paging: Paging,
) -> Page<Inspection> {
  var rows = with_hours(caller)
  if filter.tire_id is some(id) { rows = rows.where("tire_id = {id}") }
  tx.page<Inspection>(rows, "id", paging.page())
}
