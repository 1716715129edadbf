// A tire as callers are shown it, with what its latest inspection forecasts.
import json { Json }
import server/db { Page, Tx }
import server/http
import server/row_ids { Id }
import server/verbs { Verbs }
import ./access { Caller, Everyone, Lines, Suppliers, Tires }
import ./forecast { Inspected }
import ./guarantee { Cause, Hours, LifeHours }
import ./inputs { Only, Paging }
import ./inspections
import ./tires { Serial, Status, Tire }
import ./tread { Depth }

pub fn add_routes(edit router: http.Router<access.Bearer>) {
  router.query("GET /tires", list_tires)
  router.query("GET /tires/:id", show_tire)
}

pub data ShownTire is Json {
  id: Id<Tires>,
  line_id: Id<Lines>,
  supplier_id: Id<Suppliers>,
  serial: Text,
  delivered_at: Moment,
  status: Status,
  hours: Hours,
  cause: Cause?,
  // A retired tire shows its failure's depth, and any other its latest inspection's.
  tread_mm: Depth?,
  is_decided: Bool,
  forecast_hours: LifeHours?,
}

// `latest` is the tire's latest inspection, or none if it's retired.
pub fn of(tire: Tire, latest: Inspected?) -> ShownTire {
  ShownTire {
    id: tire.id,
    line_id: tire.line_id,
    supplier_id: tire.supplier_id,
    serial: tire.serial,
    delivered_at: tire.delivered_at,
    status: tire.status,
    hours: tire.hours,
    cause: tire.cause,
    tread_mm: tire.failure_tread_mm else latest?.tread.tread_mm,
    is_decided: tire.is_decided,
    forecast_hours: if latest is some(seen) { forecast.life_hours(seen, tire.hours) } else { none },
  }
}

fn with_forecasts<G>(caller: Caller<G>, edit tx: Tx, found: [Tire]) -> List<ShownTire> {
  unretired = found.filter(tire => tire.status != :retired).map(tire => tire.id)
  inspected = inspections.latest(caller, edit tx, unretired)
  found.map(tire => of(tire, inspected.get(tire.id)))
}

pub fn find<G>(caller: Caller<G>, edit tx: Tx, id: Id<Tires>) -> ShownTire {
  tire = tires.find(caller, edit tx, id)
  with_forecasts(caller, edit tx, [tire])[0]
}

data Filter is http.Query { line_id: Id<Lines>?, serial: Serial?, status: Status? }

fn list_tires(
  caller: Caller<Everyone>,
  edit tx: Tx,
  _: Only<Filter>,
  filter: Filter,
  paging: Paging,
) -> Page<ShownTire> {
  var rows = tires.with_lives(caller)
  if filter.line_id is some(id) { rows = rows.where("line_id = {id}") }
  if filter.serial is some(serial) { rows = rows.where("serial = {serial.upper_ascii()}") }
  if filter.status is some(status) { rows = rows.where("status = {status}") }
  page = tx.page<Tire>(rows, "id", paging.page())
  Page { items: with_forecasts(caller, edit tx, page.items), next: page.next }
}

fn show_tire(caller: Caller<Everyone>, edit tx: Tx, id: Id<Tires>) -> ShownTire {
  find(caller, edit tx, id)
}
