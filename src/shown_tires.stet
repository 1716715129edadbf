// A tire as callers are shown it, with what its latest inspection forecasts.
import format { Flat }
import json { Json }
import server/db { Page, Tx }
import server/http
import server/row_ids { Id }
import server/verbs { Verbs }
import ./access { Caller, Everyone, Lines, Tires }
import ./forecast
import ./guarantee { LifeHours }
import ./inputs { Only, Paging }
import ./inspections
import ./tires { Serial, Status, Tire }

pub fn add_routes(edit router: http.Router<access.Bearer>) {
  router.query("GET /tires", list_tires)
  router.query("GET /tires/:id", show_tire)
}

pub data ShownTire is Json { tire: Flat<Tire>, forecast_hours: LifeHours? }

// Until it's retired, a tire shows its latest inspection's depth, and a forecast from that.
fn with_forecasts<G>(caller: Caller<G>, edit tx: Tx, found: [Tire]) -> List<ShownTire> {
  unretired = found.filter(tire => tire.status != :retired).map(tire => tire.id)
  inspected = inspections.latest(caller, edit tx, unretired)
  found.map(tire => {
    latest = inspected.get(tire.id) else return ShownTire { tire: Flat(tire), forecast_hours: none }
    ShownTire {
      tire: Flat(Tire { ..tire, tread_mm: latest.tread.tread_mm }),
      forecast_hours: forecast.life_hours(latest, tire.hours),
    }
  })
}

pub fn find<G>(caller: Caller<G>, edit tx: Tx, id: Id<Tires>) -> ShownTire {
  tire = tires.find(caller, edit tx, id)
  with_forecasts(caller, edit tx, [tire])[0]
}

data Filter is http.Query { line_id: Id<Lines>?, serial: Serial?, status: Status? }

fn list_tires(
  caller: Caller<Everyone>,
  edit tx: Tx,
  _: Only<Filter>,
  filter: Filter,
  paging: Paging,
) -> Page<ShownTire> {
  var rows = tires.with_lives(caller)
  if filter.line_id is some(id) { rows = rows.where("line_id = {id}") }
  if filter.serial is some(serial) { rows = rows.where("serial = {serial.upper_ascii()}") }
  if filter.status is some(status) { rows = rows.where("status = {status}") }
  page = tx.page<Tire>(rows, "id", paging.page())
  Page { items: with_forecasts(caller, edit tx, page.items), next: page.next }
}

fn show_tire(caller: Caller<Everyone>, edit tx: Tx, id: Id<Tires>) -> ShownTire {
  find(caller, edit tx, id)
}
