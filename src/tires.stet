// The shop records each tire's delivery against an order line. If that was the wrong line, the tire
// can be moved.
import error
import format { Flat }
import json { Json }
import sql { Row }
import server/db { Page, Tx }
import server/http { Created }
import server/row
import server/row_ids { Id }
import server/verbs { Verbs }
import ./access { Caller, Everyone, ShopOrArbiters, Lines, Shop, Suppliers, Tires }
import ./amendments
import ./fittings
import ./forecast
import ./guarantee { Cause, Hours, LifeHours, max_quantity }
import ./inputs { NoBody, Only, Paging, Remark }
import ./inspections
import ./orders { Line }
import ./tread { Depth }

pub fn add_routes(edit router: http.Router<access.Bearer>) {
  router.change("POST /lines/:id/deliveries", deliver)
  router.query("GET /tires", list_tires)
  router.query("GET /tires/:id", show_tire)
  router.change("DELETE /tires/:id", delete_tire)
  router.change("POST /tires/:id/move", move_tire)
}

const serial_bytes = ascii_set_where(c => c is 'A'..='Z' | 'a'..='z' | '0'..='9' | '-' | '/' | '.')

// A serial is stored in capitals, so that one tire can't be delivered under two spellings.
pub type Serial = Text
  where 1 <= it.size <= 40 and it.skip(0, serial_bytes) == it.size,
    "must have 1 to 40 letters, digits, dashes, slashes or dots"

pub type Status = in_stock | running | retired
pub Status is Json
pub Status is Row

pub data Tire is Json, Row {
  id: Id<Tires>,
  line_id: Id<Lines>,
  supplier_id: Id<Suppliers>,
  serial: Text,
  delivered_at: Moment,
  status: Status,
  hours: Hours,
  // The cause and the depth that the shop reported, until they're decided.
  cause: Cause?,
  tread_mm: Depth?,
  is_decided: Bool,
}

pub fn Tire.check_not_retired(self) {
  if @status == :retired {
    fail error.conflict("The tire is retired.", code: "tire_retired")
  }
}

pub fn Tire.check_delivered_by(self, at: Moment) {
  if at < @delivered_at {
    fail error.conflict("The tire wasn't delivered until {@delivered_at}.", code: "not_delivered")
  }
}

pub fn with_lives<G>(caller: Caller<G>) -> sql.Rows<Tire> {
  """
    select tire.id, line_id, tire.supplier_id, serial, delivered_at,
      case
        when failure.id is not null then 'retired'
        when exists (select 1 from {access.fittings(caller)}
          where fitting.tire_id = tire.id and removed_at is null) then 'running'
        else 'in_stock'
      end as status,
      (select coalesce(sum(worked.hours), 0)::bigint from {fittings.with_hours(caller)} worked
        where worked.tire_id = tire.id) as hours,
      coalesce(decided_cause, reported_cause) as cause,
      coalesce(decided_tread_mm, reported_tread_mm) as tread_mm,
      decided_cause is not null as is_decided
    from {access.tires(caller)} left join {access.failures(caller)} on failure.tire_id = tire.id
    """
}

pub fn find<G>(caller: Caller<G>, edit tx: Tx, id: Id<Tires>) -> Tire {
  tx.find<Tire>(with_lives(caller), id) else fail error.not_found("There's no such tire.")
}

pub fn count_delivered<G>(caller: Caller<G>, edit tx: Tx, line_id: Id<Lines>) -> Int {
  row.required(tx.one<Int>("select count(*) from {access.tires(caller)} where line_id = {line_id}"))
}

pub fn is_any_measured<G>(caller: Caller<G>, edit tx: Tx, line_id: Id<Lines>) -> Bool {
  row.required(tx.one<Bool>("""
    select exists (select 1 from {access.tires(caller)} where line_id = {line_id}
      and (exists (select 1 from {access.inspections(caller)} where inspection.tire_id = tire.id)
        or exists (select 1 from {access.failures(caller)}
          where failure.tire_id = tire.id and reported_tread_mm is not null)))
    """))
}

fn check_room<G>(caller: Caller<G>, edit tx: Tx, line: Line, count: Int) {
  due = line.terms.quantity - count_delivered(caller, edit tx, line.id)
  if count > due {
    fail error.conflict("The line has {due} left to deliver.", code: "over_delivery")
  }
}

type Serials = List<Serial> where 1 <= it.size <= max_quantity

data NewDelivery is Json { at: Moment, serials: Serials }
data Delivery is Json { tires: List<Tire> }

fn deliver(shop: Caller<Shop>, edit tx: Tx, id: Id<Lines>, new: NewDelivery) -> Created<Delivery> {
  inputs.check_has_happened(new.at)
  line = orders.find_line(shop, edit tx, id)
  check_room(shop, edit tx, line, new.serials.size)
  added = new.serials.map(serial => {
    tx.execute_one<Id<Tires>>("""
      insert into {access.tires(shop)} (line_id, supplier_id, serial, delivered_at)
      values ({id}, {line.supplier_id}, {serial.upper_ascii()}, {new.at})
      on conflict do nothing returning id
      """)
      else fail error.conflict(
        "A serial is repeated, or has been delivered before.",
        code: "serial_taken",
      )
  })

  Created(Delivery {
    tires: tx.all<Tire>(
      "select * from {with_lives(shop)} added where id = any({added}) order by id"
    ),
  })
}

data ShownTire is Json { tire: Flat<Tire>, forecast_hours: LifeHours? }

// Until it's retired, a tire shows its latest inspection's depth, and a forecast from that.
fn with_forecasts<G>(caller: Caller<G>, edit tx: Tx, found: [Tire]) -> List<ShownTire> {
  unretired = found.filter(tire => tire.status != :retired).map(tire => tire.id)
  inspected = inspections.latest(caller, edit tx, unretired)
  found.map(tire => {
    latest = inspected.get(tire.id) else return ShownTire { tire: Flat(tire), forecast_hours: none }
    ShownTire {
      tire: Flat(Tire { ..tire, tread_mm: latest.tread.tread_mm }),
      forecast_hours: forecast.life_hours(latest, tire.hours),
    }
  })
}

data Filter is http.Query { line_id: Id<Lines>?, serial: Serial?, status: Status? }

fn list_tires(
  caller: Caller<Everyone>,
  edit tx: Tx,
  _: Only<Filter>,
  filter: Filter,
  paging: Paging,
) -> Page<ShownTire> {
  var rows = with_lives(caller)
  if filter.line_id is some(id) { rows = rows.where("line_id = {id}") }
  if filter.serial is some(serial) { rows = rows.where("serial = {serial.upper_ascii()}") }
  if filter.status is some(status) { rows = rows.where("status = {status}") }
  page = tx.page<Tire>(rows, "id", paging.page())
  Page { items: with_forecasts(caller, edit tx, page.items), next: page.next }
}

fn show_tire(caller: Caller<Everyone>, edit tx: Tx, id: Id<Tires>) -> ShownTire {
  tire = find(caller, edit tx, id)
  with_forecasts(caller, edit tx, [tire])[0]
}

// For a tire that was entered by mistake. Its line then waits for another.
fn delete_tire(shop: Caller<Shop>, edit tx: Tx, id: Id<Tires>, _: NoBody) {
  find(shop, edit tx, id).check_not_retired()
  if tx.one<Int>("select id from {access.fittings(shop)} where tire_id = {id} limit 1")
      is not none {
    fail error.conflict("The tire has been fitted.", code: "tire_fitted")
  }

  if tx.one<Int>("select id from {access.inspections(shop)} where tire_id = {id} limit 1")
      is not none {
    fail error.conflict("The tire has been inspected.", code: "tire_inspected")
  }

  tx.must_change("delete from {access.tires(shop)} where id = {id}")
}

// The most tread that anyone has put on record for the tire.
fn deepest<G>(caller: Caller<G>, edit tx: Tx, id: Id<Tires>) -> Depth? {
  tx.one<Depth>("""
    select tread_mm from (
      select tread_mm from {access.inspections(caller)} where tire_id = {id}
      union all
      select greatest(reported_tread_mm, disputed_tread_mm, decided_tread_mm)
      from {access.failures(caller)} where tire_id = {id}) depth
    where tread_mm is not null order by tread_mm desc limit 1
    """)
}

data NewMove is Json { line_id: Id<Lines>, reason: Remark }

// A tire's history hangs on the tire, and a line's figures are worked out from its tires. So they
// all follow the one column.
fn move_tire(
  caller: Caller<ShopOrArbiters>,
  edit tx: Tx,
  id: Id<Tires>,
  new: NewMove,
) -> ShownTire {
  tire = find(caller, edit tx, id)
  line = orders.find_line(caller, edit tx, new.line_id)
  if not caller.is_arbiter() { tire.check_not_retired() }
  if line.id == tire.line_id {
    fail error.conflict("The tire is already on that line.", code: "same_line")
  }

  // That supplier would be shown this one's fittings, inspections and failure.
  if line.supplier_id != tire.supplier_id {
    fail error.conflict("That line is another supplier's.", code: "other_supplier")
  }

  orders.find_line(caller, edit tx, tire.line_id).check_open()
  line.check_open()
  check_room(caller, edit tx, line, 1)
  if deepest(caller, edit tx, id) is some(depth) { line.check_depth(depth) }

  amendments.record_move(caller, edit tx, tire, line.id, new.reason)
  tx.must_change("update {access.tires(caller)} set line_id = {line.id} where id = {id}")
  moved = find(caller, edit tx, id)
  with_forecasts(caller, edit tx, [moved])[0]
}
