// The record of fittings that were taken back or put right, and of tires that changed line, so that
// a supplier can see what became of its tires' hours. The database refuses such a change unless it
// comes with its entry.
import json { Json }
import sql { Row }
import server/db { Page, Tx }
import server/http
import server/row_ids { Id }
import server/verbs { Verbs }
import ./access { Amendments, Caller, Everyone, Fittings, Lines, Tires, Trucks }
import ./fittings { Fitting }
import ./guarantee { Hours }
import ./inputs { Only, Paging }
import ./orders
import ./tires { Serial, Tire }
import ./trucks { Meter, Position }

pub fn add_routes(edit router: http.Router<access.Bearer>) {
  router.query("GET /amendments", list_amendments)
}

type Kind = deleted | voided | added | corrected | moved
Kind is Json
Kind is Row

pub type Change =
  | deleted(Fitting)
  | voided(Fitting)
  | added(Fitting)
  | corrected(before: Fitting, after: Fitting)

// `fitting` is either side of the change, for what the two have in common.
data Sides { kind: Kind, fitting: Fitting, before: Fitting? = none, after: Fitting? = none }

fn Change.sides(self) -> Sides {
  match self {
    :deleted(fitting) => Sides { kind: :deleted, fitting, before: fitting }
    :voided(fitting) => Sides { kind: :voided, fitting, before: fitting }
    :added(fitting) => Sides { kind: :added, fitting, after: fitting }
    :corrected(before, after) => Sides { kind: :corrected, fitting: after, before, after }
  }
}

// This fails if the tire's line has settled, which undoes the change.
pub fn record<G>(caller: Caller<G>, edit tx: Tx, change: Change, reason: Text?) {
  Sides { kind, fitting, before, after } = change.sides()
  tire = tires.find(caller, edit tx, fitting.tire_id)
  orders.find_line(caller, edit tx, tire.line_id).check_open()
  tx.execute("""
    insert into {access.amendments(caller)} (
      kind, tire_id, line_id, supplier_id, serial,
      fitting_id, truck_id, position, fitted_at, removed_at,
      old_fitted_meter, old_removed_meter, old_hours,
      new_fitted_meter, new_removed_meter, new_hours,
      amended_by, reason)
    values (
      {kind}, {tire.id}, {tire.line_id}, {tire.supplier_id}, {tire.serial},
      {fitting.id}, {fitting.truck_id}, {fitting.position}, {fitting.fitted_at}, {fitting.removed_at},
      {before?.fitted_meter}, {before?.removed_meter}, {before?.hours},
      {after?.fitted_meter}, {after?.removed_meter}, {after?.hours},
      {caller.account_id}, {reason})
    """)
}

// This has to come just before the move, while the tire is still on its old line.
pub fn record_move<G>(caller: Caller<G>, edit tx: Tx, tire: Tire, to: Id<Lines>, reason: Text) {
  tx.execute("""
    insert into {access.amendments(caller)}
      (kind, tire_id, from_line_id, line_id, supplier_id, serial, amended_by, reason)
    values ({Kind.moved}, {tire.id}, {tire.line_id}, {to}, {tire.supplier_id}, {tire.serial},
      {caller.account_id}, {reason})
    """)
}

data Stored is Row {
  id: Id<Amendments>,
  kind: Kind,
  tire_id: Id<Tires>,
  line_id: Id<Lines>,
  from_line_id: Id<Lines>?,
  serial: Text,
  // A move has no fitting.
  fitting_id: Id<Fittings>?,
  truck_id: Id<Trucks>?,
  position: Position?,
  fitted_at: Moment?,
  removed_at: Moment?,
  old_fitted_meter: Meter?,
  old_removed_meter: Meter?,
  old_hours: Hours?,
  new_fitted_meter: Meter?,
  new_removed_meter: Meter?,
  new_hours: Hours?,
  amended_by: Int,
  amended_at: Moment,
  reason: Text?,
}

data Amendment is Json {
  id: Id<Amendments>,
  kind: Kind,
  tire_id: Id<Tires>,
  line_id: Id<Lines>,
  from_line_id: Id<Lines>?,
  serial: Text,
  before: Fitting?,
  after: Fitting?,
  amended_by: Int,
  amended_at: Moment,
  reason: Text?,
}

fn Stored.fitting(self, fitted_meter: Meter?, removed_meter: Meter?, hours: Hours?) -> Fitting? {
  Fitting {
    id: try @fitting_id,
    tire_id: @tire_id,
    truck_id: try @truck_id,
    position: try @position,
    fitted_at: try @fitted_at,
    fitted_meter: try fitted_meter,
    removed_at: @removed_at,
    removed_meter,
    hours: try hours,
  }
}

fn Stored.shown(self) -> Amendment {
  Amendment {
    id: @id,
    kind: @kind,
    tire_id: @tire_id,
    line_id: @line_id,
    from_line_id: @from_line_id,
    serial: @serial,
    before: @fitting(@old_fitted_meter, @old_removed_meter, @old_hours),
    after: @fitting(@new_fitted_meter, @new_removed_meter, @new_hours),
    amended_by: @amended_by,
    amended_at: @amended_at,
    reason: @reason,
  }
}

data Filter is http.Query { line_id: Id<Lines>?, serial: Serial? }

fn list_amendments(
  caller: Caller<Everyone>,
  edit tx: Tx,
  _: Only<Filter>,
  filter: Filter,
  paging: Paging,
) -> Page<Amendment> {
  var rows = access.amendments(caller)
  if filter.line_id is some(id) {
    rows = rows.where_any(["line_id = {id}", "from_line_id = {id}"])
  }

  if filter.serial is some(serial) { rows = rows.where("serial = {serial.upper_ascii()}") }
  page = tx.page<Stored>(rows, "id", paging.page())
  Page { items: page.items.map(stored => stored.shown()), next: page.next }
}
