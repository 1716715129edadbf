// A fitting is one stretch of a tire's life, at one wheel position of one truck. The tire earns
// what the truck's meter gains in that time.
import error
import json { Json }
import sql { Row }
import server/db { Page, Tx }
import server/http { Created }
import server/row
import server/row_ids { Id }
import server/verbs { Verbs }
import ./access { Arbiters, Caller, Everyone, ShopOrArbiters, Fittings, Shop, Tires, Trucks }
import ./amendments
import ./guarantee { Hours }
import ./inputs { NoBody, Only, Paging, Remark }
import ./tires { Tire }
import ./trucks { Meter, NewReading, Position }

pub fn add_routes(edit router: http.Router<access.Bearer>) {
  router.change("POST /tires/:id/fittings", fit)
  router.change("POST /fittings/:id/removal", remove)
  router.change("DELETE /fittings/:id", delete_fitting)
  router.change("POST /fittings/:id/voiding", void_fitting)
  router.query("GET /fittings", list_fittings)
}

pub data Fitting is Json, Row {
  id: Id<Fittings>,
  tire_id: Id<Tires>,
  truck_id: Id<Trucks>,
  position: Position,
  fitted_at: Moment,
  fitted_meter: Meter,
  removed_at: Moment?,
  removed_meter: Meter?,
  hours: Hours,
}

// A tire that's still on its truck has earned up to the truck's latest reading.
pub fn with_hours<G>(caller: Caller<G>) -> sql.Rows<Fitting> {
  """
    select id, tire_id, truck_id, position, fitted_at, fitted_meter, removed_at, removed_meter,
      coalesce(removed_meter,
        (select latest.meter from {access.latest_meters()} latest where latest.truck_id = fitting.truck_id)
      ) - fitted_meter as hours
    from {access.fittings(caller)}
    """
}

pub fn find<G>(caller: Caller<G>, edit tx: Tx, id: Id<Fittings>) -> Fitting {
  tx.find<Fitting>(with_hours(caller), id) else fail error.not_found("There's no such fitting.")
}

data Filter is http.Query { tire_id: Id<Tires>?, truck_id: Id<Trucks>?, is_current: Bool? }

fn list_fittings(
  caller: Caller<Everyone>,
  edit tx: Tx,
  _: Only<Filter>,
  filter: Filter,
  paging: Paging,
) -> Page<Fitting> {
  var rows = with_hours(caller)
  if filter.tire_id is some(id) { rows = rows.where("tire_id = {id}") }
  if filter.truck_id is some(id) { rows = rows.where("truck_id = {id}") }
  if filter.is_current is some(wanted) { rows = rows.where("(removed_at is null) = {wanted}") }
  tx.page<Fitting>(rows, "id", paging.page())
}

// ## Adding and taking away
// These hold whoever is asking.

// The meter at each end of a fitting is a reading too, so it has to agree with the truck's others.
fn add_reading<G: access.SeesTrucks>(
  caller: Caller<G>,
  edit tx: Tx,
  id: Id<Fittings>,
  truck_id: Id<Trucks>,
  new: NewReading,
) {
  tx.execute("""
    insert into {access.readings(caller)} (truck_id, at, meter, fitting_id)
    values ({truck_id}, {new.at}, {new.meter}, {id})
    """)
}

fn check_removal(fitted: NewReading, removal: NewReading) {
  inputs.check_has_happened(removal.at)
  if removal.at <= fitted.at or removal.meter < fitted.meter {
    fail error.conflict(
      "The tire was fitted at {fitted.at}, with the meter at {fitted.meter}.",
      code: "before_fitting",
    )
  }
}

// A fitting that's about to be added. With its `removal`, a past one can go behind later ones.
type Stint { truck_id: Id<Trucks>, position: Position, fitted: NewReading, removal: NewReading? }

fn Stint.check_times(self) {
  inputs.check_has_happened(@fitted.at)
  if @removal is some(removal) { check_removal(@fitted, removal) }
}

fn add<G: access.SeesTrucks>(caller: Caller<G>, edit tx: Tx, tire: Tire, stint: Stint) -> Fitting {
  Stint { truck_id, position, fitted, removal } = stint
  truck = trucks.find(caller, edit tx, truck_id)
  if position > truck.positions {
    fail error.conflict("That truck has {truck.positions} positions.", code: "no_position")
  }

  tire.check_delivered_by(fitted.at)
  fittings = access.fittings(caller)
  in_the_way = tx.all<Id<Tires>>("""
    select tire_id from {fittings}
    where (tire_id = {tire.id} or truck_id = {truck.id} and position = {position})
      and tstzrange(fitted_at, removed_at) && tstzrange({fitted.at}, {removal?.at})
    """)
  if in_the_way.has(tire.id) {
    fail error.conflict("The tire is already on a truck in that time.", code: "tire_fitted")
  }

  if not in_the_way.is_empty() {
    fail error.conflict("The position already has a tire in that time.", code: "position_taken")
  }

  added = row.required(tx.execute_one<Id<Fittings>>("""
    insert into {fittings}
      (tire_id, supplier_id, truck_id, position, fitted_at, fitted_meter, removed_at, removed_meter)
    values ({tire.id}, {tire.supplier_id}, {truck.id}, {position}, {fitted.at}, {fitted.meter},
      {removal?.at}, {removal?.meter})
    returning id
    """))
  add_reading(caller, edit tx, added, truck.id, fitted)
  if removal is some(end) { add_reading(caller, edit tx, added, truck.id, end) }
  find(caller, edit tx, added)
}

// The fitting's readings go with it. Its entry says that it was voided if there's a reason, which
// only an arbiter gives, and otherwise that it was deleted.
fn take_away<G>(caller: Caller<G>, edit tx: Tx, fitting: Fitting, reason: Text?) {
  tx.must_change("delete from {access.fittings(caller)} where id = {fitting.id}")
  change: amendments.Change = if reason is none { :deleted(fitting) } else { :voided(fitting) }
  amendments.record(caller, edit tx, change, reason)
}

data NewFitting is Json {
  truck_id: Id<Trucks>,
  position: Position,
  at: Moment,
  meter: Meter,
  removal: NewReading?,
  reason: Remark?,
}

// The shop and an arbiter share this route, but each has rules of its own.
fn fit(
  caller: Caller<ShopOrArbiters>,
  edit tx: Tx,
  id: Id<Tires>,
  new: NewFitting,
) -> Created<Fitting> {
  NewFitting { truck_id, position, at, meter, removal, reason } = new
  stint = Stint { truck_id, position, fitted: NewReading { at, meter }, removal }
  if caller.is_arbiter() {
    _ = error.check_field("removal", removal, "is needed from an arbiter")
    given = error.check_field("reason", reason, "is needed from an arbiter")
    return Created(add_by_arbiter(caller, edit tx, id, stint, given))
  }

  if reason is not none {
    fail error.with_field(error.bad_request("is only for an arbiter"), "reason")
  }

  Created(add_by_shop(caller, edit tx, id, stint))
}

// ## The shop
// It records a tire's fittings until the tire is retired.

fn add_by_shop(shop: Caller<ShopOrArbiters>, edit tx: Tx, id: Id<Tires>, stint: Stint) -> Fitting {
  stint.check_times()
  tire = tires.find(shop, edit tx, id)
  tire.check_not_retired()
  add(shop, edit tx, tire, stint)
}

fn remove(shop: Caller<Shop>, edit tx: Tx, id: Id<Fittings>, new: NewReading) -> Fitting {
  fitting = find(shop, edit tx, id)
  if fitting.removed_at is not none {
    fail error.conflict("The tire has already been removed.", code: "already_removed")
  }

  check_removal(NewReading { at: fitting.fitted_at, meter: fitting.fitted_meter }, new)
  tx.must_change("""
    update {access.fittings(shop)} set removed_at = {new.at}, removed_meter = {new.meter}
    where id = {id}
    """)
  add_reading(shop, edit tx, id, fitting.truck_id, new)
  find(shop, edit tx, id)
}

// For a fitting that was entered by mistake.
fn delete_fitting(shop: Caller<Shop>, edit tx: Tx, id: Id<Fittings>, _: NoBody) {
  fitting = find(shop, edit tx, id)
  tires.find(shop, edit tx, fitting.tire_id).check_not_retired()
  take_away(shop, edit tx, fitting, reason: none)
}

// ## An arbiter
// It mends the past, even a retired tire's. Each change has a reason, and leaves an entry.

fn add_by_arbiter<G: access.SeesTrucks>(
  arbiter: Caller<G>,
  edit tx: Tx,
  id: Id<Tires>,
  stint: Stint,
  reason: Text,
) -> Fitting {
  stint.check_times()
  tire = tires.find(arbiter, edit tx, id)
  fitting = add(arbiter, edit tx, tire, stint)
  amendments.record(arbiter, edit tx, :added(fitting), reason)
  fitting
}

// Unlike a NewFitting, it has to have a removal, and can't have a reason. Sharing the other fields
// by `format.Flat` would change which of two bad ones a 400 names.
data Replacement is Json {
  truck_id: Id<Trucks>,
  position: Position,
  at: Moment,
  meter: Meter,
  removal: NewReading,
}

data Voiding is Json { reason: Remark, replacement: Replacement? }

// A replacement is part of the same transaction, so that the line can't be settled without either
// fitting.
fn void_fitting(arbiter: Caller<Arbiters>, edit tx: Tx, id: Id<Fittings>, voiding: Voiding) {
  fitting = find(arbiter, edit tx, id)
  take_away(arbiter, edit tx, fitting, voiding.reason)

  Replacement { truck_id, position, at, meter, removal } = voiding.replacement else return
  stint = Stint { truck_id, position, fitted: NewReading { at, meter }, removal }
  _ = add_by_arbiter(arbiter, edit tx, fitting.tire_id, stint, voiding.reason)
}
