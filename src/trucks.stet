// The trucks, and readings of their hour meters. A meter only advances while its truck works, so
// these are where every tire's hours come from. The database refuses a reading that can't be true.
import error
import json { Json }
import sql { Row }
import server/db { Page, Tx }
import server/http { Created }
import server/row
import server/row_ids { Id }
import server/verbs { Verbs }
import ./access { Caller, Fittings, NotSuppliers, Readings, Shop, Trucks }
import ./database
import ./inputs { Name, NoBody, NoFilter, Only, Paging }

pub fn add_routes(edit router: http.Router<access.Bearer>) {
  router.change("POST /trucks", add_truck)
  router.query("GET /trucks", list_trucks)
  router.change("POST /trucks/:id/readings", add_reading)
  router.query("GET /trucks/:id/readings", list_readings)
  router.change("DELETE /readings/:id", delete_reading)
}

pub type Position = Int where 1 <= it <= 32
pub type Meter = Int where 0 <= it <= 1_000_000

// Wheel positions are numbered from 1 to `positions`.
data NewTruck is Json { name: Name, positions: Position = 6 }
pub data Truck is Json, Row { id: Id<Trucks>, name: Text, positions: Position }

pub data NewReading is Json { at: Moment, meter: Meter }

pub data Reading is Json, Row {
  id: Id<Readings>,
  truck_id: Id<Trucks>,
  at: Moment,
  meter: Meter,
  fitting_id: Id<Fittings>?,
}

pub fn find<G: access.SeesTrucks>(caller: Caller<G>, edit tx: Tx, id: Id<Trucks>) -> Truck {
  tx.find<Truck>(access.trucks(caller), id) else fail error.not_found("There's no such truck.")
}

fn add_truck(shop: Caller<Shop>, edit tx: Tx, new: NewTruck) -> Created<Truck> {
  Created(
    database.insert_named<Truck>(edit tx, """
      insert into {access.trucks(shop)} (name, positions) values ({new.name}, {new.positions})
      on conflict do nothing returning *
      """)
      else fail error.conflict("A truck already has that name.", code: "name_taken")
  )
}

fn list_trucks(
  caller: Caller<NotSuppliers>,
  edit tx: Tx,
  _: Only<NoFilter>,
  paging: Paging,
) -> Page<Truck> {
  tx.page<Truck>(access.trucks(caller), "id", paging.page())
}

fn add_reading(
  shop: Caller<Shop>,
  edit tx: Tx,
  id: Id<Trucks>,
  new: NewReading,
) -> Created<Reading> {
  inputs.check_has_happened(new.at)
  truck = find(shop, edit tx, id)
  Created(row.required(tx.execute_one<Reading>("""
    insert into {access.readings(shop)} (truck_id, at, meter)
    values ({truck.id}, {new.at}, {new.meter}) returning *
    """)))
}

fn list_readings(
  caller: Caller<NotSuppliers>,
  edit tx: Tx,
  id: Id<Trucks>,
  _: Only<NoFilter>,
  paging: Paging,
) -> Page<Reading> {
  truck = find(caller, edit tx, id)
  rows = access.readings(caller).where("truck_id = {truck.id}")
  tx.page<Reading>(rows, "at desc, id desc", paging.page())
}

// For a reading that was entered by mistake, which could block the true ones.
fn delete_reading(shop: Caller<Shop>, edit tx: Tx, id: Id<Readings>, _: NoBody) {
  reading = error.found(tx.find<Reading>(access.readings(shop), id))
  if reading.fitting_id is not none {
    fail error.conflict("The reading is part of a fitting.", code: "reading_in_use")
  }

  tx.must_change("delete from {access.readings(shop)} where id = {id}")
}
