// The shop records each tire's delivery against an order line.
import error
import json { Json }
import server/db { Tx }
import server/http { Created }
import server/row
import server/row_ids { Id }
import server/verbs { Verbs }
import ./access { Caller, Lines, Shop, Tires }
import ./guarantee { max_quantity }
import ./inputs { NoBody }
import ./orders { Line }
import ./shown_tires { ShownTire }
import ./tires { Serial, Tire }

pub fn add_routes(edit router: http.Router<access.Bearer>) {
  router.change("POST /lines/:id/deliveries", deliver)
  router.change("DELETE /tires/:id", delete_tire)
}

pub fn count_delivered<G>(caller: Caller<G>, edit tx: Tx, line_id: Id<Lines>) -> Int {
  row.required(tx.one<Int>("select count(*) from {access.tires(caller)} where line_id = {line_id}"))
}

pub fn check_room<G>(caller: Caller<G>, edit tx: Tx, line: Line, count: Int) {
  due = line.terms.quantity - count_delivered(caller, edit tx, line.id)
  if count > due {
    fail error.conflict("The line has {due} left to deliver.", code: "over_delivery")
  }
}

type Serials = List<Serial> where 1 <= it.size <= max_quantity

data NewDelivery is Json { at: Moment, serials: Serials }
data Delivery is Json { tires: List<ShownTire> }

fn deliver(shop: Caller<Shop>, edit tx: Tx, id: Id<Lines>, new: NewDelivery) -> Created<Delivery> {
  inputs.check_has_happened(new.at)
  line = orders.find_line(shop, edit tx, id)
  check_room(shop, edit tx, line, new.serials.size)
  added = new.serials.map(serial => {
    tx.execute_one<Id<Tires>>("""
      insert into {access.tires(shop)} (line_id, supplier_id, serial, delivered_at)
      values ({id}, {line.supplier_id}, {serial.upper_ascii()}, {new.at})
      on conflict do nothing returning id
      """)
      else fail error.conflict(
        "A serial is repeated, or has been delivered before.",
        code: "serial_taken",
      )
  })

  delivered =
    tx.all<Tire>("select * from {tires.with_lives(shop)} added where id = any({added}) order by id")
  Created(Delivery { tires: delivered.map(tire => shown_tires.of(tire, latest: none)) })
}

// For a tire that was entered by mistake. Its line then waits for another.
fn delete_tire(shop: Caller<Shop>, edit tx: Tx, id: Id<Tires>, _: NoBody) {
  tires.find(shop, edit tx, id).check_not_retired()
  if tx.one<Int>("select id from {access.fittings(shop)} where tire_id = {id} limit 1")
      is not none {
    fail error.conflict("The tire has been fitted.", code: "tire_fitted")
  }

  if tx.one<Int>("select id from {access.inspections(shop)} where tire_id = {id} limit 1")
      is not none {
    fail error.conflict("The tire has been inspected.", code: "tire_inspected")
  }

  tx.must_change("delete from {access.tires(shop)} where id = {id}")
}
