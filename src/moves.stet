// A tire that was delivered against the wrong line can be moved to the right one.
import error
import json { Json }
import server/db { Tx }
import server/http
import server/row_ids { Id }
import server/verbs { Verbs }
import ./access { Caller, Lines, ShopOrArbiters, Tires }
import ./amendments
import ./deliveries
import ./depths
import ./inputs { Remark }
import ./orders
import ./shown_tires { ShownTire }
import ./tires

pub fn add_routes(edit router: http.Router<access.Bearer>) {
  router.change("POST /tires/:id/move", move)
}

data NewMove is Json { line_id: Id<Lines>, reason: Remark }

// A tire's history hangs on the tire, and a line's figures are worked out from its tires. So they
// all follow the one column.
fn move(caller: Caller<ShopOrArbiters>, edit tx: Tx, id: Id<Tires>, new: NewMove) -> ShownTire {
  tire = tires.find(caller, edit tx, id)
  line = orders.find_line(caller, edit tx, new.line_id)
  if not caller.is_arbiter() { tire.check_not_retired() }
  if line.id == tire.line_id {
    fail error.conflict("The tire is already on that line.", code: "same_line")
  }

  // That supplier would be shown this one's fittings, inspections and failure.
  if line.supplier_id != tire.supplier_id {
    fail error.conflict("That line is another supplier's.", code: "other_supplier")
  }

  orders.find_line(caller, edit tx, tire.line_id).check_open()
  line.check_open()
  deliveries.check_room(caller, edit tx, line, 1)
  if depths.deepest(caller, edit tx, id) is some(depth) { line.check_depth(depth) }

  amendments.record_move(caller, edit tx, tire, line.id, new.reason)
  tx.must_change("update {access.tires(caller)} set line_id = {line.id} where id = {id}")
  shown_tires.find(caller, edit tx, id)
}
